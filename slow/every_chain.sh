#!/bin/sh
# Hands a field down the longest chains, with their fields declared in every order. Run it from the
# package's top.
set -e
stet build fixtures/programs/stack_for_inheriting_chains.stet -o tmp/every_chain
tmp/every_chain every
