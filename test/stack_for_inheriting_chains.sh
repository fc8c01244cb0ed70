#!/bin/sh
# Hands a field down the longest chains of associations, in an optimized build.
set -e
stet build fixtures/programs/stack_for_inheriting_chains.stet -o tmp/stack_for_inheriting_chains
tmp/stack_for_inheriting_chains
