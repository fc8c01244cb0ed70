#!/bin/sh
# Runs the longest chains of associations through an optimized build.
set -e
stet build fixtures/programs/stack_for_plain_chains.stet -o tmp/stack_for_plain_chains
tmp/stack_for_plain_chains
