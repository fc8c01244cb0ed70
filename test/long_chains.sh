#!/bin/sh
# Runs the longest chains of associations through an optimized build.
set -e
stet build tests/long_chains.stet -o tmp/long_chains
tmp/long_chains
