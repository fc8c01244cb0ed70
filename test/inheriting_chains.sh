#!/bin/sh
# Hands a field down the longest chains of associations, in an optimized build.
set -e
stet build tests/inheriting_chains.stet -o tmp/inheriting_chains
tmp/inheriting_chains
