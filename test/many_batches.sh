#!/bin/sh
# Runs many batches that may fail through an optimized build, in at most 10 s of processor time.
set -e
stet build fixtures/programs/many_batches.stet -o tmp/many_batches
ulimit -t 10
tmp/many_batches
