#!/bin/sh
# Runs half a million settings of a counter through an optimized build.
set -e
stet build test/programs/many_settings.stet -o tmp/many_settings
tmp/many_settings
