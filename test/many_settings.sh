#!/bin/sh
# Runs half a million settings of a counter through an optimized build.
set -e
stet build fixtures/programs/many_settings.stet -o tmp/many_settings
tmp/many_settings
