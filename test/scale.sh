#!/bin/sh
# Checks the steps and the times of large models. A .stet script would get a development build,
# which takes from two to ten times as long as the optimized one that the limits are for.
set -eu

mkdir -p tmp
stet build tests/scale.stet -o tmp/scale
tmp/scale
