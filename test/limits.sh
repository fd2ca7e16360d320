#!/bin/sh
# Emptying has to succeed under any memory limit that the scene fitted in, and no writes may make
# the work on summaries take memory out of proportion to the scene.
set -e
stet build bench/limits/main.stet -o tmp/limits

# The runtime logs each task that's stopped on the way to finding a scene's tightest limit.
tmp/limits 2> tmp/limits.log
