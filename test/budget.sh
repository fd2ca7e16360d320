#!/bin/sh
# The benchmark checks that scenes of four million objects save as much when they're summarized under
# a budget, in collections and in idle calls.
set -e
stet build bench/main.stet -o tmp/budget
tmp/budget 1
