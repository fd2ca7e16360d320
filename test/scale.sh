#!/bin/sh
# The benchmark checks the survivors and the visits saved in scenes of four million objects.
set -e
stet build bench/main.stet -o tmp/scale
tmp/scale
