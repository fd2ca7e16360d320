#!/bin/sh
# Emptying has to succeed under any memory limit that the scene fitted in.
set -e
stet build bench/limits/main.stet -o tmp/limits
tmp/limits
