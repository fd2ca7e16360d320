#!/bin/sh
# Large scenes have to settle, whatever their roots were and whatever is rebuilt in front of them.
set -e
stet build bench/settling/main.stet -o tmp/settling
tmp/settling
