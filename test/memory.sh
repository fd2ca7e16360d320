#!/bin/sh
# The benchmark checks that emptying leaves the program with under a fifth of its memory.
set -e
if [ ! -r /proc/self/status ]; then
  echo "it reads the program's memory from Linux's /proc" > "$SKIP_FILE"
  exit 0
fi

stet build bench/memory/main.stet -o tmp/memory
tmp/memory
