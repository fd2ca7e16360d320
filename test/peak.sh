#!/bin/sh
# Writing to every list while the work is half done may add at most half to the peak memory.
set -e
if [ ! -r /proc/self/status ]; then
  echo "it reads the program's memory from Linux's /proc" > "$SKIP_FILE"
  exit 0
fi

stet build bench/peak/main.stet -o tmp/peak

compare() {
  quiet=$(tmp/peak "$1" "$2" "$3" 0)
  written=$(tmp/peak "$1" "$2" "$3" "$1")
  echo "$1 lists of $2: $written kB with the writes, and $quiet kB without"
  [ $((2 * written)) -le $((3 * quiet)) ]
}

compare 1000 4100 4096
compare 4000 4100 4096
compare 8000 520 512
