#!/bin/sh
# Checks the real memory that races take, as bench/memory.stet measures it.
set -eu

stet build bench/memory.stet -o tmp/memory
status=0

# Takes a limit in bytes, and then the program's arguments. It goes by the middle of three runs.
check() {
  limit=$1
  shift
  runs=$(tmp/memory "$@" && tmp/memory "$@" && tmp/memory "$@")
  measured=$(echo "$runs" | sort -n | sed -n 2p)
  if [ "$measured" -gt "$limit" ]; then
    echo "$*: took $measured bytes, and may take $limit"
    status=1
  fi
}

# Each limit is a third more than those races took without shortlists.
check 390000000 100000 100 1 plain
for shape in plain reversing declining reversing_and_declining; do
  check 120000000 100000 30 1 $shape
done
check 56000000 65535 30 1 plain
check 702000000 100000 30 6 plain

exit $status
