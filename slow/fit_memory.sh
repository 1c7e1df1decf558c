#!/bin/sh
# Measures the most memory that the built program, $PROGRAM, takes to answer a question about an
# ordinary trace, and about one whose every packet has to be kept. It needs GNU time.
set -eu

dir=$(mktemp -d)
trap 'rm -r "$dir"' EXIT

# Takes a name, a limit in MB and a question.
measure() {
  env time -f %M -o "$dir/file" "$PROGRAM" fit "$3" "$4" "$dir/trace" > /dev/null
  cat "$dir/trace" | env time -f %M -o "$dir/pipe" "$PROGRAM" fit "$3" "$4" > /dev/null
  for source in file pipe; do
    peak=$(($(cat "$dir/$source") / 1000))
    echo "$1, $3 $4, from a $source: $peak MB, of $2"
    test "$peak" -le "$2"
  done
}

awk 'BEGIN {
  for (i = 0; i < 20000000; i++) printf "%d %.0f\n", 64 + int(rand() * 1437), time += int(rand() * 12000)
}' > "$dir/trace"
measure ordinary 12 --rate 125000000
measure ordinary 12 --burst 15000
measure ordinary 12 --burst 100000000000

# This is just over a power of two, so the room for the packets has only just doubled.
awk 'BEGIN { for (i = 0; i < 4200000; i++) printf "%d %.0f\n", i, i * 1000 }' > "$dir/trace"
measure 'ever faster' 12 --rate 125000000
measure 'ever faster' 430 --burst 1000000000000000
