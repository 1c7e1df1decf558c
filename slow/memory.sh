#!/bin/sh
# Measures the most memory that the built program, $PROGRAM, takes to list ten million marked
# packets for a reader that's slow to start, on few cores and on many. It needs Linux.
set -eu

dir=$(mktemp -d)
trap 'rm -r "$dir"' EXIT
mkfifo "$dir/out"

# This is 5 bytes for each marked packet, and 8 MB for each of up to 8 cores.
limit=114
failed=0

measure() {
  for cores in 1 4 64; do
    STET_CORES=$cores "$PROGRAM" replay --rate 3 --burst 2 --list-marked "$dir/trace" > "$dir/out" &
    {
      sleep 3
      peak=$(awk '/^VmHWM/ { print int($2 / 1000) }' "/proc/$!/status")
      test "$(grep -c '^marked')" = 10000000
    } < "$dir/out"
    wait $!
    echo "$1, STET_CORES=$cores: $peak MB, of $limit"
    test "$peak" -le "$limit" || failed=1
  done
}

awk 'BEGIN { for (i = 0; i < 10000000; i++) printf "1000 17993000%011.0f\n", i * 4001 }' > "$dir/trace"
measure 'usual lines'

# These put the most packets in each piece of the file.
yes '9 1' | head -n 10000000 > "$dir/trace"
measure 'shortest lines'

exit "$failed"
