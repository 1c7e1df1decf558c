#!/bin/sh
# Checks that the built program, $PROGRAM, compares the methods in the same way however the same
# packets are laid out and read. It needs a quiet machine, so the gate doesn't run it.
set -eu

dir=$(mktemp -d)
trap 'rm -r "$dir"' EXIT

write_trace() {
  awk -v padding="$1" 'BEGIN {
    comment = padding ? sprintf("#%" padding "s\n", "") : ""
    for (i = 0; i < 140000; i++) printf "1000 %d\n%s", i * 4001, comment
  }' > "$dir/trace"
}

from_file() { "$PROGRAM" replay --rate 125000000 --burst 3000 "$dir/trace"; }
from_pipe() { cat "$dir/trace" | "$PROGRAM" replay --rate 125000000 --burst 3000; }

# The bucket's time as a percentage of the arrival-time test's, by the median of 15 runs.
percent() {
  for _ in $(seq 15); do
    "$1" | awk '/ns per packet$/ { ns[n++] = $(NF - 3) } END { printf "%d\n", 100 * ns[0] / ns[1] }'
  done | sort -n | sed -n 8p
}

write_trace 0
plain=$(percent from_pipe)
failed=0
for padding in 0 300 3000; do
  write_trace "$padding"
  for source in from_file from_pipe; do
    found=$(percent "$source")
    echo "$padding bytes of comment, $source: $found%, against $plain%"
    test "$found" -lt $((plain + 20)) && test "$found" -gt $((plain - 20)) || failed=1
  done
done

exit "$failed"
