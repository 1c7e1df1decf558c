#!/bin/sh
# Runs the built program, $PROGRAM, with --header on large inputs, from a file and from a pipe.
set -eu

repeat() { head -c 100000000 /dev/zero | tr '\0' "$1"; }

# Prints all that a command does with its input, apart from the times.
run() {
  { "$PROGRAM" "$@" --rate 125000001 --burst 3000 2>&1 || echo "exit $?"; } |
    grep -v -e 'ns per packet$' -e '^faster:'
}

# Takes what's expected of the trace, and a command.
check() {
  test "$(run "$2" --header trace)" = "$1"
  test "$(run "$2" --header < trace)" = "$1"
  test "$(cat trace | run "$2" --header)" = "$1"
}

awk 'BEGIN { for (i = 0; i < 1000000; i++) printf "1000 17993000%011.0f\n", i * 4001 }' > packets
replayed=$(run replay packets)
fitted=$(run fit packets)
echo "$replayed" | grep -qx 'packets:           1000000'
echo "$fitted" | grep -qx 'packets:           1000000'

{ echo '9000 700'; cat packets; } > trace
check "$replayed" replay
check "$fitted" fit

{ repeat '\377'; printf '\r\n'; cat packets; } > trace
check "$replayed" replay
check "$fitted" fit

echo '1000 7' >> trace
check 'policer: line 1000002: time goes backward at packet index 1000000: 7 ns is before 1799300004000995999 ns
exit 2' replay

repeat x > trace
check "$(run replay < /dev/null)" replay

refusal='policer: line 1: the header has text after a CR, and only LF ends a line
exit 2'
for separator in ' ' ,; do
  { echo 'size time'; cat packets; } | tr ' \n' "$separator\r" > trace
  check "$refusal" replay
  check "$refusal" fit
done

# A byte-order mark that comes in two reads makes no difference.
test "$({ printf '\357'; sleep 1; printf '\273\277# size\rtime\n'; } | run fit --header)" = \
  "$refusal"
