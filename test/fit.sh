#!/bin/sh
# Asks the built program, $PROGRAM, what twenty million packets need, and has replay check it.
set -eu

awk 'BEGIN {
  for (i = 0; i < 20000000; i++) {
    time += int(rand() * 12000)
    if (time >= 1000000000) { time -= 1000000000; seconds++ }
    printf "%d %d%09d\n", 64 + rand() * 1437, 1799300000 + seconds, time
  }
}' > trace

questions='--rate 125000000 --rate 200000000 --burst 15000 --burst 1000000'
"$PROGRAM" fit $questions trace > out
grep -qx 'packets:           20000000' out
test "$(grep -c ' needs ' out)" = 4

# A pipe, which is read on one core, gives the same.
cat trace | "$PROGRAM" fit $questions | cmp - out

# Nothing is marked with an answer, and with one less the stretch's last packet is the first that is.
grep ' needs ' out > answers
while read -r given value _ _ sought least _ _ _ _ last _; do
  "$PROGRAM" replay "--$given" "$value" "--$sought" "$least" trace > replayed
  grep -qx 'token bucket:      20000000 passed, 0 marked' replayed
  "$PROGRAM" replay "--$given" "$value" "--$sought" $((least - 1)) --list-marked trace > replayed
  head -n 1 replayed | grep -q "^marked packet $last "
done < answers

code=0
"$PROGRAM" fit --rate 0 trace > /dev/full 2> err || code=$?
test "$code" = 2
test "$(cat err)" = 'policer: "standard output": the disk is full'

# No rate is enough from the first packet on, and the last line still counts.
echo '1000 1799300000000000000' >> trace
code=0
"$PROGRAM" fit --burst 0 < trace > out 2> err || code=$?
test "$code" = 2
test ! -s out
grep -q 'line 20000001: time goes backward at packet index 20000000:' err
