#!/bin/sh
# Runs the built program, $PROGRAM, on a trace of five million packets.
set -eu

# These are 1,000-byte packets, 4,001 ns apart, at a Unix time in 2027. The rate earns 0.125000001
# bytes a nanosecond, so a time multiplied by it needs 88 bits. The bucket never fills again, so
# (3,000 + 4,999,999 * 4,001 * 0.125000001) / 1,000 packets pass, which rounds down to 2,500,627.
awk 'BEGIN { for (i = 0; i < 5000000; i++) printf "1000 17993000%011.0f\n", i * 4001 }' > trace
"$PROGRAM" replay --rate 125000001 --burst 3000 trace > out
grep -qx 'token bucket:      2500627 passed, 2499373 marked' out
grep -qx 'arrival-time test: 2500627 passed, 2499373 marked' out
grep -qx 'disagreements:     0' out

# A time of zero would mean that the compiler had dropped the work.
test "$(awk '/ns per packet$/ && $(NF - 3) > 0' out | wc -l)" -eq 2

# The marked packets are listed in order, and a pipe, which is read on one core, gives the same.
"$PROGRAM" replay --rate 125000001 --burst 3000 --list-marked trace | grep '^marked' > listed
awk 'NR > 1 && $3 <= last || $0 != sprintf("marked packet %d (1000 B at 17993000%011.0f ns)", $3, $3 * 4001) {
  bad = 1
}
{ last = $3 }
END { exit bad || NR != 2499373 }' listed
cat trace | "$PROGRAM" replay --rate 125000001 --burst 3000 --list-marked | grep '^marked' | cmp - listed

# A core that can't print stops those that are waiting to.
code=0
"$PROGRAM" replay --rate 125000001 --burst 3000 --list-marked trace > /dev/full 2> err || code=$?
test "$code" = 2
test "$(cat err)" = 'policer: "standard output": the disk is full'

# A reader that stops early ends the run quietly.
{
  "$PROGRAM" replay --rate 125000001 --burst 3000 --list-marked trace 2> err || echo $? > code
} | head -n 1 > /dev/null
test "$(cat code)" = 141
test ! -s err

echo '1000 1799300000000000000' >> trace
code=0
"$PROGRAM" replay --rate 125000001 --burst 3000 < trace > out 2> err || code=$?
test "$code" = 2
test ! -s out
grep -q 'line 5000001: time goes backward at packet index 5000000:' err
