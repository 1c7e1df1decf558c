#!/bin/sh
# Runs the built program's benchmark, $PROGRAM bench, with its default 100,000 packets a trace.
set -eu

"$PROGRAM" bench > out
cat out

# The columns are the trace, its load, how many were marked, the disagreements and the two times.
# The marks go from none at all to most of the packets. They may tie, since the default burst
# absorbs a light load as well as a sparse one.
awk '
  NR <= 2 { next }
  NR == 3 && $3 != 0 { bad = 1 }
  $3 < marked { bad = 1 }
  $4 != 0 || $5 <= 0 || $7 <= 0 { bad = 1 }
  { marked = $3 }
  END { exit bad || NR != 7 || marked <= 50000 }
' out

# These traces are long enough to be timed as they go by. The counts are the plain generator's.
"$PROGRAM" bench --packets 10000000 > out
cat out
test "$(awk 'NR > 2 && $4 == 0 && $5 > 0 && $7 > 0 { printf "%s ", $3 }' out)" \
  = '0 1 235275 3658966 7488127 '

# Output that's lost is an error, and isn't mistaken for a disagreement.
code=0
"$PROGRAM" bench --packets 1 > /dev/full 2> err || code=$?
test "$code" = 2
grep -q 'standard output' err
