#!/bin/sh
# Runs the built program's benchmark, $PROGRAM bench, with its default 100,000 packets a trace.
set -eu

"$PROGRAM" bench > out 2> err
cat out
test ! -s err

# The columns are the trace, its load, how many were marked, the disagreements and the two times.
# The marks go from none at all to most of the packets. They may tie, since the default burst
# absorbs a light load as well as a sparse one.
awk '
  NR <= 2 { next }
  NR == 3 && $3 != 0 { bad = 1 }
  $3 < marked { bad = 1 }
  $4 != 0 || $5 <= 0 || $7 <= 0 { bad = 1 }
  { marked = $3 }
  END { exit bad || NR != 7 || marked <= 50000 }
' out

# These traces are long enough to be timed as they go by. The counts are the plain generator's.
"$PROGRAM" bench --packets 10000000 > out
cat out
test "$(awk 'NR > 2 && $4 == 0 && $5 > 0 && $7 > 0 { printf "%s ", $3 }' out)" \
  = '0 1 235275 3658966 7488127 '

# A trace that should mark packets and doesn't gets a warning, after the table.
warning() { echo "policer: the $1 trace marked nothing: use more --packets or a smaller --burst"; }
"$PROGRAM" bench --burst 125000000 > out 2>&1
test "$(tail -n +8 out)" = "$(warning overloaded; warning saturating)"
"$PROGRAM" bench --burst 62500000 > out 2> err
test "$(cat err)" = "$(warning overloaded)"

# The exit code doesn't change, even if a warning is lost.
"$PROGRAM" bench --burst 125000000 > out 2> /dev/full

# Output that's lost is an error, and isn't mistaken for a disagreement.
code=0
"$PROGRAM" bench --packets 100 > /dev/full 2> err || code=$?
test "$code" = 2
grep -q 'standard output' err
