#!/bin/sh
# Runs the built program's benchmark, $PROGRAM bench, with its default 100,000 packets a trace.
set -eu

"$PROGRAM" bench > out
cat out

# The columns are the trace, its load, how many were marked, the disagreements and the two times.
# The marks go from none at all to most of the packets. They may tie, since the default burst
# absorbs a light load as well as a sparse one.
awk '
  NR <= 2 { next }
  NR == 3 && $3 != 0 { bad = 1 }
  $3 < marked { bad = 1 }
  $4 != 0 || $5 <= 0 || $7 <= 0 { bad = 1 }
  { marked = $3 }
  END { exit bad || NR != 7 || marked <= 50000 }
' out
