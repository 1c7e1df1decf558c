#!/bin/sh
# Has several runs of the built program, $PROGRAM, compete for the cores, on short traces and long,
# and checks that `faster` agrees with the times beside it. That holds however busy the machine is.
set -eu

awk 'BEGIN { for (i = 0; i < 300000; i++) printf "1000 17993000%011.0f\n", i * 4001 }' > long
head -n 100 long > short

# Prints rows of the bucket's time, "ns", the arrival-time test's, "ns" and what `faster` says.
measure() {
  for packets in 100 100000 5000000; do
    "$PROGRAM" bench --packets "$packets" | tail -n +3 | tr -s ' ' | cut -d ' ' -f 5-
  done

  for trace in short long; do
    "$PROGRAM" replay --rate 125000000 --burst 3000 "$trace" | tail -n 3 | cut -c 20- |
      sed 's/ per packet//' | paste -s -d ' ' -
  done
}

for run in 1 2 3 4 5 6 7 8; do measure > "rows.$run" & done
wait

# Each figure may have been rounded by up to 0.005.
awk '
  / too (close to tell|quick to measure)$/ { next }
  {
    shorter = $5 == "token" ? $1 : $3
    longer = $5 == "token" ? $3 : $1
    ratio = $NF + 0
  }
  shorter >= longer || (ratio - 0.005) * (shorter - 0.005) > longer + 0.005 ||
    (ratio + 0.005) * (shorter + 0.005) < longer - 0.005 { print; bad = 1 }
  END { exit bad || NR != 8 * 17 }
' rows.*
