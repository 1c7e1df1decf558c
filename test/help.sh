#!/bin/sh
# Asks the built program, $PROGRAM, for help in every way, with and without room to write it.
set -eu

for request in --help -h help 'replay --help' 'replay -h' 'help replay' \
  'fit --help' 'fit --rate 2 -h' 'help fit' 'bench --help' 'bench --seed 2 -h' 'help bench'; do
  "$PROGRAM" $request > out
  grep -q '^usage: policer' out

  code=0
  "$PROGRAM" $request > /dev/full 2> err || code=$?
  test "$code" = 2
  test "$(cat err)" = 'policer: "standard output": the disk is full'
done
