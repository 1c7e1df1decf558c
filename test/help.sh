#!/bin/sh
# Asks the built program, $PROGRAM, for help that can't be written.
set -eu

for request in '--help' 'replay --help'; do
  code=0
  "$PROGRAM" $request > /dev/full 2> err || code=$?
  test "$code" = 2
  test "$(cat err)" = 'policer: "standard output": the disk is full'
done
