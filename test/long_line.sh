#!/bin/sh
# Runs the built program, $PROGRAM, on lines of 200 MB, from a file and from a pipe.
set -eu

repeat() { head -c 200000000 /dev/zero | tr '\0' "$1"; }

# Prints all that the program does with the trace, in one of the two ways.
from_file() { "$PROGRAM" replay --rate 1 --burst 64 trace 2>&1 || echo "exit $?"; }
from_pipe() { cat trace | "$PROGRAM" replay --rate 1 --burst 64 2>&1 || echo "exit $?"; }

repeat x > trace
refusal='policer: line 1: expected a size in bytes and an arrival time in nanoseconds
exit 2'
test "$(from_file)" = "$refusal"
test "$(from_pipe)" = "$refusal"

{ printf '# note\r'; repeat ' '; printf '1 0\n'; } > trace
refusal='policer: line 1: a comment has text after a CR, and only LF ends a line
exit 2'
test "$(from_file)" = "$refusal"
test "$(from_pipe)" = "$refusal"

{ printf '60 0\n5 '; repeat 0; printf '1000000000\n1 1000000000\n'; } > trace
from_file | grep -qx 'token bucket:      2 passed, 1 marked'
from_pipe | grep -qx 'token bucket:      2 passed, 1 marked'
