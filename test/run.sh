#!/bin/sh
# Tests the output and exit codes of the built program, $PROGRAM. It runs in an empty folder.
set -eu

printf 'methane 100%%\nfinish\n' | "$PROGRAM" > out
grep -qx 'Wobbe index          50.663 MJ/m³' out

# Answers and errors stay in order in one file, and a refusal stops the script with 1.
code=0
printf 'methane 98%%\nfinish\nremove 1\n' | "$PROGRAM" > out 2>&1 || code=$?
test "$code" = 1
diff - out <<'END'
line 1: methane 98% (total 98%)
error: the shares add up to 98% (2% short of 100%), and the tolerance is 0.01%
error: stopped at input line 2
END
