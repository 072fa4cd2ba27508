#!/bin/sh
# Runs the built program, $PROGRAM, on the sample season. It starts in an empty folder.
set -eu
sample=$(dirname "$0")/../sample

"$PROGRAM" "$sample/weather.csv" "$sample/stacks.csv" "$sample/orders.csv" > out
diff "$sample/report.txt" out

code=0
"$PROGRAM" "$sample/weather.csv" "$sample/orders.csv" "$sample/stacks.csv" > out 2> err || code=$?
test "$code" = 2
test ! -s out
grep -qxF "firewood: the stacks file: line 1: there's no column named stack" err
