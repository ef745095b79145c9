#!/bin/sh
# Runs the demo through the built program, $PROGRAM, and compares the whole report.
set -eu

demo=$(dirname "$0")/../demo
code=0
"$PROGRAM" "$demo/car.json" --for 100ms > report.txt || code=$?
diff "$demo/report.txt" report.txt
[ "$code" = 1 ]
