#!/bin/sh
# Runs the demo through the built program, $PROGRAM, and compares the whole report.
set -eu

demo=$(dirname "$0")/../demo

# Takes the expected report's name, and then any more options.
check() {
  expected=$1
  shift
  code=0
  "$PROGRAM" "$demo/car.json" --for 100ms "$@" > report.txt || code=$?
  diff "$demo/$expected" report.txt
  [ "$code" = 1 ]
}

check report.txt
check only_engine.txt --only engine
