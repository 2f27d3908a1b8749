#!/bin/sh
# Tests that the built program, $PROGRAM, never leaves its user waiting in silence.
set -eu

traffic() { grep -v -e '^curb' -e '^driveway' "$(dirname "$0")/../examples/mill-lane.txt"; }
curbs() { for number in $(seq "$1"); do echo "curb $2 Block $number"; done; }

# The file street would take minutes, so the run is stopped as soon as it has warned.
expect_warning() {
  : > err
  timeout 20 "$PROGRAM" street > out 2> err &
  run=$!
  for _ in $(seq 100); do
    if [ -s err ]; then break; fi
    sleep 0.2
  done
  kill "$run" 2> /dev/null || true
  wait "$run" || true
  grep -qF 'may take minutes' err || { echo "no warning for $1: $(cat err)"; exit 1; }
}

{ traffic; curbs 100 300m; } > street
expect_warning 'many long stretches'
