#!/bin/sh
# Tests that the built program, $PROGRAM, warns of a slow run, whatever makes it slow, and never
# of a quick one.
set -eu

traffic() { grep -v -e '^curb' -e '^driveway' "$(dirname "$0")/../examples/mill-lane.txt"; }
curbs() { for number in $(seq "$1"); do echo "curb $2 Block $number"; done; }

# The file street would take minutes, so the run is stopped as soon as it has warned.
expect_warning() {
  : > err
  timeout 20 "$PROGRAM" street > out 2> err &
  run=$!
  for _ in $(seq 100); do
    if [ -s err ]; then break; fi
    sleep 0.2
  done
  kill "$run" 2> /dev/null || true
  wait "$run" || true
  grep -qF 'may take minutes' err || { echo "no warning for $1: $(cat err)"; exit 1; }
}

expect_no_warning() {
  "$PROGRAM" street > out 2> err
  [ ! -s err ] || { echo "a needless warning for $1: $(cat err)"; exit 1; }
}

{ traffic; curbs 200 10m; } > street
expect_no_warning 'many short stretches'

{ traffic; curbs 1 500m; } | sed 's/^pull-up.*/pull-up 100%/' > street
expect_no_warning 'drivers who all pull up'

{ traffic; curbs 100 300m; } > street
expect_warning 'many long stretches'

{ traffic; echo 'vehicle bicycle 1 5'; curbs 1 300m; } | sed 's/^maneuver.*/maneuver 0/' > street
expect_warning 'a short vehicle'

{ traffic; curbs 1 1000m; } > street
expect_warning 'one very long stretch'

{ traffic; curbs 20000 10m; } > street
expect_warning 'very many short stretches'
