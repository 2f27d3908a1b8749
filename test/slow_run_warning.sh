#!/bin/sh
# Tests that the built program, $PROGRAM, warns of a slow run, whatever makes it slow, and never
# of a quick one.
set -eu
. "$(dirname "$0")/helpers.sh"

# The file street would take minutes, so the run is stopped as soon as it has warned.
expect_warning() {
  : > err
  timeout 20 "$PROGRAM" street > out 2> err &
  run=$!
  for _ in $(seq 100); do
    if [ -s err ]; then break; fi
    sleep 0.2
  done
  kill "$run" 2> /dev/null || true
  wait "$run" || true
  grep -qF 'may take minutes' err || { echo "no warning for $1: $(cat err)"; exit 1; }
}

expect_no_warning() {
  "$PROGRAM" street > out 2> err
  [ ! -s err ] || { echo "a needless warning for $1: $(cat err)"; exit 1; }
}

{ town; curbs $(times_over 200 10m); } > street
expect_no_warning 'many short stretches'

{ town; curbs 500m; } | sed 's/^pull-up.*/pull-up 100%/' > street
expect_no_warning 'drivers who all pull up'

{ town; curbs $(times_over 100 300m); } > street
expect_warning 'many long stretches'

{ town; echo 'vehicle bicycle 1 5'; curbs 300m; } | sed 's/^maneuver.*/maneuver 0/' > street
expect_warning 'a short vehicle'

{ town; curbs 1000m; } > street
expect_warning 'one very long stretch'

{ town; curbs $(times_over 20000 10m); } > street
expect_warning 'very many short stretches'
