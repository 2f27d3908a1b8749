# The scripts in this folder share these. This file has no #! line, so it isn't run as a test.

examples=$(dirname "$0")/../examples

# Prints the example's traffic, bays and required share, with no curb.
town() { grep -v -e '^curb' -e '^driveway' "$examples/mill-lane.txt"; }

# Prints a curb for each length.
curbs() { for length in "$@"; do echo "curb $length Block"; done; }

# Prints $2 on each of $1 lines.
times_over() { for _ in $(seq "$1"); do echo "$2"; done; }

# Prints one curb with $1 stretches of 29 m, each with a driveway of 4 m after it.
row_of_houses() {
  curbs "$(($1 * 33))m"
  for house in $(seq 0 $(($1 - 1))); do
    echo "driveway $((house * 33 + 29))m $((house * 33 + 33))m"
  done
}
