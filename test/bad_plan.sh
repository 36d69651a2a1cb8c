#!/bin/sh
# A plan that can't be used stops the relay with exit code 2, and the reason.
set -e

refuses() {
  code=0
  timeout 20 "$PROGRAM" --listen "127.0.0.1:$PORT" --plan "$1" 2>log || code=$?
  cat log
  test "$code" = 2
  grep -q "$2" log
}

printf 'doorway x a b open\ndoorway y b c ajar\n' >typo.plan
refuses typo.plan "line 2 isn't"
refuses missing.plan "can't use the floor plan"

# A row of rooms with one doorway too many, and then a grid of 85 by 85.
awk 'BEGIN { for (n = 1; n <= 2001; n++) print "doorway d" n, "r" n - 1, "r" n, "open" }' >row.plan
refuses row.plan "2000 doorways"
awk 'BEGIN {
  for (x = 0; x < 85; x++) for (y = 0; y < 85; y++) {
    if (x > 0) print "doorway x" x "-" y, "r" x - 1 "-" y, "r" x "-" y, "open"
    if (y > 0) print "doorway y" x "-" y, "r" x "-" y - 1, "r" x "-" y, "open"
  }
}' >grid.plan
refuses grid.plan "2000 doorways"
