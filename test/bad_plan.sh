#!/bin/sh
# A plan that can't be used stops the relay with exit code 2, and the reason.
set -e

refuses() {
  code=0
  "$PROGRAM" --listen "127.0.0.1:$PORT" --plan "$1" 2>log || code=$?
  cat log
  test "$code" = 2
  grep -q "$2" log
}

printf 'doorway x a b open\ndoorway y b c ajar\n' >typo.plan
refuses typo.plan "line 2 isn't"
refuses missing.plan "can't use the floor plan"
