#!/bin/sh
# A number of seals that isn't 0 to 5 is a usage error.
set -e

for seals in 6 -1 three; do
  code=0
  "$PROGRAM" --listen "127.0.0.1:$PORT" --seals "$seals" 2>log || code=$?
  cat log
  test "$code" = 2
  grep -q -e --seals log
done
