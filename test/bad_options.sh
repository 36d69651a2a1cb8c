#!/bin/sh
# An option that's out of range stops the relay before it listens, with exit code 2 and an error
# that names the option.
set -e

refuses() {
  code=0
  timeout 20 "$PROGRAM" --listen "127.0.0.1:$PORT" "$1" "$2" >output 2>log || code=$?
  cat log
  test "$code" = 2
  test ! -s output
  grep -q -e "$1" log
}

for seals in 6 -1 three; do refuses --seals "$seals"; done
refuses --night 999ms
