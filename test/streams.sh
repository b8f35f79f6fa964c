#!/bin/sh
# Sends --out and standard output to the same place, which a simulated machine can't do.
set -eu

example=$(dirname "$0")/../example

pack() {
  code=0
  "$PROGRAM" pack "$example/pirate.json" "$example/wake.csv" --out "$1" 2> message || code=$?
}

pack f > f
[ "$code" = 2 ]
[ ! -s f ]
grep -qx "buspack: --out and standard output both go to f, so nothing was saved" message
