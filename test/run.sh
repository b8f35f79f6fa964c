#!/bin/sh
# Tests the output and exit codes of the built program, $PROGRAM. It runs in an empty folder.
set -eu

cat > jaw.json <<'END'
{"bytes_per_tick": 8, "joints": [{"name": "jaw", "address": 1, "min": 0, "max": 900, "home": 0}]}
END
printf '0:\n1: 0101f4977e\n' > frames
"$PROGRAM" decode jaw.json frames > positions
printf 'tick,jaw\n0,0\n1,500\n' | diff - positions

"$PROGRAM" --help | grep -q usage
