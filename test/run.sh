#!/bin/sh
# Runs README.md's examples through the built program, $PROGRAM. It starts in an empty folder.
set -eu

example=$(dirname "$0")/../example

code=0
"$PROGRAM" pack "$example/pirate.json" "$example/wake.csv" --out frames.txt > report || code=$?
[ "$code" = 1 ]
diff "$example/wake.report.txt" report
diff "$example/wake.frames.txt" frames.txt

"$PROGRAM" decode "$example/pirate.json" frames.txt > positions
diff "$example/wake.positions.csv" positions

"$PROGRAM" pack "$example/pirate.json" "$example/turn.csv" --out frames.txt --aim-ahead > report
diff "$example/turn.frames.txt" frames.txt

code=0
"$PROGRAM" pack "$example/pirate.json" "$example/wake.csv" --out frames.txt --park > report || code=$?
[ "$code" = 1 ]
cat "$example/wake.frames.txt" "$example/wake.parking.txt" | diff - frames.txt

"$PROGRAM" --help | grep -q usage
