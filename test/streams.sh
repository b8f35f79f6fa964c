#!/bin/sh
# Sends --out and standard output to the same place, which a simulated machine can't do.
set -eu

example=$(dirname "$0")/../example

pack() {
  code=0
  "$PROGRAM" pack "$example/pirate.json" "$example/wake.csv" --out "$1" 2> message || code=$?
}

check_refused() {
  [ "$code" = 2 ]
  grep -qxF "buspack: --out and standard output both go to $1, so nothing was saved" message
}

cat "$example/wake.frames.txt" "$example/wake.report.txt" > both
touch f
ln f hard_link
ln -s f link
ln -s link link_to_link
ln -s /dev/stdout link_to_stdout

# However the file is named, it's refused and left as it was.
for out in f ./f "$PWD/f" hard_link link link_to_link; do
  pack "$out" > f
  check_refused "$out"
  [ ! -s f ]

  echo old > f
  pack "$out" >> f
  check_refused "$out"
  [ "$(cat f)" = old ]
done

# However standard output is named, it gets the frames and then the report.
for out in /dev/stdout /dev/./stdout /dev/fd/1 /proc/self/fd/1 link_to_stdout; do
  pack "$out" > f
  [ "$code" = 1 ]
  diff both f
done

pack /dev/stdout | diff both -
pack /dev/stdout > /dev/null
[ "$code" = 1 ]

"$PROGRAM" pack "$example/pirate.json" "$example/wake.csv" --out /dev/stderr > f 2>&1 || true
diff both f

# Nothing is lost in a pipe, and /dev/null may take the frames, the report or both.
mkfifo pipe
timeout 20 cat pipe > f &
pack pipe > pipe
wait
diff both f

pack /dev/null > f
diff "$example/wake.report.txt" f
pack /dev/null > /dev/null
[ "$code" = 1 ]
pack f > /dev/null
diff "$example/wake.frames.txt" f
