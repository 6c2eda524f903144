#!/bin/sh
# Runs the built program, $PROGRAM, on the sample season over real HTTP. It starts in an empty folder.
set -eu

timeout 60 python3 -m http.server "$PORT" --bind 127.0.0.1 --directory "$(dirname "$0")/../sample" > log 2>&1 &
server=$!
trap 'kill $server' EXIT
until python3 -c "import socket; socket.create_connection(('127.0.0.1', $PORT))" 2> /dev/null; do
  kill -0 $server
  sleep 0.1
done

export RESULTS_URL="http://127.0.0.1:$PORT" ROSTER_URL="http://127.0.0.1:$PORT"
"$PROGRAM" 2026-27 --publish site > out
grep -q '^1 .* ani  Oshakan  *5\.5 ' out
grep -q '^2-3\* .* gor  Oshakan  *4\.0-4\.5 ' out
grep -q '^2-3\* *Ashtarak  *10\.0$' out
grep -q 'Oshakan Rapid, round 3: Դավիթ Գրիգորյան (dav) reports a win' site/standings.html

"$PROGRAM" --help | grep -q SEASON

unset RESULTS_URL
code=0
"$PROGRAM" 2026-27 2> err || code=$?
test "$code" = 2
grep -q "RESULTS_URL isn't set" err
