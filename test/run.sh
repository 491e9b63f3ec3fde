#!/bin/sh
# Runs the built program, $PROGRAM, on the example manual, and then on a mended copy of it.
set -eu
examples=$(cd "$(dirname "$0")/../examples" && pwd)
work=$(mktemp -d)
trap 'rm -rf "$work"' EXIT
cd "$work"

code=0
"$PROGRAM" "$examples/press.json" > report || code=$?
diff "$examples/press.txt" report
[ "$code" = 1 ]

sed -e 's/"live-parts", "hazard": "shock", "level": "warning"/"live-parts", "hazard": "shock", "level": "danger"/' \
  -e 's/{"id": "read-gauge"}/{"id": "read-gauge", "warnings": ["pressure"]}/' \
  -e 's/Oberfläche!"/Oberfläche!", "en": "Hot surface!", "fr": "Surface chaude !"/' \
  "$examples/press.json" > mended.json
"$PROGRAM" mended.json > report
printf 'PASS change-fuse: P100, P200, P400\nPASS change-filter: P200, P400\n' | diff - report
