#!/bin/sh
# Runs the built program, $PROGRAM, on real files.
set -eu

printf '0 0.5 Mia: me\n0.5 1 Ben: oh\n' > talk.txt
"$PROGRAM" animate talk.txt --sheet talk.csv
test "$(wc -l < talk.csv)" -eq 97
grep -q '^0,0.000,Mia,closed' talk.csv
"$PROGRAM" chart | grep -q "as in father"

# Every command exits with 3 if what it prints is lost.
if [ -c /dev/full ]; then
  for command in "animate talk.txt --svg -" "animate talk.txt --sheet -" "sounds talk.txt" chart; do
    code=0
    "$PROGRAM" $command > /dev/full || code=$?
    test "$command: $code" = "$command: 3"
  done
fi
