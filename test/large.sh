#!/bin/sh
# Runs the built program on the longest film that it accepts, and on an hour of fast talk.
set -eu

printf '0 0.2 Mia: hello\n86399.999 86400 bye\n' > day.txt
"$PROGRAM" animate day.txt --svg day.svg --sheet day.csv --fps 12
test "$(wc -l < day.csv)" -eq $((86401 * 12 + 1))
grep -q '^1036799,86399.917,Mia,closed' day.csv
"$PROGRAM" sounds day.txt --fps 120 | grep -q 'bye = B AY  # drops AY'

awk 'BEGIN {
  split("maybe the big problem is remembering every word", words)
  for (i = 0; i < 18000; i++) printf "%.1f %.1f Face %d: %s\n", i / 5, (i + 1) / 5, i / 30 % 3, words[i % 8 + 1]
}' > hour.txt
"$PROGRAM" animate hour.txt --svg hour.svg --sheet hour.csv
test "$(wc -l < hour.csv)" -eq $((3601 * 24 * 3 + 1))
test "$("$PROGRAM" sounds hour.txt | wc -l)" -eq 18000
