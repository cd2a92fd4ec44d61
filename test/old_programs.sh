#!/bin/sh
# These examples have to give the picture and the timetable that they gave before the language grew.
# Each line has an example, and the checksums of the two.
set -eu
examples=$(dirname "$0")/../examples

while read -r name expected; do
  picture=$("$PROGRAM" "$examples/$name.yard" | cksum)
  timetable=$("$PROGRAM" "$examples/$name.yard" --timetable | cksum)
  test "$picture, $timetable" = "$expected" || { echo "$name.yard has changed"; exit 1; }
done <<'SUMS'
first 3216285067 87829, 2431981063 176
flower 510649448 464711, 1167676853 1171
moth 3160853803 474647, 2672609692 854
sleeper 788146039 467685, 4217911194 819
spiral 1655905165 392454, 859007082 825
SUMS
