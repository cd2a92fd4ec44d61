#!/bin/sh
# A thousand women, each with her own pace, fetch the highest stack in the largest yard at the last
# beat that can be given. Each has 498 steps to go, so they fill the evening's million exactly.
set -eu

{
  echo 'The yard is 1000 by 1000.'
  echo 'The storm comes from the northwest.'
  echo 'Spread the sky, square, 1000 by 998, at 500,499, stacked 1000 high.'
  for pace in $(seq 1000); do
    echo "Grandmother G$pace comes out at 500,1, and takes $pace beats a step."
  done
  echo "Gather $(seq -f 'G%g' 1000 | tr '\n' ' ') as the weavers."
  echo 'Weavers, fetch the sky at beat 1000000!'
} > timed.yard

"$PROGRAM" timed.yard -o timed.svg
test "$(grep -c '^<path ' timed.svg)" = 1000000
"$PROGRAM" timed.yard --timetable > times
test "$(grep -c '^beat 1000000: .* lifts the sky (line 1005)' times)" = 1000
grep -qx 'beat 1000498: G1 is indoors' times
grep -qx 'beat 1498000: G1000 is indoors' times
