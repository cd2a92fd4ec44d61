#!/bin/sh
# A company of a thousand takes the highest stack of the largest mat, and nearly a million steps.
set -eu

names=$(seq -f 'G%g' 1000 | tr '\n' ' ')
cat > company.yard <<YARD
The yard is 1000 by 1000.
The storm comes from the northwest.
Spread the sky, square, 1000 by 1000, at 500,500, stacked 1000 high.
Grandmothers $names come out at 500,1, and take 1000000 beats a step.
Gather $names as the weavers.
Teach the lap:
  Walk 99 east, walk 99 west, and wait for each other.
Weavers, set off 1000000 beats apart, lift the sky, roll it up, and follow the lap 5 times, in pairs!
YARD

"$PROGRAM" company.yard -o company.svg
test "$(grep -c '^<path ' company.svg)" = 1000000
"$PROGRAM" company.yard --timetable > times
test "$(grep -c 'lifts the sky' times)" = 1000
grep -qx 'beat  999000000: G1000 lifts the sky (line 8)' times
test "$(grep -c '^beat 1989000000: .* is indoors' times)" = 1000
