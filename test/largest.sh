#!/bin/sh
# Draws the largest yard, with the largest mat, the slowest pace and nearly a million steps.
set -eu

cat > largest.yard <<'YARD'
The yard is 1000 by 1000.
The storm comes from the northwest, crossing in 1000000 beats.
Spread the sky, square, 1000 by 1000, at 500,500.
Spread the cap, round, 30 by 30, at 500,500.
Grandmother Ina comes out at 500,1, and takes 1000000 beats a step.
Grandmother Oda comes out at 500,1, and takes 1000000 beats a step.
Teach the lap:
  Walk 400 east, and walk 400 west.
Ina, walk to the cap, lift it, and follow the lap 1240 times!
Oda, fetch the sky overhead!
YARD

"$PROGRAM" largest.yard -o largest.svg
test "$(grep -c '^<path ' largest.svg)" = 1000000
"$PROGRAM" largest.yard --timetable | grep -qx 'beat 992998000000: Ina is indoors'
