#!/bin/sh
# Spreads the mats that have the most gaps to bridge, and the largest numbers in finding a middle.
# She comes out at 1,1, so each one's middle is as many steps away as its column or row, less one.
set -eu

lifted_at() {
  cat > shape.yard <<YARD
The yard is 1000 by 1000.
The storm comes from the west.
Spread the mat, $2.
Grandmother Ina comes out at 1,1, and takes 1 beat a step.
Ina, fetch the mat!
YARD
  "$PROGRAM" shape.yard --timetable -o times
  grep -q "^beat *$1: Ina lifts" times || { echo "$2: $(cat times)"; exit 1; }
}

lifted_at 499 'square, 1 wide, from 1,1 to 1000,1000'
lifted_at 499 'square, 700 wide, from 290,220 to 710,780'
lifted_at 499 'a leaf, 1000 wide, from 497,499 to 503,501'

# Its hollow ends 597.7 tiles below its tips.
lifted_at 598 'a crescent, 1000 wide, from 1,1 to 1000,1'

# Its tips touch, so it has no hollow, and its center is 353.2 columns west of 900.5.
lifted_at 546 'a crescent, 1000 wide, from 900,100 to 901,101'

# This one is only here to be joined in good time.
lifted_at '[0-9]*' 'a crescent, 1000 wide, from 800,100 to 830,120'
