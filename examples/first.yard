# Three mats: one fetched early, one carried overhead, and one fetched last.
The yard is 48 by 30.
The storm comes from the west.

Spread the early-one, square, 9 by 9, at 10,12.
Spread the traveler, a leaf, 5 wide, from 24,3 to 24,11.
Spread the moon, round, 13 by 13, at 38,12.

Grandmother Ina comes out at 24,30, and takes 1 beat a step.
Grandmother Oda comes out at 24,30, and takes 4 beats a step.

Ina, fetch the early-one!
Oda, fetch the traveler overhead!
Ina, wait until beat 200, then fetch the moon!
