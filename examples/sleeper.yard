# Someone asleep, with her hair let down.
#
# The face is fetched early and stays dim, while the eyelids and the mouth lie out until the end.
# The long hair is combed by two women who carry open-woven mats down the yard, swaying as they go.
The yard is 81 by 89.
The storm comes from the north, crossing in 3 beats.

Weave the teeth:
  x..

Weave the breath:
  ...x...
  ...x...
  ...x...
  ...x...
  ...x...
  ...x...
  ..xxx..
  ..xxx..
  x.xxx.x
  .xxxxx.

Weave the hush:
  ....xx.xx....
  x.xxxxxxxxx.x
  .x.........x.
  ...xxxxxxx...
  ....xxxxx....

Weave the lashes:
  x.

Spread the face, round, 41 by 55, at 41,40.
Spread the throat, square, 15 by 20, at 41,71.
Spread the shoulders, a crescent, 13 wide, from 72,89 to 10,89.
Spread the west-tress, a crescent, 15 wide, from 44,11 to 19,54.
Spread the east-tress opposite the west-tress.
Spread the west-comb, a leaf, 11 wide, from 15,22 to 15,42, woven like the teeth.
Spread the east-comb opposite the west-comb.
Spread the west-brow, a crescent, 3 wide, from 37,34 to 26,34.
Spread the east-brow opposite the west-brow.
Spread the west-lashes, a crescent, 4 wide, from 27,41 to 35,41, woven like the lashes.
Spread the east-lashes opposite the west-lashes.
Spread the west-lid, a crescent, 3 wide, from 25,39 to 37,39.
Spread the east-lid opposite the west-lid.
Spread the nose, shaped like the breath, at 41,47.
Spread the mouth, shaped like the hush, at 41,58.

Grandmother Ina comes out at 1,40, and takes 1 beat a step.
Grandmother Oda comes out at 81,40, and takes 1 beat a step.
Grandmother Mirel comes out at 41,89, and takes 1 beat a step.
Grandmother Senna comes out at 41,1, and takes 1 beat a step.
Grandmother Tove comes out at 1,32, and takes 5 beats a step.
Grandmother Ysolde comes out at 81,32, and takes 5 beats a step.

Teach the sway:
  Walk 3 south by 1 west, and wait 60 beats.
  Walk 7 south, and wait 40 beats.

Tove, walk to the west-comb, lift it, follow the sway 4 times, and roll it up!
Ysolde, walk to the east-comb, lift it, follow the sway 4 times, mirrored, and roll it up!

Mirel, wait 20 beats, fetch the shoulders, and fetch the throat!
Senna, wait until beat 130, and fetch the face!
Ina, wait until beat 330, fetch the west-tress, fetch the west-brow, and fetch the west-lashes!
Oda, wait until beat 330, fetch the east-tress, fetch the east-brow, and fetch the east-lashes!
Senna, wait until beat 300, and fetch the nose!

Mirel, wait until beat 600, and fetch the mouth!
Ina, wait until beat 850, and fetch the west-lid!
Oda, wait until beat 850, and fetch the east-lid!
