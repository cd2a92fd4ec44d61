# A moth, climbing toward the moon.
#
# Where mats overlap, the ground remembers the one that stayed longest. So the wings go early, and
# their markings go late. The feelers are where two unhurried women walked, each with a small mat
# held overhead.
The yard is 95 by 77.
The storm comes from the south, crossing in 4 beats.

Weave the dust:
  x...
  ..x.

Weave the ribs:
  x
  x
  .

Weave the stare:
  ...xxx...
  .xxxxxxx.
  .xx...xx.
  xx.....xx
  xx..x..xx
  xx.....xx
  .xx...xx.
  .xxxxxxx.
  ...xxx...

Spread the west-skirt, a leaf, 21 wide, from 47,43 to 23,71.
Spread the west-wing, a leaf, 23 wide, from 47,44 to 4,25.
Spread the west-dust, a leaf, 15 wide, from 39,53 to 23,71, woven like the dust.
Spread the west-edge, a crescent, 12 wide, from 47,44 to 4,25.
Spread the west-eye, shaped like the stare, at 24,37.
Spread the west-tuft, square, 2 by 2, at 29,18.

Spread the east-skirt opposite the west-skirt.
Spread the east-wing opposite the west-wing.
Spread the east-dust opposite the west-dust.
Spread the east-edge opposite the west-edge.
Spread the east-eye opposite the west-eye.
Spread the east-tuft opposite the west-tuft.

Spread the body, a leaf, 7 wide, from 48,43 to 48,67, woven like the ribs.
Spread the head, a leaf, 7 wide, from 48,34 to 48,46.
Spread the halo, round, 15 by 15, at 48,9.
Spread the moon, round, 9 by 9, at 48,9.

Grandmother Ina comes out at 1,50, and takes 1 beat a step.
Grandmother Oda comes out at 95,50, and takes 1 beat a step.
Grandmother Mirel comes out at 48,77, and takes 1 beat a step.
Grandmother Senna comes out at 48,1, and takes 1 beat a step.
Grandmother Tove comes out at 29,1, and takes 9 beats a step.
Grandmother Ysolde comes out at 67,1, and takes 9 beats a step.

Teach the feeler:
  Walk 1 south by 5 east, walk 3 south by 5 east, walk 5 south by 4 east, walk 7 south by 3 east.
  Walk 7 north by 3 west, walk 5 north by 4 west, walk 3 north by 5 west, walk 1 north by 5 west.
  Roll it up.

Ina, wait 20 beats, fetch the west-skirt, and then fetch the west-wing!
Oda, wait 20 beats, fetch the east-skirt, and then fetch the east-wing!
Senna, wait 20 beats, and fetch the halo!

Tove, walk to the west-tuft, lift it, and follow the feeler!
Ysolde, walk to the east-tuft, lift it, and follow the feeler, mirrored!

Ina, wait until beat 190, fetch the west-dust, wait until beat 380, and fetch the west-edge!
Oda, wait until beat 190, fetch the east-dust, wait until beat 380, and fetch the east-edge!

Mirel, wait until beat 600, fetch the body, and fetch the head!
Ina, wait until beat 660, and fetch the west-eye!
Oda, wait until beat 660, and fetch the east-eye!
Senna, wait until beat 710, and fetch the moon!
