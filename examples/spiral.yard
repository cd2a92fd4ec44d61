# A spiral that no mat was ever spread for.
#
# Eleven women take their mats from a stack by the well, and walk out in procession, holding them
# overhead. One after another they turn for home, so the path fades as it widens. The
# twelfth sees them all off, and then uncovers the well.
The yard is 79 by 77.
The storm comes from the north.

Spread the well, round, 5 by 5, at 42,35.
Spread the first, round, 5 by 5, at 42,34.
Spread the second, round, 5 by 5, at 42,34.
Spread the third, round, 5 by 5, at 42,34.
Spread the fourth, round, 5 by 5, at 42,34.
Spread the fifth, round, 5 by 5, at 42,34.
Spread the sixth, round, 5 by 5, at 42,34.
Spread the seventh, round, 5 by 5, at 42,34.
Spread the eighth, round, 5 by 5, at 42,34.
Spread the ninth, round, 5 by 5, at 42,34.
Spread the tenth, round, 5 by 5, at 42,34.
Spread the eleventh, round, 5 by 5, at 42,34.

Grandmother Ina comes out at 42,1, and takes 1 beat a step.
Grandmother Oda comes out at 42,1, and takes 1 beat a step.
Grandmother Mirel comes out at 42,1, and takes 1 beat a step.
Grandmother Senna comes out at 42,1, and takes 1 beat a step.
Grandmother Tove comes out at 42,1, and takes 1 beat a step.
Grandmother Ysolde comes out at 42,1, and takes 1 beat a step.
Grandmother Anwen comes out at 42,1, and takes 1 beat a step.
Grandmother Berit comes out at 42,1, and takes 1 beat a step.
Grandmother Calla comes out at 42,1, and takes 1 beat a step.
Grandmother Dorit comes out at 42,1, and takes 1 beat a step.
Grandmother Edda comes out at 42,1, and takes 1 beat a step.
Grandmother Freya comes out at 42,1, and takes 1 beat a step.

Teach the bend:
  Walk 2 north by 1 east, then walk 1 north by 2 east.

Ina, walk to the first, wait until beat 34, lift it, follow the bend 12 times, turning right, growing, and roll it up!
Oda, walk to the second, wait until beat 40, lift it, follow the bend 12 times, turning right, growing, and roll it up!
Mirel, walk to the third, wait until beat 46, lift it, follow the bend 11 times, turning right, growing, and roll it up!
Senna, walk to the fourth, wait until beat 52, lift it, follow the bend 11 times, turning right, growing, and roll it up!
Tove, walk to the fifth, wait until beat 58, lift it, follow the bend 10 times, turning right, growing, and roll it up!
Ysolde, walk to the sixth, wait until beat 64, lift it, follow the bend 9 times, turning right, growing, and roll it up!
Anwen, walk to the seventh, wait until beat 70, lift it, follow the bend 8 times, turning right, growing, and roll it up!
Berit, walk to the eighth, wait until beat 76, lift it, follow the bend 7 times, turning right, growing, and roll it up!
Calla, walk to the ninth, wait until beat 82, lift it, follow the bend 6 times, turning right, growing, and roll it up!
Dorit, walk to the tenth, wait until beat 88, lift it, follow the bend 5 times, turning right, growing, and roll it up!
Edda, walk to the eleventh, wait until beat 94, lift it, follow the bend 4 times, turning right, growing, and roll it up!
Freya, wait until beat 300, and fetch the well!
