# A flower that opens only in the rain. No mat was ever spread for a petal, a leaf or the stem.
#
# Eight elders fan out from its heart, each with a mat overhead, to go round and round one petal.
# Eight cousins go round the other way. Then all sixteen leave in file, which makes the stem, and
# part in pairs for the leaves. Signe stays behind to uncover the heart.
The yard is 71 by 101.
The storm comes from the north.

Spread the heart, round, 7 by 7, at 36,35.
Spread the petals, round, 5 by 5, at 36,34, stacked 16 high.

Grandmothers Ina, Oda, Tove, Edda, Mirel, Senna, Anwen and Berit come out at 36,101, and take 1 beat a step.
Grandmothers Calla, Dorit, Freya, Gerd, Hedda, Liv, Runa and Ysolde come out at 36,101, and take 1 beat a step.
Grandmother Signe comes out at 36,1, and takes 1 beat a step.

Gather Ina, Oda, Tove, Edda, Mirel, Senna, Anwen and Berit as the elders.
Gather Calla, Dorit, Freya, Gerd, Hedda, Liv, Runa and Ysolde as the cousins.
Gather Ina, Oda, Tove, Edda, Mirel, Senna, Anwen, Berit, Calla, Dorit, Freya, Gerd, Hedda, Liv, Runa and Ysolde as the weavers.

Teach the petal:
  Walk 7 north by 2 northeast, walk 4 north by 3 northeast, walk 4 north, and walk 3 north by 5 northwest.
  Walk 3 south by 5 southwest, walk 4 south, walk 4 south by 3 southeast, and walk 7 south by 2 southeast.

Teach the leaf:
  Walk 8 north by 5 east, walk 5 north by 9 east, and walk 1 north by 9 east.
  Walk 7 south by 5 west, walk 5 south by 9 west, and walk 2 south by 9 west.

Weavers, walk to the petals, and lift it!
Elders, follow the petal 9 times, fanning out!
Cousins, follow the petal 9 times, fanning out, mirrored!
Weavers, set off 3 beats apart, walk to 36,92, follow the leaf in pairs, and come home!
Signe, wait until beat 640, and fetch the heart!
