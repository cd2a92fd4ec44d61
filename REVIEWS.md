# Reviews

## 2027-01-06, at 10c1220

I found one small bug.

### Bug: a stretched mat's middle isn't always the strand nearest its center

    The yard is 40 by 30.
    The storm comes from the west.
    Weave the bars:
      x
      .
      x
      x
    Spread the veil, square, 4 wide, from 8,10 to 12,10, woven like the bars.
    Grandmother Ina comes out at 10,30, and takes 1 beat a step.
    Ina, fetch the veil at beat 19!

**The right answer** is that Ina lifts it at beat 19. NOTES.md says that a mat's middle is the strand
nearest its center. The veil spans rows 9 to 12, with a gap in row 10, so its center is between 10,10
and 10,11. The nearest strand is 10,11, which is 19 steps from her door. The program agrees when the
very same tiles are spread as `square, 5 by 4, at 10,10, woven like the bars`.

**The program** takes 10,9, on the veil's north edge, for its middle, and exits with 1:

    rain: line 10: Ina can't fetch the veil at beat 19, because she can't reach its middle until beat 21.

A deep crescent shows it with no weave. `a crescent, 9 by 9, at 10,10` (left) and `a crescent, 9 wide,
from 6,6 to 14,6` (right) cover the same tiles, and `@` marks the middle that the program gives each.
Ina can fetch the first at beat 20, but is told that she can't reach the second's middle until beat 22.

    x.......x    x.......x
    x.......x    x.......x
    xx.....xx    x@.....xx
    .xx...xx.    .xx...xx.
    .xxx@xxx.    .xxxxxxx.
    ..xxxxx..    ..xxxxx..
    ..xxxxx..    ..xxxxx..
    ...xxx...    ...xxx...
    ...xxx...    ...xxx...

If she has time enough, there's no warning. With `fetch the veil overhead at beat 30`, she carries the
stretched mat by its edge or its horn, and each pair leaves two different pictures.

### For the owner to decide
- **Mending that bug would change pictures that are drawn today,** which rule 9 in NOTES.md forbids.
  Either that rule or the one about a mat's middle has to give way.
- **`-o` can still destroy a program,** since it only spares an exact copy of its input.
  `sed s/200/300/ first.yard | tmp/main -o first.yard` replaces first.yard with the SVG, and exits with 0.
- **With two lifts too many, the line that's blamed depends on the order of the calls.** Three women
  fetch one mat at beats 100, 200 and 300, and the lift at 200 is refused. Called in the order 200, 300,
  100, the one at 300 is refused, "because Ina lifted it at beat 200", though it was gone at 100.
  NOTES.md allows this.
- **A company makes a slow picture easy to ask for, and nothing warns of it.** One call that has 900
  women carry mats of 100 by 100 overhead for 500 steps takes 10 s. That's the rate that README.md
  gives, and at that rate mats of 1,000 by 1,000 would take about a quarter of an hour.

### What I tried, and found no bug in
- 6,000 random programs against a model of my own, with companies, stacks, fetches at a beat, and nested
  routes in every manner, in all eight storms. The 3,269 that were drawn had exactly the model's
  timetable, and its rain to within 3% of the scale, which allows for the streaks and rounding. The
  others blamed the same line and woman.
- The 2,265 of those drawn that have no `at beat` give the same bytes as they did before that ticket.
- `at beat` at the soonest beat, one before it, 0, a million and one more, with `1,000`, said twice,
  before `overhead`, after other errands, with her hands full, and in a repeated route.
- Every shape up to 16 by 16, upright and stretched along a row. The two always cover the same tiles.
- Names that are also the language's words, accents and other scripts, CR LF, a byte-order mark, text
  that isn't UTF-8, an empty file, the program twice over, and the picture piped back in.
- `-o` to the program by its name, a link and a hard link, and to a folder, a device and a dangling link.
- The limits, in a yard of 1,000 by 1,000: a million calls, 200,000 women, 150,000 mats, the slowest
  pace, and the million filled exactly and passed by one. Each took under a second. Fifty mats that
  fill the yard took 1.5 s and 840 MB. Routes nested 199 deep are drawn, and 200 or 5,000 are refused.

## 2027-01-06, at 12eb502

I looked where the review above didn't, and found no new bug. The code is the same, so its bug is
still open.

### For the owner to decide
- **A list of names can make a company of the wrong size, with no warning.** Any word or sign in it is
  a woman, except those that don't matter, such as *a*. After a yard and a storm, this exits with 0:

      Grandmothers Ina & Oda come out at 1,1, and take 1 beat a step.
      Gather Ina & Oda as the sisters.
      Sisters, set off 10 beats apart, and walk 3 south!

  Oda is indoors at beat 26, and not at 16 as with `and`, since a woman called `&` goes second.
  `Mary Ann and Oda` are three women too, and `A, B and C` are only two. README.md allows this, the
  timetable shows it, and rule 9 in NOTES.md forbids refusing these programs now.
- **A slanted crescent that's deeper than it's long can lose a tip.** In `a crescent, 14 wide, from
  25,25 to 29,30`, two tiles of one horn touch the rest nowhere, not even at a corner. NOTES.md doesn't
  promise that a crescent is in one piece. Up to 24 wide, I saw it only where the width is over 1.2
  times the length, and never in an upright one.
- **A slanted square mat of even width can have a nick in one edge and a bump on the other.** It shows
  at slopes such as 3 in 4, where some tiles' centers lie exactly on the edge. `square, 4 wide, from
  10,10 to 42,34` covers every such tile on its southwest edge but 32,29, and none on its northeast
  edge but 32,24.
- **A line that isn't UTF-8 is reported ahead of an earlier mistake.** With `Spred` on line 3 and a
  Latin-1 `# café` on line 4, line 4 is blamed. NOTES.md says that the first mistake is reported, but
  it's fair to check a file's encoding first.

### What I tried, and found no bug in
- Rule 9, against the tool as it was before companies (2980d3f). Of 4,000 random programs, many with
  names that have since become the language's words, it drew 3,861. Today's pictures and timetables of
  those are the same, byte for byte.
- Slanted mats of every shape. 6,240 cover the tiles that the code's own formulas give when worked to
  50 digits, leaving aside centers that are exactly on an edge. Another 6,732 stretched mats all cover
  their tips, and the slanted ones match their mirror images. Only crescents ever came in pieces.
- 1,000 random weaves of odd and even sizes, as `shaped like` and `woven like`, tile by tile.
- The moth, the spiral, the sleeper and the flower in a browser. Each looks like its name.
- No-break spaces, CR alone, `#` in a weave, a program that's indented all through, numbers with signs,
  leading zeros or 23 digits, names with markup in them, and `it` on either side of a route.
- `-o` to a named pipe, to a private file, and to /dev/stdout while that's appended to a file. A write
  that fails partway, or a program that's cut off in a line, leaves the old picture as it was. A full
  disk and closed streams give the exit codes that README.md lists.
- In a yard of 1,000 by 1,000: 200 thin mats slanting from fence to fence, 100 large and very open
  ones, five stacks of 1,000 that fill the yard, and a thousand women who set off a million beats apart
  990 times over. The slowest took 6 s, and none took over 240 MB.
