# Notes

## What must always hold
1. A tile is wetted for exactly the beats that it lay under the storm with no mat to shelter it. A
   grandmother herself gives no shelter, and nothing but rain draws.
2. A tile that got more rain is never paler than one that got less.
3. A grandmother walks every step, to a tile next to hers, at her own pace, inside the yard.
4. Every mat, alone or in a stack, is lifted exactly once, by a woman who's standing on one of its
   strands.
5. The picture shows the yard once every grandmother has finished her errands, even a wait at her own
   door, and she and every mat are indoors.
6. An impossible errand gets a plain explanation that names its line, and no picture.
7. The same program always makes the same picture.
8. A company leaves exactly the picture that its women would leave if each had her own mat, errands
   and waits written out.
9. A mat that's fetched at beat N is lifted at exactly beat N, whatever the manner or the repeat of a
   route that it's in.
10. Saving never replaces a file that begins as a program does, even if `yard` and `is` are on
    different lines, or the rest isn't UTF-8.
11. A mat's middle is a strand nearest its center, however it was spread.
12. A mat with no weave is one piece, whatever its shape, where touching at a corner counts.

## Other rules
These are the ones that neither SPEC.md nor README.md gives.

### Limits
- A yard has at most 1,000 tiles a side, and a number is at most a million. Routes nest fewer than 200
  deep. Nothing limits the mats' total area.
- The walk home that nobody asked for doesn't count toward an evening's million steps and errands. The
  wait in a fetch at a beat does, even if she has to set out at once.

### Names
- Nothing can be called `Yard`, `Storm`, `Spread`, `Grandmother`, `Teach`, `Weave` or `It`.
- A mat, a weave, a route or a company needs no letter in its name, so it can be called `*`. A mat or a
  route may share a company's name.
- `Gather` and `Grandmothers` can be names. If a woman or a company has one of them, a line that begins
  with it is a call when an errand's first word comes next.
- In `lift it`, `fetch it` and `walk to it`, "it" is the mat that the same line named last.

### Mats
- A mat has to be spread inside the yard, but may hang over the fence when it's carried. She holds it by
  the tile where she lifted it, and it doesn't turn as she walks.
- A side with an even size has its extra tile to the east or the south of where the mat is spread. So
  does an even width that's stretched along a row or a column, unless the mat is a crescent.
- A mat covers the tiles whose centers are inside its shape, so a curved one can be a little narrower
  than its size. A square, round or leaf mat always covers the line from tip to tip. Where a mat would
  be in pieces, as at a deep crescent's horns or a very wide leaf's edges, it also covers a straight
  line of tiles across each gap. A weave is laid on after that.
- Looking from a slanting square's first tip to its second, a tile whose center is exactly on the right
  edge is covered, and one on the left edge isn't.

### Errands
- A diagonal step takes as long as any other. Until a step is over, she counts as being on the tile
  that she's leaving. Lifting, rolling and unrolling take no time.
- Grandmothers can share a tile or a door, walk on mats, and draw a mat out from under others.
- To walk to a mat is to walk to where its middle was spread, even if it has been lifted since.
- Mirroring, turning and growing change walks by direction. Named tiles and mats stay where they are.
  A route is turned first and mirrored afterward, so `facing east, mirrored` faces west.
- In a route, the women who wait for each other, fan out or pair off are those of the call that led
  there. So a company that can't fan out is only refused when it gets to that errand, and the
  explanation names its first woman.
- With `in pairs`, the last woman of an odd company goes as the first does.

### Mistakes
- Only the first mistake is reported. A line that isn't UTF-8 is found first, then one that can't be
  read, then an impossible errand, and last a file that `-o` has to spare.
- In the order of checking, a `fetch` is one errand, with or without a beat, and a route's errands are
  taken one at a time, like a call's. An impossible errand in a route names its own line, and then the
  call's.
- It's impossible to wait until a beat that has passed.
- A fetch at a beat is too soon if she can't come to the mat's middle, even if she could reach its edge.
  That's checked before whether her hands are free, or the mat is still there.
- If a mat is lifted once too often, and the latest lifts are in the same beat, the one that's checked
  later is refused.
- A mat that nobody fetches is refused at the line that spread it. So is what's left of a stack, and
  the explanation says how many mats that is.

### The picture and the timetable
- Each picture has its own scale of shades, and the rain decides the last mat's. It's gray if the storm
  crosses slowly, if someone stays out long after it's lifted, or in part if it's carried off overhead.
- In one beat, the timetable lists the lifts in the order that the mats were spread, and one stack's in
  the order that they're checked. The homecomings follow.
