# Notes

## Open questions
- Is rule 13 meant for every shape? It's taken so, which also adds tiles to a very deep upright crescent,
  or a very wide slanting leaf, that would be in pieces.
- Should `The`, `And`, `Then` or `Please` be refused as a woman's name, as `A` is? Each is left out of a
  list without a word, since rule 9 forbids refusing it.

## What must always hold
1. A tile is wetted for exactly the beats that it lay uncovered under the storm. Nothing but rain
   draws.
2. A tile that got more rain is never paler than one that got less.
3. A grandmother walks every step, to a tile next to hers, at her own pace, inside the yard.
4. Every mat, alone or in a stack, is lifted exactly once, by a woman who's standing on it.
5. The picture shows the yard once every grandmother and every mat is indoors.
6. An impossible errand gets a plain explanation that names its line, and no picture.
7. The same program always makes the same picture.
8. A company leaves exactly the picture that its women would leave if each had her own mat, errands
   and waits written out.
9. A program that an earlier version drew gives the same picture and timetable, except where the
   rules for women's names, a mat's middle, a mat in one piece or a slanting square's edges say otherwise.
10. A mat that's fetched at beat N is lifted at exactly beat N.
11. Saving never replaces a file that begins as a program does.
12. A mat's middle is a strand nearest its center, however it was spread.
13. A mat with no weave is one piece, where touching at a corner counts.

## Other rules
- A mat that nobody fetches is refused, at the line that spread it. So is what's left of a stack, and
  the explanation says how many mats that is.
- Each picture has its own scale of shades.
- The rain decides the last mat's shade. It's gray if the storm crosses slowly, if someone stays out
  long after it's lifted, or in part if it's carried off overhead.
- A yard has at most 1,000 tiles a side, a stack at most 1,000 mats, and a number is at most a million.
  Routes nest fewer than 200 deep. Nothing limits the mats' total area.
- An evening has at most a million steps and errands, and each woman of a company counts her own. The
  walk home that nobody asked for isn't counted. A fetch at a beat counts as a wait and a fetch, even
  if she has to set out at once.
- `1,000` isn't a number, since a comma parts two numbers, as in the tile `1,100`.
- The rain stops when the last grandmother finishes her errands and is home. A wait counts as an
  errand, even at her door.
- The driest tile is bone white if it missed at least half of the rain that the wettest got.
  Otherwise no tile is. Paleness goes by the square root of the rain missed, so that paths show.
- The rain falls in fixed streaks that run with the wind, and vary it by less than 1%.
- Only mats give shelter. A grandmother herself doesn't.
- A diagonal step takes as long as any other. Until a step is over, she counts as being on the tile
  that she's leaving. Lifting, rolling and unrolling take no time.
- Grandmothers can share a tile or a door, walk on mats, and draw a mat out from under others.
- She has reached a mat when she stands on one of its strands. She holds it by the tile where she
  lifted it, and it doesn't turn as she walks.
- A mat has to be spread inside the yard, but may hang over the fence when it's carried.
- A side with an even size has its extra tile to the east or the south of where the mat is spread. So
  does an even width that's stretched along a row or a column, unless the mat is a crescent.
- A mat covers the tiles whose centers are inside its shape, so a curved one can be a little narrower
  than its size. A square, round or leaf mat always covers the line from tip to tip.
- Looking from a slanting square's first tip to its second, a tile whose center is exactly on the right
  edge is covered, and one on the left edge isn't.
- Where a mat would be in pieces, as at a deep crescent's horns or a very wide leaf's edges, it also
  covers a straight line of tiles across each gap. A weave is laid on after that.
- Errands are checked as written, each for the whole company in order before the next. A `fetch` is
  one errand, with or without a beat, and a route's errands are taken one at a time, like a call's.
- If a mat or a stack is lifted once too often, the latest lift in time is refused. In a tie, it's the
  one that's checked later. Lifts that would be checked after the first one too many aren't looked at.
- In one beat, the timetable lists the lifts in the order that the mats were spread, and one stack's in
  the order that they're checked. The homecomings follow.
- A mat or a route may share a company's name. A grandmother may not, whichever is named first.
- Only a grandmother's name needs a letter. A mat, a weave, a route or a company can be called `*`.
- `Gather` and `Grandmothers` can still be names. If a woman or a company has one of them, a line that
  begins with it is a call when an errand's first word comes next.
- In a route, the women who wait for each other, fan out or pair off are those of the call that led
  there. So a company that can't fan out is only refused when it gets to that errand, and the
  explanation names its first woman.
- With `in pairs`, the last woman of an odd company goes as the first does.
- In `lift it`, `fetch it` and `walk to it`, "it" is the mat that the same line named last.
- To walk to a mat is to walk to where its middle was spread, even if it has been lifted since.
- It's impossible to wait until a beat that has passed.
- It's impossible to fetch a mat at a beat by which she can't come to its middle, even if she could
  reach its edge. The explanation gives the soonest beat that she could. That's checked before whether
  her hands are free, or the mat is still there.
- A fetch's beat is the same in every repeat of a route, whatever its manner.
- Mirroring, turning and growing change walks by direction. Named tiles and mats stay where they are.
  A route is turned first and mirrored afterward, so `facing east, mirrored` faces west.
- Only the first mistake is reported. The whole program is read before any errand is done, so a line
  that can't be read comes before an impossible errand above it. An impossible errand in a route names
  its own line, and then the call's.
- `-o` spares a file whose first words are `yard is` even if they're on different lines, or the rest
  isn't UTF-8. A mistake in the program that's being drawn is reported before that's looked at.
