# Notes

## Open questions
- SPEC.md doesn't say what a mat that nobody fetches should look like. Drawing it, or the ground
  under it, would be drawing without rain, so the program is refused, at the line that spread it.
- SPEC.md gives no scale for the shades. The last grandmother still has to walk home after she lifts
  the last mat, so on a fixed scale nothing would be bone white. Each picture has its own scale.
- SPEC.md says that the mat fetched last leaves a bone-white shape, and also that a shade always comes
  from the rain. Where those disagree, the rain wins. So the last mat is gray if the storm crosses
  slowly, if someone stays out long after it's lifted, or in part if it's carried off overhead. Should
  the scale be pinned to the last mat instead? Drier ground would then look no paler than it.
- SPEC.md gives no limits. So that a slip gets an explanation, a yard has at most 1,000 tiles a side, a
  number is at most a million, an evening has at most a million steps and errands, and routes nest
  fewer than 200 deep. The walk home that nobody asked for isn't counted, since it's never longer than
  the walk out.
- Should there be a limit on the mats too? Nothing bounds their total area, and each that fills the
  largest yard takes about 16 MB. One of those carried overhead for a million steps would take most of
  an hour, with no warning. A limit would refuse some programs that can be drawn today.
- Should `1,000` be read as a thousand? A comma parts two numbers, as in the tile `1,100`, so today it's
  refused.

## What must always hold
1. A tile is wetted for exactly the beats that it lay uncovered under the storm. Nothing but rain
   draws.
2. A tile that got more rain is never paler than one that got less.
3. A grandmother walks every step, to a tile next to hers, at her own pace, inside the yard.
4. She lifts only a mat that she's standing on, and no mat is lifted twice.
5. The picture shows the yard once every grandmother and every mat is indoors.
6. An impossible errand gets a plain explanation that names its line, and no picture.
7. The same program always makes the same picture.

## Other rules
- The rain stops when the last grandmother finishes her errands and is home. A wait counts as an
  errand, even at her door.
- The driest tile is bone white if it missed at least half of the rain that the wettest got.
  Otherwise no tile is. Paleness goes by the square root of the rain missed, so that paths show.
- The rain falls in fixed streaks that run with the wind, and vary it by less than 1%.
- Only mats give shelter. A grandmother herself doesn't.
- A diagonal step takes as long as any other. Until a step is over, she counts as being on the tile
  that she's leaving. Lifting, rolling and unrolling take no time.
- Grandmothers can share a tile or a door, walk on mats, and draw a mat out from under others.
- She has reached a mat when she stands on one of its strands. Its middle is the strand nearest its
  center. She holds it by the tile where she lifted it, and it doesn't turn as she walks.
- A mat has to be spread inside the yard, but may hang over the fence when it's carried.
- A side with an even size has its extra tile to the east or the south of where the mat is spread. So
  does an even width that's stretched along a row or a column, unless the mat is a crescent.
- A mat covers the tiles whose centers are inside its shape, so a curved one can be a little narrower
  than its size. A square, round or leaf mat always covers the line from tip to tip.
- If two grandmothers lift one mat, the later in time is refused. In a tie, it's the later call. If
  more do, the explanation is about the first two that are written.
- In `lift it`, `fetch it` and `walk to it`, "it" is the mat that the same line named last.
- To walk to a mat is to walk to where its middle was spread, even if it has been lifted since.
- It's impossible to wait until a beat that has passed.
- Mirroring, turning and growing change walks by direction. Named tiles and mats stay where they are.
  A route is turned first and mirrored afterward, so `facing east, mirrored` faces west.
- Only the first mistake is reported. The whole program is read before any errand is done, so a line
  that can't be read comes before an impossible errand above it. An impossible errand in a route names
  its own line, and then the call's.
- `-o` refuses to overwrite a file that holds the program, byte for byte, even if the program came
  down a pipe. The exit code is 2.
