# Notes

## Open questions
- SPEC.md doesn't say what a mat that nobody fetches should look like. Drawing it, or the ground
  under it, would be drawing without rain, so the program is refused, at the line that spread it.
- SPEC.md gives no scale for the shades. The last grandmother still has to walk home after she lifts
  the last mat, so on a fixed scale nothing would be bone white. Each picture has its own scale.

## What must always hold
1. A tile is wetted for exactly the beats that it lay uncovered under the storm. Nothing but rain
   draws.
2. A tile that got more rain is never paler than one that got less.
3. A grandmother walks every step, to a tile next to hers, at her own pace, inside the yard.
4. She lifts only a mat that she's standing on, and no mat is lifted twice.
5. The picture shows the yard once every grandmother and every mat is indoors.
6. An impossible errand gets a plain explanation that names its line, and no picture.
7. The same program always makes the same picture.
