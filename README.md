# What the Rain Missed

This is a small language for drawing, and a command that runs it. In a program, you spread pandanus mats
in a yard, say where the storm comes from, and call grandmothers to fetch the mats in. Rain does all
the drawing, and you get an SVG mosaic of the yard once everyone has gone indoors. A mat that's fetched
early leaves a faint patch, the one that's fetched last leaves a bone-white shape, and one that's
carried overhead trails a pale path.

## A first picture

Run `stet build` at the top of the project. That writes the command to tmp/main, and the command calls
itself `rain` in its messages. Then save this program as dusk.yard.

```yard
The yard is 18 by 9.
The storm comes from the west.

Spread the pebble, round, 3 by 3, at 3,4.
Spread the traveler, square, 3 by 1, at 8,2.
Spread the moon, round, 5 by 5, at 15,4.

Grandmother Ina comes out at 8,9, and takes 1 beat a step.
Grandmother Oda comes out at 8,9, and takes 2 beats a step.

Ina, fetch the pebble!
Oda, fetch the traveler overhead!
Ina, fetch the moon at beat 60!
```

This draws it, and saves a picture that you can open in a browser.

```console
$ tmp/main dusk.yard -o dusk.svg
```

![A dark yard, with a faint patch, a pale path and a bone-white moon](docs/dusk.svg)

The pebble is the faint patch in the west, and the moon is the white shape in the east. Between them,
Oda has carried the traveler south to her door. The timetable tells you when each mat was lifted, which
is what decides its shade.

```console
$ tmp/main dusk.yard --timetable
beat  5: Ina lifts the pebble (line 11)
beat 14: Oda lifts the traveler (line 12)
beat 28: Oda is indoors
beat 60: Ina lifts the moon (line 13)
beat 67: Ina is indoors
```

An impossible errand gets an explanation, and no picture. Here the same program asks for the moon at
beat 12 instead of 60.

```console
$ sed 's/beat 60/beat 12/' dusk.yard | tmp/main
rain: line 13: Ina can't fetch the moon at beat 12, because she can't reach its middle until beat 17.
```

There are five larger programs in examples/. Begin with first.yard, and then try the moth, the spiral,
the sleeper, and the flower, which takes a company of sixteen.

## The language

Each line is a sentence. Capitals, commas and closing punctuation don't matter, and nor do the words
*the*, *a*, *and*, *then* and *please*. `#` begins a comment. A name is one word, and has to be
introduced before it's used. Time is counted in beats. `10,12` is the tile in column 10 and row 12,
and `1,1` is the northwest corner. A number has no comma in it, so a thousand is `1000`.

### The yard and the storm
These two lines come first.

    The yard is 60 by 40.
    The storm comes from the northwest, crossing in 10 beats.

The storm can come from any of eight directions. It arrives everywhere at once, unless it's
`crossing`, which leaves the far side drier. Its rain slants, so a mat that's overhead shelters the
ground one tile downwind.

### Mats

    Weave the lozenge:
      .x.
      x.x
      .x.

    Spread the moon, round, 9 by 9, at 30,8.
    Spread the veil, square, 12 by 6, at 30,30, woven like the lozenge.
    Spread the spark, shaped like the lozenge, at 30,20.
    Spread the wing, a leaf, 7 wide, from 28,22 to 6,10.
    Spread the other-wing opposite the wing.

The shapes are `square`, `round`, `leaf` and `crescent`. Any of them can lie upright `at` a tile, or
stretch `from` one tip `to` the other. A crescent bows to the right of that line. `opposite` mirrors
a mat from west to east, across the yard. In a weave, `x` is a strand and `.` lets the rain through.
A mat with no weave is one piece, though its tiles may touch only at a corner. Mats may overlap, and
every mat has to be fetched.

A mat's *middle*, where she goes to fetch it, is the strand nearest its center. In a tie, it's the
northmost, and then the westmost. The center is halfway along the mat and halfway across its width, as
it really lies. For a crescent that's W wide, that's (W − 1)/2 tiles into the bow from halfway between
its tips. A mat that's spread `opposite` mirrors its twin's middle.

    Spread the petals, round, 5 by 5, at 30,30, stacked 4 high.

Any spreading may end with `stacked`, and a height from 1 to 1000. That's so many identical mats under
one name. Each lift takes one, and the ground beneath stays dry until the last is lifted. A mat that's
spread `opposite` a stack is as high, unless it gives its own height.

### Grandmothers and routes

    Grandmother Ina comes out at 30,40, and takes 2 beats a step.
    Grandmother Oda comes out at 1,20, and takes 1 beat a step.

    Teach the bend:
      Walk 2 north by 1 east, then walk 1 north by 2 east.

    Ina, walk to the spark, lift it, follow the bend 4 times, turning right, growing, and come home!
    Oda, fetch the veil, fetch the wing overhead, and fetch the other-wing!
    Oda, wait until beat 300, and fetch the moon!

Her name needs at least one letter, of any script, so `&` is refused. It's one word, so write
`Mary-Ann`: in a list, `Mary Ann` is two women. `A` or `a` can't be a name, and is refused among the
women's names in a `Grandmother`, `Grandmothers` or `Gather` line. Elsewhere it doesn't matter, as in
`Gather Ina and Oda as a pair`. `The`, `And`, `Then` and `Please` don't matter anywhere, even in a list
of names.

Her door is a tile on the edge of the yard. All the grandmothers start at beat 0 and work at the
same time. Each does her own errands in order, carries one mat at a time, and comes home when she's
done.

| Errand | What she does |
|-|-|
| `fetch the moon` | Walks to it, lifts it, rolls it up and comes home |
| `fetch the moon overhead` | The same, but holds it over her head all the way |
| `fetch the moon at beat 300`, `fetch it overhead at beat 300` | Stays where she is, and then sets out so as to lift it at just that beat |
| `walk 5 north`, `walk 5 north by 2 east` | Walks in one straight line |
| `walk to 10,12`, `walk to the moon` | Walks straight to a tile, or to the middle of a mat |
| `lift the moon`, `lift it` | Lifts overhead a mat that she's standing on |
| `roll it up`, `unroll it` | Puts it under her arm, where it shelters nothing, or overhead again |
| `wait 10 beats`, `wait until beat 200` | Stays where she is |
| `come home` | Walks to her door, and puts her mat indoors |
| `follow the bend` | Does the errands of a route |

A mat's shade depends on when it's lifted, so any `fetch` may end with `at beat` and a number from 1 to
a million. That counts from the start of the evening, as in `wait until`. She comes to the mat's middle
at just that beat, wherever it lies and whatever her pace, and her later errands follow once she's home.
If she can't be there in time, the explanation gives the soonest beat that she could. No other errand
takes `at beat`.

A route can hold any errands. After `follow` and its name, add any of these:

| Manner | What changes |
|-|-|
| `4 times` | She repeats it |
| `mirrored`, `upside down` | West and east swap, or north and south |
| `facing east` | The route is turned so that its north is east |
| `turning left`, `veering right` | Each repeat is turned a further quarter, or eighth, of a circle |
| `growing` | The second repeat's walks are twice as long, the third's three times, and so on |

### Companies
A long path only shows if many women carry mats along it, and one call can send them all.

    Grandmothers Ina, Oda, Tove and Edda come out at 30,60, and take 1 beat a step.
    Gather Ina, Oda, Tove and Edda as the weavers.
    Weavers, walk to the petals, set off 6 beats apart, lift it, and follow the bend, fanning out!

`Grandmothers` introduces two or more who share a door and a pace. `Gather` names a company of two or
more who have been introduced, in the order given, and none twice. A woman may be in several companies,
and can still be called alone. A company can't share its name with another, or with a grandmother.

A call to a company gives each woman all its errands, after her earlier ones. Errands are checked as
written, each one for the whole company in order before the next. That order settles ties, and which
mistake is reported. An explanation names the woman. Everyone's steps and errands count toward the
million that an evening has room for, where a fetch at a beat counts as a wait and a fetch.

    Weavers, fetch the petals overhead at beat 120!

Here each woman sets out in her own time, and they all lift at beat 120.

A woman waits for the others only where she's told to, by one of two errands. Routes can hold them too.

| Errand | What the company does |
|-|-|
| `wait for each other` | Each stays where she is until the last has come to this errand |
| `set off 6 beats apart` | The same, but then the first goes on at once, the second 6 beats later, the third 12, and so on |

A mat that's held overhead goes on sheltering meanwhile. There are also two more manners for `follow`,
which combine with the others, and with routes inside routes.

| Manner | What changes |
|-|-|
| `fanning out` | Each woman's route is turned clockwise from the one before by an equal share of the circle. That adds to `facing`, before any mirroring. It takes two, four or eight women |
| `in pairs` | The second, the fourth and so on follow it mirrored, or unmirrored if it also says `mirrored` |

For a woman who's called alone, these errands take no time, and these manners change nothing.

## The command

    tmp/main [FILE] [-o FILE] [--timetable]

It reads the program from FILE, or else from standard input. It prints the picture, or with
`--timetable` the timetable, unless `-o` names a file to save that in.

| Exit code | What it means |
|-|-|
| 0 | The picture or the timetable was printed or saved. |
| 1 | The program has a mistake in it, such as an impossible errand. |
| 2 | The command line is wrong, the program's file can't be read, or `-o` names a program. |
| 3 | The output can't be written. |

`-o` never replaces a file that begins as a program does, with the words `yard is`. They can be in any
capitals, and after a byte-order mark, blank lines, comments, and the words and punctuation that don't
matter. It says that the file holds a program, and exits with 2. **Any other file is replaced,** even a
program whose first words are mistyped, or one that's saved as UTF-16. A file that can't be read is
left alone, with exit code 3.

The examples take a moment. Time grows with a mat's area times the steps and waits for which it's
held overhead, so a mat of 1,000 by 1,000 takes about a minute for 24,000 of them.

## What's proved, and what's tested

What's proved holds for every program, and what's only tested has been tried on some. `stet prove` checks
the first, and `stet test --scripts` the second.

The proofs start from a program that has been read, and stop at the tiles' shades. They're about
runs that finish, and don't rule out a crash or running out of memory. The claims share a few
one-line definitions with the code, such as what's inside the yard and how far apart two tiles are.

### Reading a program, and spreading its mats

These are proved:
- Each mat lies inside the yard, with its middle on a strand, and each door is on the yard's edge.
- When a mat is spread from a shape or a weave, no strand is nearer its center than its middle is.

These are only tested:
- The language is read as this page describes, and mats get their shapes and heights. A mat with no
  weave is one piece.
- A mat's center is where this page says, the right strand wins a tie for its middle, and `opposite`
  mirrors it.

### Walks, lifts and routes

These are proved:
- A grandmother starts at her own door, stays in the yard, and moves only to a neighboring tile, in
  exactly the beats that her step takes. A walk that she finishes ends where it was aimed.
- A mat only comes into her hands while she stands on it, and only leaves them at her door.
- Each mat is lifted exactly once, so a stack is lifted just as many times as it's high. Whoever holds
  one of its mats took it by a lift of her own. While she holds a single mat, it isn't on the ground,
  and nobody else ever has it.
- A woman who carries out a fetch at a beat lifts the mat at exactly that beat. Until she sets out, she
  stays on her tile. The beat is impossible just if she can't walk to the mat's middle by then, and
  her wait counts as one toward the million.
- The evening ends as the last grandmother comes in, with everyone at her door and empty-handed.

These are only tested:
- Each errand does what its words say, in its turn. A walk by the compass is aimed at the right tile,
  and a walk is straight. Generated programs without routes are compared with a beat-by-beat model, in
  all eight storms, with stacks of woven mats, slanting walks and impossible errands.
- Routes are repeated, mirrored, turned, grown and nested as their words say. Generated routes are
  compared with their walks, spelled out.
- The beat that's written after a `fetch` reaches each woman unchanged, in a company or a route. The
  model's programs fetch at a beat too, and have to leave the same picture as they do with plain waits
  and fetches.

### Companies

These are proved:
- A company that's gathered has two or more women, and none of them twice.
- A woman who waits for the others, or sets off apart, stays on her tile with her mat as it was, until
  just when her turn is due.

These are only tested:
- A call reaches each woman of a company at the right beat and in her own place, which decide when her
  turn is due. The model's programs call companies too, and each has to leave the same picture as it
  does with every woman's mats, errands and waits written out.
- Routes are fanned out and paired as their words say. The generated routes are followed by one, two,
  four or eight women.

### Mistakes

These are proved:
- A walk, a lift, a wait or any other simple errand is refused just when it's impossible, or takes the
  evening past its million steps and errands. Fanning out is impossible just in a company that isn't of
  two, four or eight. For a `fetch`, this is proved of each part, such as its walk or its lift.
- Such a refusal names the errand's line. For one lift too many, it names the latest in time of that
  mat's lifts that have been checked so far.
- If a mistake is found in the program's words or its errands, no picture is printed or saved, and the
  exit code is 1.

These are only tested:
- A program with no mistake in it gets its picture. A whole fetch or route is carried out whenever each
  of its parts can be, unless routes nest 200 deep.
- An explanation has the right words and numbers, such as the soonest beat at which she could reach a
  mat, and names the right woman.
- The right line is blamed for a mistake in reading or a mat that nobody fetches, and each errand is
  given the line that it's written on. A sample program with every kind of line and errand is damaged a
  word at a time, and has to be drawn or to blame exactly the line that's expected.

### Rain and shades

These are proved:
- From when the storm reaches a tile until the evening ends, the tile gets rain in exactly the beats in
  which no mat shelters it. A mat shelters the tiles under its strands until it's lifted, and a stack
  until its last mat is. A mat that's held overhead shelters the tiles one step downwind of its strands.
- The storm's front moves evenly from the side that it comes from, and has reached every tile when its
  crossing is over. Each beat of rain brings a tile from 991 to 1,000 drops.
- Shades run from 0, the darkest, to 255, which is bone white. A tile that got more rain never has a
  paler shade, and if any rain fell, the wettest has shade 0.
- A tile is bone white just if none is drier and it missed at least half of the rain that the wettest
  got. In between, paleness goes by the square root of the rain missed. A tile that missed 1% of the
  wettest's rain has a shade of at least 25, and one that missed less has at most 36.

These are only tested:
- The streaks in the rain run with the wind.
- The rainfall is handed on to be shaded, and the shades are turned into colors and SVG. All 256 colors
  are in order.

### What's printed and saved

These are proved:
- A file is only saved after it has passed the check for holding a program.
- The same program always makes the same picture, since the compiler checks that drawing uses no clock,
  file or source of chance.

These are only tested:
- The check before saving finds just the files that begin as a program does.
- The timetable lists the evening's lifts and homecomings.
- The five examples keep their pictures and timetables as the language grows, and the first picture on
  this page runs as shown.
