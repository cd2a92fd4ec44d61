// The examples show what they're meant to. test/old_programs.sh checks that they never change.
import ./helpers { fills, wet_beats }
import ./main { draw }

const first: Str = embed "../examples/first.yard"
const moth: Str = embed "../examples/moth.yard"
const sleeper: Str = embed "../examples/sleeper.yard"
const flower: Str = embed "../examples/flower.yard"

test "an early mat is faint, a carried one leaves a path, and the last is bone white" {
  colors = fills(draw(first))
  [open, path, early, last] = [(3, 3), (25, 22), (10, 12), (38, 12)].map(((column, row)) => {
    colors[(row - 1) * 48 + column - 1]
  }) else panic("there are four")

  // The red channel comes first, and rises with the shade.
  expect open < "2c" and "2c" < early < "8e" and "2c" < path < "c3" and last > "f5"
}

test "the flower's petals and leaves show, though no mat was spread for them" {
  colors = fills(draw(flower))
  [open, petal, leaf, heart] = [(3, 70), (31, 17), (16, 79), (36, 35)].map(((column, row)) => {
    colors[(row - 1) * 71 + column - 1]
  }) else panic("there are four")

  expect open < "2c" and petal > "48" and leaf > "2c" and heart > "f5"
}

test "mirrored mats and mirrored routes make a symmetrical picture" {
  for row in wet_beats(each(moth, sleeper)) { expect row == row.reversed() }
}

test "the flower is symmetrical, but for the fork that its pairs pass one after the other" {
  for y, row in wet_beats(flower) { expect (row == row.reversed()) != (85 <= y + 1 <= 95) }
  for row in wet_beats(flower.replace("set off 3 beats apart", "wait for each other")) {
    expect row == row.reversed()
  }
}
