import ./helpers { tile }

const yard = Yard { columns: 9, rows: 9 }
const one_mat: List<Mat> = [Mat { tiles: [tile(3, 3), tile(4, 3)], middle: tile(3, 3) }]

test "she takes every step of a slanting line, at her own pace" {
  var her = Journey(yard, one_mat, tile(1, 1), 3)
  her.walk_to(tile(6, 3))
  expect her.stances.map(stance => "{stance.tile} at {stance.beat}")
    == ["1,1 at 0", "2,1 at 3", "3,2 at 6", "4,2 at 9", "5,3 at 12", "6,3 at 15"]
}

type Place = Int where 1 <= it <= 9

test "a walk takes the fewest steps, and its mirror image is the mirrored walk" (
  column: Place,
  row: Place,
) {
  var her = Journey(yard, one_mat, tile(4, 9), 2), twin = Journey(yard, one_mat, tile(6, 9), 2)
  her.walk_to(tile(column, row))
  twin.walk_to(tile(10 - column, row))
  expect her.now().beat == 2 * max((column - 4).abs(), 9 - row)
  expect her.stances.map(it => yard.mirror(it.tile)) == twin.stances.map(it => it.tile)
}

test "she carries a mat home" {
  var her = Journey(yard, one_mat, tile(4, 1), 1)
  her.walk_to(tile(4, 3))
  her.lift(0)
  expect her.now().load == Load { mat: 0, lifted_at: tile(4, 3), is_overhead: true }
  her.hold(false)
  her.wait_until(10)
  expect her.now().load?.is_overhead == false
  her.come_home()
  expect her.now() == Stance { beat: 12, tile: tile(4, 1), load: none }
}

test "each obstacle stops her" {
  var her = Journey(yard, one_mat, tile(3, 1), 1)
  expect her.walk(Offset { east: 0, south: -1 }) fails :fence(Tile { column: 3, row: 0 })
  expect her.hold(true) fails :empty_handed
  her.walk_to(tile(3, 2))
  expect her.lift(0) fails :out_of_reach(0)
  expect her.wait_until(0) fails :too_late(0)
  her.walk_to(tile(3, 3))
  her.lift(0)
  expect her.lift(0) fails :arms_full(0)
}
