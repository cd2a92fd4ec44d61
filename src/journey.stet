// One grandmother's way through the yard. Only this module can add to a journey, so its claims hold
// whatever errands she's given.
import ./ground { Offset, Tile, Yard }
import ./mats { Mat }

// The beats that one step takes.
pub type Pace = Int where it >= 1

// She holds a mat by the tile where she lifted it. It's either overhead or rolled under her arm.
pub data Load { mat: Int, lifted_at: Tile, is_overhead: Bool }

// Where she is and what she holds, from this beat until her next stance.
pub data Stance { beat: Int, tile: Tile, load: Load? }

pub type Obstacle =
  | fence(beyond: Tile)
  | out_of_reach(mat: Int)
  | arms_full(held: Int)
  | empty_handed
  | too_late(beat: Int)
  | too_far(mat: Int, beat: Int, soonest: Int)

pub type Journey {
  pub readonly yard: Yard,
  pub readonly mats: [Mat],
  pub readonly door: Tile,
  pub readonly pace: Pace,
  pub readonly stances: List<Stance>,
}
  claim @stances.size > 0 and @stances[0] == Stance { beat: 0, tile: @door, load: none }
  claim every stance in @stances { @yard.has(stance.tile) }
  claim every stance in @stances { 0 <= stance.beat <= @stances[@stances.size - 1].beat }
  claim every i in 1..@stances.size { walks_or_stands(@stances[i - 1], @stances[i], @pace) }
  claim every i in 1..@stances.size { handles_fairly(@stances[i - 1], @stances[i], @mats, @door) }
  claim every stance in @stances {
    if stance.load is some(load) { 0 <= load.mat < @mats.size }
  }

// Returns the mat that she lifts as she takes stance `i`, if there is one.
pub spec fn Journey.lifted(self, i: Int) -> Int? {
  if 1 <= i < @stances.size and @stances[i - 1].load is none { @stances[i].load?.mat } else { none }
}

// This is the earlier journey, and then some more in which she lifts nothing.
pub spec fn Journey.continues(self, earlier: Journey) -> Bool {
  earlier.stances.is_prefix_of(@stances)
    and every i in earlier.stances.size..@stances.size { @lifted(i) is none }
}

// She stays where she is, or goes one tile in exactly the time that her step takes.
spec fn walks_or_stands(before: Stance, after: Stance, pace: Int) -> Bool {
  if before.tile == after.tile { return after.beat >= before.beat }
  -1 <= after.tile.column - before.tile.column <= 1
    and -1 <= after.tile.row - before.tile.row <= 1
    and after.beat == before.beat + pace
}

// A mat only comes into her hands while she stands on it, and only leaves them at her door.
spec fn handles_fairly(before: Stance, after: Stance, all_mats: [Mat], door: Tile) -> Bool {
  match (before.load, after.load) {
    (none, none) => true
    (none, some(lifted)) => before.tile == after.tile
      and lifted.lifted_at == after.tile
      and 0 <= lifted.mat < all_mats.size
      and all_mats[lifted.mat].tiles.has(after.tile)
    (some(held), some(still)) => held.mat == still.mat and held.lifted_at == still.lifted_at
    (some(_), none) => before.tile == door and after.tile == door
  }
}

pub fn Journey.new(yard: Yard, all_mats: [Mat], door: Tile, pace: Pace) -> Journey {
  require yard.has(door)

  Journey {
    yard,
    mats: all_mats,
    door,
    pace,
    stances: [Stance { beat: 0, tile: door, load: none }],
  }
}

pub fn Journey.now(self) -> Stance { @stances[@stances.size - 1] }

// Walks in as straight a line as the tiles allow. The line is the same when it's mirrored.
pub fn Journey.walk(edit self, offset: Offset) {
  claim fails == not @yard.has((old self).now().tile.plus(offset))
  claim if succeeds { @now().tile == (old self).now().tile.plus(offset) }
  claim if succeeds {
    @now().beat == (old self).now().beat + offset.steps() * @pace
  }

  claim if succeeds { @stances.size == (old @stances).size + offset.steps() }
  claim @continues(old self)
  claim every i in (old @stances).size..@stances.size { @stances[i].load == (old self).now().load }

  goal = @now().tile.plus(offset)
  if not @yard.has(goal) { fail Obstacle.fence(goal) }

  steps = offset.steps()
  var east_due = steps / 2, south_due = steps / 2
  spec start = @now().tile
  for taken in 0..steps {
    invariant is_on_course(offset.east, @now().tile.column - start.column, east_due, taken, steps)
    invariant is_on_course(offset.south, @now().tile.row - start.row, south_due, taken, steps)
    invariant @now().beat == (old self).now().beat + taken * @pace

    east = advance(edit east_due, offset.east, steps)
    south = advance(edit south_due, offset.south, steps)
    now = @now()
    @stances.push(Stance {
      ..now,
      beat: now.beat + @pace,
      tile: now.tile.plus(Offset { east, south }),
    })
  }
}

// Along one axis, she has moved the share of `distance` that goes with the steps she has taken.
spec fn is_on_course(distance: Int, moved: Int, due: Int, taken: Int, steps: Int) -> Bool {
  if steps == 0 { return moved == 0 }
  (whole, part) = if distance < 0 { (-distance, -moved) } else { (distance, moved) }
  0 <= due < steps and 0 <= part <= whole and part * steps + due == taken * whole + steps / 2
}

// Returns the next step's part of `distance`, which is -1, 0 or 1. `due` carries the fraction over.
fn advance(edit due: Int, distance: Int, steps: Int) -> Int {
  due += distance.abs()
  if due < steps { return 0 }
  due -= steps
  distance.sign()
}

pub fn Journey.walk_to(edit self, tile: Tile) {
  claim if @yard.has(tile) { succeeds and @now().tile == tile } else { fails }

  @walk(@now().tile.offset_to(tile))
}

pub fn Journey.wait_until(edit self, beat: Int) {
  claim fails == (beat < (old self).now().beat)
  claim @stances
    == if fails { old @stances } else { old @stances + [Stance { ..(old self).now(), beat }] }

  now = @now()
  if beat < now.beat { fail Obstacle.too_late(beat) }
  @stances.push(Stance { ..now, beat })
}

// Stays where she is until it's time to set out, if she's to come to the mat's middle at `beat`.
pub fn Journey.wait_to_reach(edit self, mat: Int, beat: Int) {
  require 0 <= mat < @mats.size

  now = @now()
  soonest = now.beat + now.tile.offset_to(@mats[mat].middle).steps() * @pace
  if beat < soonest { fail Obstacle.too_far(mat, beat, soonest) }
  @stances.push(Stance { ..now, beat: now.beat + (beat - soonest) })
}

// Lifts the mat overhead. The caller has to know that it's still on the ground.
pub fn Journey.lift(edit self, mat: Int) {
  require 0 <= mat < @mats.size
  claim succeeds == ((old self).now().load is none and @mats[mat].tiles.has((old self).now().tile))

  // It takes no time, and she holds it by the tile that she's on.
  claim if succeeds {
    was = (old self).now()
    @stances
      == old @stances
        + [Stance { ..was, load: Load { mat, lifted_at: was.tile, is_overhead: true } }]
  }

  now = @now()
  if now.load is some(held) { fail Obstacle.arms_full(held.mat) }
  if not @mats[mat].tiles.has(now.tile) { fail Obstacle.out_of_reach(mat) }
  @stances.push(Stance { ..now, load: Load { mat, lifted_at: now.tile, is_overhead: true } })
}

// Unrolls her mat overhead, or rolls it up.
pub fn Journey.hold(edit self, is_overhead: Bool) {
  claim match (old self).now().load {
    some(held) => succeeds
      and @stances
        == old @stances + [Stance { ..(old self).now(), load: Load { ..held, is_overhead } }]
    none => fails and @stances == old @stances
  }

  now = @now()
  held = now.load else fail Obstacle.empty_handed
  @stances.push(Stance { ..now, load: Load { ..held, is_overhead } })
}

// Walks to her door, and puts her mat indoors if she has one.
pub fn Journey.come_home(edit self) {
  claim @now().tile == @door and @now().load is none
  claim @now().beat
    == (old self).now().beat + (old self).now().tile.offset_to(@door).steps() * @pace
  claim @continues(old self)

  @walk_to(@door) catch _ { panic("her door is in the yard") }
  @stances.push(Stance { ..@now(), load: none })
}
