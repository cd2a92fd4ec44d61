import ./helpers { wet_beats }

const lane = """
  The yard is 5 by 2.
  The storm comes from the north.
  Spread the dot, square, 1 by 1, at 4,1.
  Grandmother Ina comes out at 1,1, and takes 2 beats a step.

  """

test "a rolled mat shelters nothing" {
  expect wet_beats(lane + "Ina, fetch the dot!") == [[12, 12, 12, 6, 12], [12, 12, 12, 12, 12]]
}

test "a mat that's carried overhead trails a path, one tile downwind" {
  expect wet_beats(lane + "Ina, fetch the dot overhead!")
    == [[12, 12, 12, 6, 12], [12, 10, 10, 10, 12]]
}

test "the ground under a stack stays dry until the last is lifted, whichever call is written last" {
  expect wet_beats(
    lane.replace("at 4,1", "at 4,1, stacked 2 high") + """
      Grandmother Oda comes out at 5,1, and takes 1 beat a step.
      Ina, fetch the dot!
      Oda, fetch the dot overhead!
      """
  ) == [[12, 12, 12, 6, 12], [12, 12, 12, 11, 12]]
}

test "a mat that's overhead goes on sheltering while she waits for the others" {
  // Oda holds hers over 4,2 from beat 1 until Ina comes at beat 6, and for one step more.
  expect wet_beats(
    lane.replace("at 4,1", "at 4,1, stacked 2 high") + """
      Grandmother Oda comes out at 5,1, and takes 1 beat a step.
      Gather Ina and Oda as the sisters.
      Sisters, walk to the dot, lift it, and wait for each other!
      Ina, roll it up!
      """
  ) == [[12, 12, 12, 6, 12], [12, 12, 12, 6, 12]]
}

// The model below lives through an evening a beat at a time. It has a yard of 5 by 4, with a storm
// from the west that takes one beat to cross each column. Each of its two grandmothers has a mat.
data Walker { door: (Int, Int), pace: Int, mat: List<(Int, Int)> }

const walkers = [
  Walker { door: (1, 2), pace: 1, mat: [(2, 2), (3, 2)] },
  Walker { door: (3, 4), pace: 3, mat: [(3, 2), (3, 3)] },
]

type Move = north | east | south | west | wait | roll_up | unroll

// Returns her call, and the tiles that her mat covers in each beat until she's home.
fn live(her: Walker, delay: Int, moves: [Move]) -> (Text, List<List<(Int, Int)>>) {
  // She steps onto the tile of her mat that's next to her door, and lifts it.
  grip = if her.pace == 1 { (2, 2) } else { (3, 3) }
  var call = "wait {delay} beats, walk to {grip.0},{grip.1}, lift mat{her.pace}"
  var covered = List.filled(delay + her.pace, her.mat), at = grip, is_overhead = true

  // After the moves, she takes a way home that has no diagonal steps.
  var done = 0
  while done < moves.size or at != her.door {
    move = moves.get(done) else homeward(at, her.door)
    done += 1
    shadow = her.mat.map(((x, y)) => (x + at.0 - grip.0 + 1, y + at.1 - grip.1))
    (words, beats, next) = match move {
      :north => ("walk 1 north", her.pace, (at.0, at.1 - 1))
      :east => ("walk 1 east", her.pace, (at.0 + 1, at.1))
      :south => ("walk 1 south", her.pace, (at.0, at.1 + 1))
      :west => ("walk 1 west", her.pace, (at.0 - 1, at.1))
      :wait => ("wait 2 beats", 2, at)
      :roll_up => ("roll it up", 0, at)
      :unroll => ("unroll it", 0, at)
    }

    if not (1 <= next.0 <= 5 and 1 <= next.1 <= 4) { continue }

    call += ", {words}"
    for _ in 0..beats {
      covered.push(if is_overhead { shadow } else { [] })
    }

    if move is :roll_up | :unroll { is_overhead = move == :unroll }
    at = next
  }

  (call, covered)
}

fn homeward(at: (Int, Int), door: (Int, Int)) -> Move {
  if at.0 != door.0 {
    return if at.0 < door.0 { :east } else { :west }
  }

  if at.1 < door.1 { :south } else { :north }
}

type Delay = Int where 1 <= it <= 9

test "a whole program gets the rain that a beat-by-beat model does" (
  first: (Delay, List<Move>),
  second: (Delay, List<Move>),
) {
  (first_call, first_covers) = live(walkers[0], first.0, first.1)
  (second_call, second_covers) = live(walkers[1], second.0, second.1)
  var expected = List.filled(4, List.filled(5, 0))
  for beat in 0..max(first_covers.size, second_covers.size) {
    for y in 1..=4 {
      for x in 1..=min(beat + 1, 5) {
        is_covered = first_covers.get(beat)?.has((x, y)) == true
          or second_covers.get(beat)?.has((x, y)) == true
        if not is_covered { expected[y - 1][x - 1] += 1 }
      }
    }
  }

  expect expected == wet_beats("""
    The yard is 5 by 4.
    The storm comes from the west, crossing in 4 beats.
    Spread mat1, square, 2 by 1, at 2,2.
    Spread mat3, square, 1 by 2, at 3,2.
    Grandmother Ina comes out at 1,2, and takes 1 beat a step.
    Grandmother Oma comes out at 3,4, and takes 3 beats a step.
    Ina, {first_call}.
    Oma, {second_call}.
    """)
}
