// The words that an errand can begin with.
import ./words { Line }

pub table Verb | phrase: Str {
  fetch        | "fetch"
  walk         | "walk"
  follow       | "follow"
  lift         | "lift"
  roll_up      | "roll it up"
  unroll       | "unroll it"
  wait         | "wait"
  set_off      | "set off"
  come_home    | "come home"
}

pub fn read(edit line: Line) -> Verb {
  for verb in Verb.all {
    if line.eat(verb.phrase) { return verb }
  }

  phrases = Verb.all.map(verb => verb.phrase)
  last = phrases.size - 1
  fail line.lacks("an errand ({phrases[..last].join(", ")} or {phrases[last]})")
}

// Says whether an errand's first word comes next, after `skipped` words.
pub fn is_next(line: Line, skipped: Size) -> Bool {
  Verb.all.any(verb => line.is_at(verb.phrase.cut(' ').0, skipped))
}
