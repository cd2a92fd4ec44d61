// Splits a program into lines of words, and reads a line a word at a time.

// What's wrong with a program, in a plain sentence.
pub data Mistake { line: Int, explanation: Text }

pub const max_number = 1_000_000

// These only make a line read well, so a line is read as if they weren't there.
const courtesies = ["the", "a", "and", "then", "please"]

const stops = [".", "!", "?", ":", ";", "…"]

pub type Line {
  pub readonly number: Int,
  pub readonly text: Text,
  is_indented: Bool,
  words: List<Word>,
  next: Size = 0,  // the position of the next word that matters
}

pub data Word { text: Text, is_courtesy: Bool }

// A line, and the indented lines under it.
pub data Paragraph { head: Line, body: List<Line> = [] }

pub fn paragraphs(source: [u8]) -> List<Paragraph> {
  var found = List<Paragraph>()
  for line in lines(source) {
    if line.is_indented and not found.is_empty() {
      found[found.size - 1].body.push(line)
    } else {
      found.push(Paragraph { head: line })
    }
  }

  found
}

// Leaves out comments, and blank lines.
fn lines(source: [u8]) -> List<Line> {
  var found = List<Line>(), number = 0
  for bytes in without_mark(source).split('\n') {
    number += 1
    text = bytes.utf8() else fail Mistake { line: number, explanation: "This isn't UTF-8 text." }
    said = without_comment(text)
    if said.is_blank() { continue }
    words = split_words(said)
    next = skip_courtesies(words, 0)
    found.push(Line { number, text: said.trim(), is_indented: said[0].is_space(), words, next })
  }

  found
}

// Says whether a file's first words are the phrase, in any case, on one line or several. `start` is
// what has been read of the file, and needn't be UTF-8. Returns none if it takes more to tell.
pub fn begins_with(start: [u8], phrase: Str, is_whole_file: Bool) -> Bool? {
  text = without_mark(if is_whole_file { start } else { start.trim_partial_char() }).utf8_lossy()
  var found = List<Text>()
  for line in text.split('\n') {
    for word in take split_words(without_comment(line)) {
      if not word.is_courtesy { found.push(word.text) }
    }
  }

  for at, wanted in phrase.words().list() {
    word = found.get(at) else return if is_whole_file { false } else { none }
    may_be_cut_short = not is_whole_file and at == found.size - 1
    if may_be_cut_short and may_yet_match(word, wanted) { return none }
    if not word.equals_no_case_ascii(wanted) { return false }
  }

  true
}

// Says whether the rest of a word could still decide it. "Ya" may go on to be "yard", "is" to be
// "island", and "ple" to be "please", which is left out. But "yak" is wrong however it goes on.
fn may_yet_match(start: Str, wanted: Str) -> Bool {
  is_start_of(start, wanted) or courtesies.any(courtesy => is_start_of(start, courtesy))
}

fn is_start_of(start: Str, word: Str) -> Bool {
  word.first_bytes(start.size).equals_no_case_ascii(start)
}

fn without_mark(source: [u8]) -> [u8] { source.strip_prefix("\u{feff}") else source }

fn without_comment(line: Str) -> Str { line.cut('#').0 }

fn split_words(text: Str) -> List<Word> {
  var words = List<Word>()
  for piece in text.replace(",", " ").words() {
    word = without_stops(piece)
    if word.is_empty() { continue }
    words.push(Word {
      text: word,
      is_courtesy: courtesies.any(it => word.equals_no_case_ascii(it)),
    })
  }

  words
}

// Returns the position of the first word that matters from `from` on, or else the end.
fn skip_courtesies(words: [Word], from: Size) -> Size {
  var at = from
  while at < words.size and words[at].is_courtesy { at += 1 }
  at
}

// A stop anywhere but at the end is kept, so that "2.5" and ".5" aren't read as whole numbers.
fn without_stops(word: Str) -> Str {
  var end = word.size
  while stops.first_where(stop => word[..end].ends_with(stop)) is some(stop) { end -= stop.size }
  word[..end]
}

pub fn Line.mistake(self, explanation: Str) -> Mistake { Mistake { line: @number, explanation } }

pub fn Line.is_done(self) -> Bool { @next == @words.size }

// Says whether more than this many words that matter are left.
pub fn Line.has_more_than(self, count: Size) -> Bool { @skip(@next, count) < @words.size }

// Returns the position that's `count` words that matter past `from`, or else the end.
fn Line.skip(self, from: Size, count: Size) -> Size {
  var at = from
  for _ in 0..count {
    if at == @words.size { break }
    at = skip_courtesies(@words, at + 1)
  }

  at
}

// Returns the courtesies that come between the last word that was read and the next.
pub fn Line.left_out(self) -> [Word] {
  var start = @next
  while start > 0 and @words[start - 1].is_courtesy { start -= 1 }
  @words[start..@next]
}

// Says that `wanted` should have come next.
pub fn Line.lacks(self, wanted: Str) -> Mistake {
  @mistake(match @words.get(@next) {
    some(word) => "I expected {wanted}, but found \"{word.text}\"."
    none => "I expected {wanted}, but the line ended."
  })
}

// Moves past the phrase if all of it comes next, in any case.
pub fn Line.eat(edit self, phrase: Str) -> Bool {
  if not @is_at(phrase) { return false }
  @next = @skip(@next, phrase.words().count())
  true
}

// Says whether the phrase comes next, after `skipped` words, without moving past anything.
pub fn Line.is_at(self, phrase: Str, skipped: Size = 0) -> Bool {
  var at = @skip(@next, skipped)
  for wanted in phrase.words() {
    word = @words.get(at) else return false
    if not word.text.equals_no_case_ascii(wanted) { return false }
    at = @skip(at, 1)
  }

  true
}

pub fn Line.demand(edit self, phrase: Str) {
  for wanted in phrase.words() {
    if not @eat(wanted) { fail @lacks("\"{wanted}\"") }
  }
}

// Reads a unit such as "beat" or "beats", whichever number came before it.
pub fn Line.demand_unit(edit self, unit: Str) {
  if not @eat(unit) { @demand("{unit}s") }
}

pub fn Line.finish(self) {
  if not @is_done() { fail @lacks("the end of the line") }
}

pub fn Line.is_at_number(self) -> Bool {
  @words.get(@next) is some(word) and word.text[0].is_digit()
}

// `what` describes the number, as in "a number of steps".
pub fn Line.read_number(edit self, what: Str, most: Int = max_number) -> Int {
  claim if succeeds { 1 <= result <= most }

  if @words.get(@next)?.text.to_int() is some(number) and 1 <= number <= most {
    @next = @skip(@next, 1)
    return number
  }

  fail @lacks("{what} from 1 to {most}")
}

// `what` describes the word, as in "a name for the mat".
pub fn Line.read_word(edit self, what: Str) -> Text {
  if @is_done() { fail @lacks(what) }
  word = @words[@next].text
  @next = @skip(@next, 1)
  word
}
