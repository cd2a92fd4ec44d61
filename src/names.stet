// What may be a name, and the names that a program has given.
//
// Any name is one word that matters, doesn't begin with a digit, isn't reserved, and is new among
// the things of its kind. `Names` sees to that, and `Roster` adds the rules for women and
// companies.
import unicode
import ./verbs
import ./words { Line, Mistake }

// A line that begins with one of these isn't a call, and "it" stands for a mat. "Grandmothers",
// "gather" and "as" came into the language later, so they can still be names.
const reserved = ["yard", "storm", "spread", "grandmother", "teach", "weave", "it"]

// Two names are the same if their keys are.
fn key(name: Str) -> Text { unicode.name_key(name) }

fn read_name(edit line: Line, what: Str) -> Text {
  if line.is_at_number() { fail line.lacks(what) }
  line.read_word(what)
}

fn not_a_name(line: Line, word: Str, reason: Str) -> Mistake {
  line.mistake("\"{word}\" {reason}, so it can't be a name.")
}

pub data Entry { name: Text, line: Int }

// Numbers the things of one kind, such as "mat", in the order that they're introduced.
pub type Names { kind: Text, pub readonly entries: List<Entry>, indexes: Map<Text, Int> }

pub fn Names.new(kind: Str) -> Names { Names { kind, entries: [], indexes: Map() } }

// Reads a new name.
pub fn Names.introduce(edit self, edit line: Line) -> Text {
  name = read_name(edit line, "a name for the {@kind}")
  name_key = key(name)
  if reserved.has(name_key) { fail not_a_name(line, name, "has a meaning already") }

  @check_unused(name, line)
  @indexes[name_key] = @entries.size
  @entries.push(Entry { name, line: line.number })
  name
}

fn Names.check_unused(self, name: Str, line: Line) {
  if @find(name) is some(index) {
    fail line.mistake("There's already a {@kind} called {name}, on line {@entries[index].line}.")
  }
}

// Reads a name that's been introduced, and returns its number.
pub fn Names.look_up(self, edit line: Line) -> Int {
  @number(read_name(edit line, "the name of a {@kind}"), line)
}

fn Names.number(self, name: Str, line: Line) -> Int {
  @find(name) else fail line.mistake("No {@kind} called {name} comes before this line.")
}

// Returns the number of the thing that has this name, if there is one.
fn Names.find(self, name: Str) -> Int? { @indexes.get(key(name)) }

pub fn Names.name(self, index: Int) -> Str { @entries[index].name }

// Everyone who can be called. A call begins with a bare name, so a woman and a company never share
// one.
pub type Roster { pub readonly grandmothers: Names, companies: Names }

pub type Called = grandmother(Int) | company(Int)

pub fn Roster.new() -> Roster {
  Roster { grandmothers: Names("grandmother"), companies: Names("company") }
}

// Reads the name in a "Grandmother" line.
pub fn Roster.introduce_grandmother(edit self, edit line: Line) -> Text {
  @introduce_women(edit line, (_, count) => count == 1)[0]
}

// Reads the names in a "Grandmothers" line. A woman may be called Come, so it takes the whole of
// "come out at" to end the list. The other endings are mistakes, which the caller explains.
pub fn Roster.introduce_grandmothers(edit self, edit line: Line) -> List<Text> {
  @introduce_women(edit line, (rest, _) => {
    rest.is_at("come out at") or rest.is_at("comes out at") or rest.is_at_number() or rest.is_done()
  })
}

fn Roster.introduce_women(
  edit self,
  edit line: Line,
  is_over: fn(Line, Int) -> Bool,
) -> List<Text> {
  var women = List<Text>()
  loop {
    refuse_article(line)
    if is_over(line, women.size) { return women }

    name = @grandmothers.introduce(edit line)
    if not name.chars.any(unicode.is_letter) { fail not_a_name(line, name, "has no letter in it") }
    @companies.check_unused(name, line)
    women.push(name)
  }
}

// Reads the women in a "Gather" line, and returns their numbers. If a woman is called As, the "as"
// that ends the list is the one before the line's last word.
pub fn Roster.look_up_members(self, edit line: Line) -> Set<Int> {
  is_as_a_name = @grandmothers.find("as") is not none
  var members = Set<Int>()
  loop {
    refuse_article(line)
    is_at_as = line.is_at("as") and not (is_as_a_name and line.has_more_than(2))
    if is_at_as or line.is_done() { return members }

    her = @grandmothers.look_up(edit line)
    if not members.add(her) {
      fail line.mistake("{@grandmothers.name(her)} can't be in one company twice.")
    }
  }
}

// An "a" doesn't matter anywhere else, but before or after a woman's name in a list it was probably
// meant as one, and leaving it out would miscount them.
fn refuse_article(line: Line) {
  if line.left_out().first_where(word => word.text is "A" | "a") is some(article) {
    fail not_a_name(line, article.text, "is a word that doesn't matter")
  }
}

pub fn Roster.introduce_company(edit self, edit line: Line) {
  name = @companies.introduce(edit line)
  @grandmothers.check_unused(name, line)
}

// Reads the name that a call begins with.
pub fn Roster.look_up(self, edit line: Line) -> Called {
  name = read_name(edit line, "the name of a grandmother")
  match @companies.find(name) {
    some(company) => :company(company)
    none => :grandmother(@grandmothers.number(name, line))
  }
}

// Moves past a word that opens a sentence, but isn't reserved. If someone has it for a name, an
// errand after it makes the line a call instead.
pub fn Roster.eat_opening(self, edit line: Line, word: Str) -> Bool {
  if not line.is_at(word) { return false }
  is_a_name = (@grandmothers.find(word) else @companies.find(word)) is not none
  is_a_call = is_a_name and verbs.is_next(line, skipped: 1)
  not is_a_call and line.eat(word)
}
