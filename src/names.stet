// The names that a program gives to its mats, its grandmothers and the rest.
import ./words { Line }

pub data Entry { name: Text, line: Int }

// Numbers the things of one kind, such as "mat", in the order that they're introduced.
pub type Names { kind: Text, pub readonly entries: List<Entry>, indexes: Map<Text, Int> }

pub fn Names.new(kind: Str) -> Names { Names { kind, entries: [], indexes: Map() } }

// A line that begins with one of these isn't a call, and "it" stands for a mat.
const reserved = ["yard", "storm", "spread", "grandmother", "teach", "weave", "it"]

// Reads a new name.
pub fn Names.introduce(edit self, edit line: Line) -> Text {
  name = line.read_name("a name for the {@kind}")
  key = words.key(name)
  if reserved.has(key) {
    fail line.mistake("\"{name}\" has a meaning already, so it can't be a name.")
  }

  @check_unused(name, line)
  @indexes[key] = @entries.size
  @entries.push(Entry { name, line: line.number })
  name
}

pub fn Names.check_unused(self, name: Str, line: Line) {
  if @find(name) is some(index) {
    fail line.mistake("There's already a {@kind} called {name}, on line {@entries[index].line}.")
  }
}

// Reads a name that's been introduced, and returns its number.
pub fn Names.look_up(self, edit line: Line) -> Int {
  @number(line.read_name("the name of a {@kind}"), line)
}

pub fn Names.number(self, name: Str, line: Line) -> Int {
  @find(name) else fail line.mistake("No {@kind} called {name} comes before this line.")
}

// Returns the number of the thing that has this name, if there is one.
pub fn Names.find(self, name: Str) -> Int? { @indexes.get(words.key(name)) }

pub fn Names.name(self, index: Int) -> Str { @entries[index].name }
