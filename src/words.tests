fn first_line(text: Str) -> Line { lines(text)[0] }

fn read_all(take line: Line) -> Text {
  var rest = line, said = List<Text>()
  while not rest.is_done() { said.push(rest.read_word("a word")) }
  said.join(" ")
}

test "punctuation, courtesies and comments are left out" {
  found = lines("\u{feff}# Dusk\r\n\r\nIna, please walk to 3,4 and then wait!  # softly\r\n")
  expect found.map(line => (line.number, read_all(line))) == [(3, "Ina walk to 3 4 wait")]
}

test "the courtesies just before the next word can still be seen" {
  var line = first_line("Please, Ina, walk and then, a, wait the")
  expect line.left_out().map(it => it.text) == ["Please"]
    and line.has_more_than(2)
    and not line.has_more_than(3)
  expect line.eat("ina") and line.left_out().is_empty() and line.is_at("walk wait")
  expect line.eat("walk") and line.left_out().map(it => it.text) == ["and", "then", "a"]
  expect line.eat("wait") and line.left_out().map(it => it.text) == ["the"] and line.is_done()
}

test "a phrase is only eaten whole" {
  var line = first_line("Walk To the moon")
  expect not line.eat("walk home")
  expect line.eat("walk to")
  expect line.finish() fails Mistake {
    line: 1,
    explanation: `I expected the end of the line, but found "moon".`,
  }

  expect line.read_word("a mat") == "moon"
  expect line.demand("now") fails Mistake {
    line: 1,
    explanation: `I expected "now", but the line ended.`,
  }
}

test "a number is whole and in range" {
  var fine = first_line("1 9.")
  expect fine.read_number("a size", 9) == 1 and fine.read_number("a size", 9) == 9

  word = each("0", "10", "-1", "2.5", ".5", "two", "99999999999999999999")
  var line = first_line(word)
  expect line.read_number("a size", 9) fails Mistake {
    line: 1,
    explanation: "I expected a size from 1 to 9, but found \"{word}\".",
  }
}

test "a line that isn't text is named" {
  expect lines(concat(["ok\n", [u8(255)]])) fails Mistake { line: 2, .. }
}

test "wherever a file is cut, its start gives the whole file's answer or none" {
  first = each("yard", "YARD…", "yards", "yak", "please yard", "pleased yard", "then, the\nyard")
  file = concat([first, each(" is", " is.land", " a is!", " an is", " # is"), each("", " 9")])
  answer = begins_with(file, "yard is", is_whole_file: true)
  expect answer is not none
  for size in 0..=file.size {
    early = begins_with(file[..size], "yard is", is_whole_file: false)
    expect early is none or early == answer
  }
}

test "a word that's already wrong needn't be read to its end" {
  expect begins_with(each("<svg", "yak", "yard isl", "pleased"), "yard is", is_whole_file: false)
    == false
}
