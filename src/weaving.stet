// Reads the weaves, which mats can be woven or shaped like.
part of script

// Weave the lozenge:
//   .x.
//   x.x
//   .x.
fn Script.read_weave(edit self, edit paragraph: Paragraph) {
  name = @weave_names.introduce(edit paragraph.head)
  paragraph.head.finish()
  first = paragraph.body.first()
    else fail paragraph.head.mistake("The {name} needs rows, on indented lines under this one.")

  for index, line in paragraph.body {
    if not line.text.bytes.all(mark => mark is 'x' | 'X' | '.') {
      fail line.mistake(`A weave's row has only "x" for a strand and "." for a gap.`)
    }

    if line.text.size != first.text.size {
      fail line.mistake("This row is {line.text.size} wide, but the first is {first.text.size}.")
    }

    if max(index + 1, line.text.size) > ground.max_side {
      fail line.mistake("The {name} is larger than any yard.")
    }
  }

  @weaves.push(Weave { rows: paragraph.body.map(line => line.text.bytes.map(mark => mark != '.')) })
}
