import ./helpers { fills }

test "the driest tile is bone white, and the wettest is darkest" {
  expect shades([[100, 400], [500, 496]]) == [[255, 127], [0, 25]]
}

test "a yard that was soaked all over stays dark" { expect shades([[1000, 995]]) == [[0, 25]] }

test "bone white takes half of the rain missed, to the drop" {
  expect shades([[500, 1000]]) == [[255, 0]] and shades([[501, 1000]]) == [[254, 0]]
  expect shades([[500, 1001]]) == [[255, 0]] and shades([[501, 1001]]) == [[254, 0]]
}

test "a yard that the rain never reached is bone white" { expect shades([[0, 0]]) == [[255, 255]] }

test "more rain is never paler" (first: Size, second: Size, others: List<Size>) {
  var row: List<Int> = [min(first, second), max(first, second)]
  for drops in others { row.push(drops) }
  shaded = shades([row])[0]
  expect shaded[0] >= shaded[1]
}

test "each shade is paler than the one before, in every channel" {
  for shade in 1..=255 {
    (darker, paler) = (color(shade - 1), color(shade))
    expect darker.red <= paler.red and darker.green <= paler.green and darker.blue <= paler.blue
    expect darker != paler
  }
}

test "the picture has one path for each tile, in reading order" {
  picture = svg([[0, 8, 8], [8, 8, 0]])
  expect picture.starts_with(`<svg xmlns="http://www.w3.org/2000/svg" width="60" height="48"`)
  expect picture.ends_with("</svg>\n")
  expect fills(picture) == ["f6f0de", "121825", "121825", "121825", "121825", "f6f0de"]
}

test "a tile is drawn inside its own square" (x: u8, y: u8) {
  numbers = outline(x, y).trim_chars(ascii_set("Mz")).words().filter_map(word => word.to_int())
  expect numbers.size == 8
  for corner in numbers.chunks(2) {
    expect 0 <= corner[0] - 24 * (Int(x) + 1) <= 24 and 0 <= corner[1] - 24 * (Int(y) + 1) <= 24
  }
}

type Drops = Int where 0 <= it <= 1000

test "each tile's shade is drawn at that tile's own place" (rows: [[Drops; 3]; 2]) {
  rainfall = rows.map(row => row.map(drops => Int(drops)))
  var expected = List<Text>()
  for y, row in shades(rainfall) {
    for x, shade in row { expected.push("{color(shade).hex()} at {x + 1},{y + 1}") }
  }

  drawn = svg(rainfall).lines().filter(line => line.starts_with("<path")).map(line => {
    [_, fill, _, path, _] = line.split('"').list() else panic("it has a fill and a path")
    corners =
      path.trim_chars(ascii_set("Mz")).words().filter_map(word => word.to_int()).chunks(2).list()

    // The margin is one tile wide, so the tile's center gives its column and its row.
    "{fill} at {corners.sum(it => it[0]) / 4 / 24},{corners.sum(it => it[1]) / 4 / 24}"
  })

  expect drawn == expected
}
