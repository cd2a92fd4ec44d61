// Turns rainfall into shades, and shades into an SVG picture.
import markup
import random

// 0 is the darkest shade.
const bone_white = 255

pub type Shade = Int where 0 <= it <= bone_white

// The drops that make a tile bone white, and the drops that make it darkest.
data Scale { white: Int, darkest: Int } where 0 <= white <= darkest

// The driest tile is bone white, as long as it missed at least half of the rain. Without that
// condition, a yard that was soaked all over would show the rain's faint streaks at full strength.
fn Scale.spanning(driest: Int, wettest: Int) -> Scale {
  Scale { white: min(driest, wettest / 2), darkest: wettest }
}

// The square root sets a little shelter well apart from none, so that a passing mat leaves a path.
fn Scale.shade(self, drops: Int) -> Shade {
  require @white <= drops <= @darkest
  claim is_on_curve(result, @darkest - drops, @darkest - @white)
  claim (result == 255) == (drops == @white)

  if drops == @white { return bone_white }
  Int(i128(@darkest - drops) * bone_white * bone_white / i128(@darkest - @white)).isqrt()
}

proof fn never_paler(scale: Scale) {
  claim every less in scale.white..=scale.darkest {
    every more in less..=scale.darkest { scale.shade(less) >= scale.shade(more) }
  }
}

// Gives each tile of the rainfall its shade.
pub fn shades(rainfall: [List<Int>]) -> List<List<Shade>> {
  claim result.size == rainfall.size and every y, row in rainfall { result[y].size == row.size }

  // More rain is never paler, wherever the two tiles are.
  claim every y, row in rainfall {
    every x, drops in row {
      every other_y, other_row in rainfall {
        every other_x, other_drops in other_row {
          if drops <= other_drops { result[y][x] >= result[other_y][other_x] }
        }
      }
    }
  }

  // A tile that stayed dry is bone white, and the wettest is as dark as a tile can be.
  claim every y, row in rainfall {
    every x, drops in row {
      if drops == 0 {
        result[y][x] == 255
      } else if is_wettest(rainfall, drops) {
        result[y][x] == 0
      }
    }
  }

  // The driest tile is bone white if it missed at least half of the rain that the wettest got, and
  // no other tile ever is.
  spec driest = extremes(rainfall).0
  spec wettest = extremes(rainfall).1
  claim every y, row in rainfall {
    every x, drops in row {
      (result[y][x] == 255) == (drops == driest and 2 * (wettest - drops) >= wettest)
    }
  }

  // Between the two ends, paleness goes by the square root of the rain that was missed.
  claim every y, row in rainfall {
    every x, drops in row {
      is_on_curve(result[y][x], wettest - drops, wettest - min(driest, wettest / 2))
    }
  }

  // Whatever the curve, missing 1% of the rain leaves a mark. The streaks vary it by less than
  // that, and can't pass for a mat.
  claim every y, row in rainfall {
    every x, drops in row {
      if 100 * (wettest - drops) >= wettest { result[y][x] >= 25 } else { result[y][x] <= 36 }
    }
  }

  (fewest, most) = extremes(rainfall)
  scale = Scale.spanning(fewest, most)
  proof never_paler(scale)
  rainfall.map(row => row.map(drops => scale.shade(drops)))
}

// Returns the drops that the driest tile got, and the drops that the wettest did.
fn extremes(rainfall: [List<Int>]) -> (Int, Int) {
  claim rainfall.any(row => row.has(result.0)) and rainfall.any(row => row.has(result.1))
  claim every row in rainfall {
    every drops in row { result.0 <= drops <= result.1 }
  }

  all_drops = rainfall.flat_map(row => copy row)
  (all_drops.min() else panic("a yard has a tile"), all_drops.max() else panic("a yard has a tile"))
}

spec fn is_wettest(rainfall: [List<Int>], drops: Int) -> Bool {
  every row in rainfall {
    every other in row { other <= drops }
  }
}

// The shade is 255 times the square root of `missed / whole`, rounded down.
spec fn is_on_curve(shade: Int, missed: Int, whole: Int) -> Bool {
  if whole == 0 { return shade == 255 }
  shade * shade * whole <= 255 * 255 * missed < (shade + 1) * (shade + 1) * whole
}

data Color { red: Int, green: Int, blue: Int }

// These run from soaked earth to bone, and are evenly spaced among the shades.
const palette = [
  Color { red: 18, green: 24, blue: 37 },
  Color { red: 44, green: 66, blue: 88 },
  Color { red: 88, green: 118, blue: 134 },
  Color { red: 142, green: 162, blue: 164 },
  Color { red: 195, green: 198, blue: 186 },
  Color { red: 246, green: 240, blue: 222 },
]

const shades_per_color = 51

fn color(shade: Shade) -> Color {
  (index, past) = (shade / shades_per_color, shade % shades_per_color)
  if past == 0 { return palette[index] }

  (darker, paler) = (palette[index], palette[index + 1])
  Color {
    red: darker.red + (paler.red - darker.red) * past / shades_per_color,
    green: darker.green + (paler.green - darker.green) * past / shades_per_color,
    blue: darker.blue + (paler.blue - darker.blue) * past / shades_per_color,
  }
}

fn Color.hex(self) -> Text { "#{@red.hex(2)}{@green.hex(2)}{@blue.hex(2)}" }

// These are in the picture's own units, of which two make a pixel.
const tile_size = 24
const margin = 24

// Draws one path for each tile, in reading order.
pub fn svg(rainfall: [List<Int>]) -> Text {
  var tiles = List<Html>()
  for y, row in shades(rainfall) {
    for x, shade in row {
      tiles.push("<path fill=\"{color(shade).hex()}\" d=\"{outline(x, y)}\"/>\n")
    }
  }

  width = rainfall[0].size * tile_size + 2 * margin
  height = rainfall.size * tile_size + 2 * margin
  picture: Html = """
    <svg xmlns="http://www.w3.org/2000/svg" width="{width / 2}" height="{height / 2}" viewBox="0 0 {width} {height}">
    <title>What the Rain Missed</title>
    <rect width="{width}" height="{height}" fill="#0b0f18"/>
    {tiles}</svg>

    """
  picture.xml()
}

// Each corner is chipped a little, as if the tile were cut by hand. That depends only on its place.
fn outline(x: Int, y: Int) -> Text {
  var chisel = random.stream(x, y)
  var corners = List<Text>()
  for (east, south) in [(0, 0), (1, 0), (1, 1), (0, 1)] {
    corner_x = margin + (x + east) * tile_size + (1 - 2 * east) * chisel.between(0, 2)
    corner_y = margin + (y + south) * tile_size + (1 - 2 * south) * chisel.between(0, 2)
    corners.push("{corner_x} {corner_y}")
  }

  "M{corners.join(" ")}z"
}
