import ./textures { Kind }

const black = Pixel { red: 0, green: 0, blue: 0 }
const white = Pixel { red: 255, green: 255, blue: 255 }

fn gray_texture(kind: Kind, size: Int, period: Int, seed: u64) -> Texture {
  Texture { name: "a", kind, size, period, ramp: [black, white], seed }
}

test "a ramp runs evenly through its colors, and stops at its ends" {
  orange = Pixel { red: 200, green: 100, blue: 0 }
  expect [-1.0, 0.0, 0.25, 0.5, 1.0, 2.0].map(shade => blend([black, orange, white], shade).pixel())
    == [black, black, Pixel { red: 100, green: 50, blue: 0 }, orange, white, white]
}

type Period = Int where 1 <= it <= 64

test "a pattern repeats with its tile" (kind: Kind, period: Period, seed: u64, x: i8, y: i8) {
  texture = gray_texture(kind, 64, period, seed)
  here = color_at(texture, x, y)
  for there in [color_at(texture, Int(x) + 64, y), color_at(texture, x, Int(y) - 64)] {
    expect (here - there).red.abs() < 0.000001
  }
}

type Halvings = Int where 0 <= it <= 14

// Rounding grows with the period. It mustn't make the seam check refuse a tile that's too large for
// a test to render.
test "a pattern meets itself at any size" (
  kind: Kind,
  halvings: Halvings,
  cells: u16,
  seed: u64,
  step: u16,
) {
  size = 1 << halvings
  fewest = 1 + Int(cells) % size
  along = Int(step) % size
  for period in [fewest, size + 1 - fewest] {
    texture = gray_texture(kind, size, period, seed)
    for outside in [-1, size] {
      opposite = outside.floor_mod(size)
      expect (color_at(texture, along, outside) - color_at(texture, along, opposite)).red.abs()
        < 0.000001
      expect (color_at(texture, outside, along) - color_at(texture, opposite, along)).red.abs()
        < 0.000001
    }
  }
}

test "each kind uses much of its ramp, and changes with the seed" {
  kind = each(Kind.all)
  tile = render(gray_texture(kind, 64, 4, 0))
  shades = tile.rows.flat_map(row => row.map(color => color.pixel().red))
  expect Set.of(shades).size > 128
  expect tile != render(gray_texture(kind, 64, 4, 1))
}

// How often the shade passes through its middle, along every row.
fn crossings(tile: Tile<Rgb>) -> Int {
  tile.rows.sum(row => {
    List.filled_by(row.size - 1, x => (row[x].red < 0.2) != (row[x + 1].red < 0.2)).count(it => it)
  })
}

test "a higher period has more features" {
  kind = each(Kind.all)
  expect crossings(render(gray_texture(kind, 128, 8, 0)))
    > crossings(render(gray_texture(kind, 128, 2, 0)))
}

test "a seed's top four bits only count for stone, and its other bits for every kind" {
  (kind, bit) = (each(Kind.all), each(0..64))
  (one, other) = (gray_texture(kind, 8, 3, 7), gray_texture(kind, 8, 3, 7 ^ (u64(1) << bit)))
  expect (render(one).rows == render(other).rows) == (bit >= 60 and kind is not :stone)
}
