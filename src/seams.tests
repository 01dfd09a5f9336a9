import ./light { Pixel }
import ./mips

fn gray(level: Int) -> Rgb {
  Pixel { red: u8(level), green: u8(level), blue: u8(level) }.light()
}

// This repeats every 8 pixels, and changes most sharply right at the edges.
fn sawtooth(x: Int, y: Int) -> Rgb { gray(20 * x.floor_mod(8) + 10 * y.floor_mod(8)) }

fn levels_of(pattern: pure fn(Int, Int) -> Rgb) -> List<Tile<Rgb>> {
  mips.chain(tiles.filled_by(8, pattern))
}

fn find_in(pattern: pure fn(Int, Int) -> Rgb) -> Int? {
  find(levels_of(pattern), pattern, mips.halve)
}

// The usual mistake, which is to stop at the edges. This filter makes it along one axis.
fn halve_clamped(above: Tile<Rgb>, is_across: Bool) -> Tile<Rgb> {
  last = above.size - 1
  tiles.filled_by(above.size / 2, (x, y) => {
    if is_across {
      (above.at(max(2 * x - 1, 0), 2 * y) + above.at(min(2 * x + 2, last), 2 * y)) / 2
    } else {
      (above.at(2 * x, max(2 * y - 1, 0)) + above.at(2 * x, min(2 * y + 2, last))) / 2
    }
  })
}

test "a sharp line along an edge isn't a seam if the pattern has it too" {
  expect find_in(sawtooth) is none
}

test "a pattern that doesn't repeat has a seam, however faint" {
  expect find_in((x, _) => gray(if x > 7 { 1 } else { 0 })) == 0
  expect find_in((x, _) => gray(if x < 0 { 1 } else { 0 })) == 0
  expect find_in((_, y) => gray(if y > 7 { 1 } else { 0 })) == 0
  expect find_in((_, y) => gray(if y < 0 { 1 } else { 0 })) == 0
}

test "a filter that stops at the edges leaves a seam" {
  is_across = each(true, false)
  full = tiles.filled_by(8, sawtooth)
  levels = [full, halve_clamped(full, is_across)]
  expect find(levels, sawtooth, above => halve_clamped(above, is_across)) == 1
}

test "one wrong channel of one pixel is found at any level" {
  wrong = each(0..4)
  error = each(
    Rgb { red: 0.001, green: 0, blue: 0 },
    Rgb { red: 0, green: -0.001, blue: 0 },
    Rgb { red: 0, green: 0, blue: 0.001 },
  )
  var levels = levels_of(sawtooth)
  right = levels[wrong]
  levels[wrong] = tiles.filled_by(right.size, (x, y) => {
    if x == 0 and y == 0 { right.at(x, y) + error } else { right.at(x, y) }
  })

  expect find(levels, sawtooth, mips.halve) == wrong
}

test "a wrong pixel is found anywhere in a smaller level" {
  wrong = each(1..4)
  var levels = levels_of(sawtooth)
  right = levels[wrong]
  place = (each(0..right.size), each(0..right.size))
  levels[wrong] = tiles.filled_by(right.size, (x, y) => {
    if (x, y) == place { gray(255) } else { right.at(x, y) }
  })

  expect find(levels, sawtooth, mips.halve) == wrong
}

test "every pixel just outside the tile is compared, even at the corners" {
  (along, outside) = (each(-1..9), each(-1, 8))
  place = each((along, outside), (outside, along))
  expect find_in((x, y) => if (x, y) == place { gray(255) } else { sawtooth(x, y) }) == 0
}

// The steps between colors are smallest next to black.
test "a seam of half a step is found, and rounding isn't taken for one" {
  step = gray(1) - gray(0)
  expect find_in((x, _) => if x > 7 { step / 2 } else { gray(0) }) == 0
  expect find_in((x, _) => if x > 7 { step / 10 } else { gray(0) }) is none
}
