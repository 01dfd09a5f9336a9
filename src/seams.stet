// Checks that copies of a tile meet without a seam, at every level.
//
// How sharply the color changes across an edge proves nothing, since a line of mortar may lie along
// it. So this asks whether the pixels there are the ones that a surface with no edges would have.
import ./light { Rgb }
import ./tiles { Tile }

// Returns the first level that has a seam, if any does. `pattern` is what the first level was
// rendered from, and `halve` is what made each of the others.
pub fn find(
  levels: [Tile<Rgb>],
  pattern: fn(Int, Int) -> Rgb,
  halve: fn(Tile<Rgb>) -> Tile<Rgb>,
) -> Int? {
  // No level is skipped.
  claim if result is none { continues(levels[0]) returned true }
  claim if result is none {
    every level in 1..levels.size {
      ignores_edges(levels[level - 1], levels[level]) returned true
    }
  }

  if not continues(levels[0], pattern) { return 0 }
  for level in 1..levels.size {
    if not ignores_edges(levels[level - 1], levels[level], halve) { return level }
  }

  none
}

// Just beyond each edge, the pattern has to be what the next copy of the tile shows there.
fn continues(tile: Tile<Rgb>, pattern: fn(Int, Int) -> Rgb) -> Bool {
  claim result == every along in -1..=tile.size { continues_at(tile, pattern, along) }

  // With `..=`, the prover would lose track of the last iteration.
  for along in -1..tile.size + 1 {
    for (x, y) in [(along, -1), (along, tile.size), (-1, along), (tile.size, along)] {
      if not looks_same(pattern(x, y), tile.at(x, y)) { return false }
    }
  }

  true
}

spec fn continues_at(tile: Tile<Rgb>, pattern: fn(Int, Int) -> Rgb, along: Int) -> Bool {
  looks_same(pattern(along, -1), tile.repeated(along, -1))
    and looks_same(pattern(along, tile.size), tile.repeated(along, tile.size))
    and looks_same(pattern(-1, along), tile.repeated(-1, along))
    and looks_same(pattern(tile.size, along), tile.repeated(tile.size, along))
}

// Rolls the level above so that its edges cross in the middle, where no filter has to wrap, and
// halves it again. If the filter wraps properly, that gives the same level, rolled half as far.
fn ignores_edges(above: Tile<Rgb>, level: Tile<Rgb>, halve: fn(Tile<Rgb>) -> Tile<Rgb>) -> Bool {
  claim if result { is_rolled(_, level) returned true }

  shift = level.size / 2
  again = halve(tiles.filled_by(above.size, (x, y) => above.at(x + 2 * shift, y + 2 * shift)))
  is_rolled(again, level, shift)
}

fn is_rolled(again: Tile<Rgb>, level: Tile<Rgb>, shift: Int) -> Bool {
  claim result == every y in 0..again.size {
    every x in 0..again.size {
      looks_same(again.rows[y][x], level.repeated(x + shift, y + shift))
    }
  }

  for y, row in again.rows {
    for x, color in row {
      if not looks_same(color, level.at(x + shift, y + shift)) { return false }
    }
  }

  true
}

// This allows for rounding. It's a third of the smallest step between two colors in a PPM.
const tolerance: F32 = 0.0001

fn looks_same(a: Rgb, b: Rgb) -> Bool {
  gap = a - b
  gap.red.abs() < tolerance and gap.green.abs() < tolerance and gap.blue.abs() < tolerance
}
