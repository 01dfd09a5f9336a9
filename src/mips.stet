// Mip chains: a tile at its full size, at half of that, and so on down to one pixel.
import ./light { Rgb }
import ./tiles { Tile }

// Returns every level of a tile, starting with the tile itself.
pub fn chain(take full: Tile<Rgb>) -> List<Tile<Rgb>> {
  claim result.size > 0 and identical(result[0], old full)
  claim every level in 1..result.size { is_seamless_half(result[level], result[level - 1]) }
  claim every level in 1..result.size { 2 * result[level].size == result[level - 1].size }
  claim result[result.size - 1].size == 1
  claim terminates

  var levels: List<Tile<Rgb>> = [full]
  while levels[levels.size - 1].size > 1 {
    decreases levels[levels.size - 1].size

    levels.push(halve(levels[levels.size - 1]))
  }

  levels
}

// Returns the next level down. Each of its pixels is the average of a box that's 3 pixels wide and
// centered on the 2 by 2 that it replaces. At an edge, the box wraps around to the opposite one.
pub fn halve(above: Tile<Rgb>) -> Tile<Rgb> {
  require above.size > 1

  claim 2 * result.size == above.size
  claim is_seamless_half(result, above)

  half = tiles.filled_by(above.size / 2, (x, y) => {
    box_average(2 * y, row => box_average(2 * x, column => above.at(column, row)))
  })

  proof filtering_one_tile_is_enough(half, above)
  half
}

// Averages along one axis. The box covers `first` and the pixel after it, and half of each of their
// neighbors.
fn box_average(first: Int, pixel: fn(Int) -> Rgb) -> Rgb {
  (pixel(first) + pixel(first + 1) + (pixel(first - 1) + pixel(first + 2)) / 2) / 3
}

// Laying copies of `half` side by side gives just what filtering the whole endless surface of
// `above` would. So nothing marks the places where the copies meet.
pub spec fn is_seamless_half(half: Tile<Rgb>, above: Tile<Rgb>) -> Bool {
  every x: Int, y: Int { identical(half.repeated(x, y), filtered(above, x, y)) }
}

spec fn filtered(above: Tile<Rgb>, x: Int, y: Int) -> Rgb {
  weighed(
    filtered_across(above, x, 2 * y - 1),
    filtered_across(above, x, 2 * y),
    filtered_across(above, x, 2 * y + 1),
    filtered_across(above, x, 2 * y + 2),
  )
}

spec fn filtered_across(above: Tile<Rgb>, x: Int, row: Int) -> Rgb {
  weighed(
    above.repeated(2 * x - 1, row),
    above.repeated(2 * x, row),
    above.repeated(2 * x + 1, row),
    above.repeated(2 * x + 2, row),
  )
}

spec fn weighed(before: Rgb, first: Rgb, second: Rgb, after: Rgb) -> Rgb {
  (first + second + (before + after) / 2) / 3
}

proof fn filtering_one_tile_is_enough(half: Tile<Rgb>, above: Tile<Rgb>) {
  require 2 * half.size == above.size
  require every y in 0..half.size {
    every x in 0..half.size { identical(half.rows[y][x], filtered(above, x, y)) }
  }

  claim is_seamless_half(half, above)

  prove every x: Int, y: Int { identical(half.repeated(x, y), filtered(above, x, y)) } by {
    box_repeats(x, half.size)
    box_repeats(y, half.size)
    prove identical(
      half.repeated(x, y),
      filtered(above, x.floor_mod(half.size), y.floor_mod(half.size)),
    )
  }
}

// A pixel's box covers the same pixels of the tile above, whichever copy the pixel is in.
proof fn box_repeats(at: Int, half_size: Int) {
  require half_size > 0

  spec size = 2 * half_size
  spec first = 2 * at.floor_mod(half_size)
  claim (first - 1).floor_mod(size) == (2 * at - 1).floor_mod(size)
  claim first.floor_mod(size) == (2 * at).floor_mod(size)
  claim (first + 1).floor_mod(size) == (2 * at + 1).floor_mod(size)
  claim (first + 2).floor_mod(size) == (2 * at + 2).floor_mod(size)
}
