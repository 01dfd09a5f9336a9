// Mip chains: a tile at its full size, at half of that, and so on down to one pixel.
import ./light { Rgb }
import ./tiles { Tile }

// Returns every level of a tile, starting with the tile itself.
pub fn chain(take full: Tile<Rgb>) -> List<Tile<Rgb>> {
  claim result.size > 0 and result[0].size == old full.size
  claim every level in 1..result.size { 2 * result[level].size == result[level - 1].size }
  claim result[result.size - 1].size == 1
  claim terminates

  var levels: List<Tile<Rgb>> = [full]
  while levels[levels.size - 1].size > 1 {
    decreases levels[levels.size - 1].size

    levels.push(halve(levels[levels.size - 1]))
  }

  levels
}

// Returns the next level down. Each of its pixels is the average of a box that's 3 pixels wide and
// centered on the 2 by 2 that it replaces. At an edge, the box wraps around to the opposite one.
pub fn halve(above: Tile<Rgb>) -> Tile<Rgb> {
  require above.size > 1

  claim 2 * result.size == above.size

  tiles.filled_by(above.size / 2, (x, y) => {
    box_average(2 * y, row => box_average(2 * x, column => above.at(column, row)))
  })
}

// Averages along one axis. The box covers `first` and the pixel after it, and half of each of their
// neighbors.
fn box_average(first: Int, pixel: fn(Int) -> Rgb) -> Rgb {
  (pixel(first) + pixel(first + 1) + (pixel(first - 1) + pixel(first + 2)) / 2) / 3
}
