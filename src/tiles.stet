// Square pictures that repeat without end in both directions.
import parallel

pub const max_size = 16_384

// Only a power of two can be halved exactly, all the way down to one pixel.
pub type TileSize = Int where 1 <= it <= max_size and (it & (it - 1)) == 0

// Returns the index inside a tile that a coordinate on the endless surface samples.
pub fn wrap(coordinate: Int, size: Int) -> Int {
  require size > 0

  claim 0 <= result < size

  // The index is a whole number of tiles away from the coordinate.
  claim (coordinate - result) % size == 0

  coordinate.floor_mod(size)
}

pub type Tile<T> { pub readonly size: TileSize, pub readonly rows: List<List<T>> }
  claim @rows.size == @size
  claim every row in @rows { row.size == @size }

// Makes a tile from the pixel for each x and y.
pub fn filled_by<T>(size: TileSize, pixel: pure fn(Int, Int) -> T) -> Tile<T> {
  claim result.size == size
  claim every y in 0..size {
    every x in 0..size { identical(result.rows[y][x], pixel(x, y)) }
  }

  Tile { size, rows: parallel.filled_by(size, y => List.filled_by(size, x => pixel(x, y))) }
}

// Returns the pixel at any point of the surface that copies of the tile cover.
pub fn Tile.at<T: Copy>(self, x: Int, y: Int) -> T {
  claim identical(result, @repeated(x, y))

  @rows[wrap(y, @size)][wrap(x, @size)]
}

// That surface, for claims. This doesn't call `at` or `wrap`, so that a slip there breaks a proof.
pub spec fn Tile.repeated<T>(self, x: Int, y: Int) -> T {
  @rows[y.floor_mod(@size)][x.floor_mod(@size)]
}
