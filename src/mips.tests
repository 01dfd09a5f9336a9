import ./light { Pixel }

fn gray(level: F32) -> Rgb { Rgb { red: level, green: level, blue: level } }

fn is_close(a: Rgb, b: Rgb) -> Bool {
  gap = a - b
  gap.red.abs() + gap.green.abs() + gap.blue.abs() < 0.00001
}

fn tile_of(pixels: [Pixel; 64]) -> Tile<Rgb> {
  tiles.filled_by(8, (x, y) => pixels[8 * y + x].light())
}

test "a chain halves down to one pixel" {
  expect chain(tiles.filled_by(16, (_, _) => gray(0))).map(level => level.size) == [16, 8, 4, 2, 1]
  expect chain(tiles.filled_by(1, (_, _) => gray(0))).size == 1
}

test "light in one corner spills over the edges into the other three" {
  half = halve(tiles.filled_by(8, (x, y) => gray(if x == 0 and y == 0 { 36 } else { 0 })))
  expect half.rows.map(row => row.map(pixel => pixel.red))
    == [[4, 0, 0, 2], [0, 0, 0, 0], [0, 0, 0, 0], [2, 0, 0, 1]]
}

// This cuts each pixel into quarters, and adds up the 6 by 6 quarters that are under the box.
test "halving matches a box laid over the middle of nine copies" (pixels: [Pixel; 64]) {
  half = halve(tile_of(pixels))
  for y in 0..4 {
    for x in 0..4 {
      var sum = gray(0)
      for down in 15 + 4 * y..21 + 4 * y {
        for across in 15 + 4 * x..21 + 4 * x {
          sum += pixels[8 * (down / 2 % 8) + across / 2 % 8].light()
        }
      }

      expect is_close(half.rows[y][x], sum / 36)
    }
  }
}

test "the last level is the average of the whole tile" (pixels: [Pixel; 64]) {
  var sum = gray(0)
  for pixel in pixels { sum += pixel.light() }
  expect is_close(chain(tile_of(pixels))[3].rows[0][0], sum / 64)
}

test "a flat color stays the same at every level" (color: Pixel) {
  for level in chain(tiles.filled_by(8, (_, _) => color.light())) {
    expect level.rows.all(row => row.all(pixel => pixel.pixel() == color))
  }
}
