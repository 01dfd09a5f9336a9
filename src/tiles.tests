test "a coordinate wraps into the tile from either side" {
  expect [-9, -8, -1, 0, 7, 8, 17].map(x => wrap(x, 8)) == [7, 0, 7, 0, 7, 0, 1]
  expect wrap(Int.min_value(), 8) == 0
  expect wrap(Int.max_value(), 8) == 7
  expect wrap(-1, 3) == 2
  expect wrap(-5, 1) == 0
}

test "only powers of two are sizes" {
  expect [-2, 0, 1, 2, 3, 96, 128, 16_384, 32_768].filter(size => TileSize.of(size) is not none)
    == [1, 2, 128, 16_384]
}

test "a tile repeats in both directions" (across: i16, down: i16) {
  tile = filled_by(4, (x, y) => (x, y))
  expect tile.at(1 + 4 * Int(across), 3 + 4 * Int(down)) == (1, 3)
}
