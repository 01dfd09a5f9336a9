type SmallSide = Int where 1 <= it <= 12

test "small squares stack up beside a large one" {
  layout = pack_shelves([4, 2, 2, 1, 3], 7)
  expect layout.squares.map(square => (square.x, square.y))
    == [(0, 0), (4, 0), (4, 2), (6, 0), (0, 4)]
  expect (layout.width, layout.height) == (7, 7)
}

test "equal squares make a grid" {
  layout = pack([5, 5, 5, 5, 5, 5, 5, 5, 5])
  expect (layout.width, layout.height) == (15, 15)
}

test "no squares take no room" {
  expect pack([]) == Layout { width: 0, height: 0, squares: [] }
}

test "no pixel is covered twice or is outside, in any order" (sides: List<SmallSide>) {
  layout = pack(sides.map(side => Side(side)))
  var covered = Set<(Int, Int)>()
  for square in layout.squares {
    for y in square.y..square.y + square.side {
      for x in square.x..square.x + square.side {
        expect 0 <= x < layout.width and 0 <= y < layout.height
        covered.add((x, y))
      }
    }
  }

  expect covered.size == sides.sum(side => side * side)
}

test "mip chains fill at least three quarters of the rectangle" {
  chains = each(1..20)
  var sides = List<Side>()
  for size in [256, 128, 64, 32, 16, 8, 4, 2, 1] { sides.grow_by(chains, size + 4) }
  layout = pack(sides)
  expect 4 * sides.sum(side => side * side) >= 3 * layout.width * layout.height
}
