type SmallSide = Int where 1 <= it <= 12

test "small squares stack up beside a large one" {
  layout = pack_shelves([4, 2, 2, 1, 3], 7)
  expect layout.squares.map(square => (square.x, square.y))
    == [(0, 0), (4, 0), (4, 2), (6, 0), (0, 4)]
  expect (layout.width, layout.height) == (7, 7)
}

test "equal squares make a grid" {
  layout = pack([5, 5, 5, 5, 5, 5, 5, 5, 5])
  expect (layout.width, layout.height) == (15, 15)
}

test "no squares take no room" {
  expect pack([]) == Layout { width: 0, height: 0, squares: [] }
}

fn check_coverage(layout: Layout, sides: [Side]) {
  var covered = Set<(Int, Int)>()
  for square in layout.squares {
    for y in square.y..square.y + square.side {
      for x in square.x..square.x + square.side {
        expect 0 <= x < layout.width and 0 <= y < layout.height
        covered.add((x, y))
      }
    }
  }

  expect covered.size == sides.sum(side => side * side)
}

test "no pixel is covered twice or is outside, in any order" (small: List<SmallSide>) {
  sides = small.map(side => Side(side))
  check_coverage(pack(sides), sides)
}

test "mip chains fill at least three quarters of the rectangle" {
  chains = each(1..20)
  var sides = List<Side>()
  for size in [256, 128, 64, 32, 16, 8, 4, 2, 1] { sides.grow_by(chains, size + 4) }
  layout = pack(sides)
  expect 4 * sides.sum(side => side * side) >= 3 * layout.width * layout.height
}

test "the usual layout is kept if it's within the limit" (small: List<SmallSide>) {
  sides = small.map(side => Side(side))
  usual = pack(sides)
  for limit in [max(usual.longer_side(), 1), Int.max_value()] {
    expect pack_within(sides, limit) == usual
  }
}

test "a layout under any lower limit is sound, and has no spare margin" (small: List<SmallSide>) {
  sides = small.map(side => Side(side)).sorted().reversed()
  for limit in 1..pack(sides).longer_side() {
    layout = pack_within(sides, limit) else continue
    check_coverage(layout, sides)
    expect layout.width <= limit and layout.height <= limit
    expect layout.squares.map(square => square.x + square.side).max() == layout.width
    expect layout.squares.map(square => square.y + square.side).max() == layout.height
  }
}

test "small squares fill the strips that large ones leave, to the last pixel" {
  sides: List<Side> = List.filled(4, Side(4)) + List.filled(9, Side(2))
  check_coverage(pack_within(sides, 10) else panic("they fit"), sides)
  expect pack_within(sides + [1], 10) is none
}

test "forty 512-pixel mip chains fit in 4,096 pixels, though their usual layout doesn't" {
  var sides = List<Side>()
  for level in 0..10 { sides.grow_by(40, (512 >> level) + 4) }
  expect (pack(sides).width, pack(sides).height) == (4128, 3580)
  expect pack_within(sides, 4096) is some(layout) and layout.longer_side() <= 4096
}
