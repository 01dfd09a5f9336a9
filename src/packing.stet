// Lays out squares in one rectangle.
import ./blocks { Block, Rectangle, Run }
import ./lengths { MaxSize, Side }

// A square of pixels, whose top left one is at x and y.
pub data Square { x: Int, y: Int, side: Side }

pub spec fn Square.is_apart_from(self, other: Square) -> Bool {
  @x + @side <= other.x
    or other.x + other.side <= @x
    or @y + @side <= other.y
    or other.y + other.side <= @y
}

pub type Layout {
  pub readonly width: Int,
  pub readonly height: Int,
  pub readonly squares: List<Square>,
}
  claim @width >= 0 and @height >= 0
  // Every square is inside the rectangle.
  claim every square in @squares {
    0 <= square.x
      and square.x + square.side <= @width
      and 0 <= square.y
      and square.y + square.side <= @height
  }
  // No two squares overlap.
  claim every i in 0..@squares.size {
    every j in 0..i { @squares[i].is_apart_from(@squares[j]) }
  }

const widths_to_try = 32

// Places a square for each side. Any order works, but the largest first wastes the least room.
pub fn pack(sides: [Side]) -> Layout {
  claim result.squares.size == sides.size
  claim every i in 0..sides.size { result.squares[i].side == sides[i] }

  // No layout is smaller than a square that's full, so try widths from that one's up to twice it.
  narrowest = sides.sum(side => side * side).isqrt()
  var best = pack_shelves(sides, narrowest)
  for step in 1..=widths_to_try {
    layout = pack_shelves(sides, narrowest + narrowest * step / widths_to_try)
    if layout.cost() < best.cost() { best = layout }
  }

  best
}

// How squares are laid out on a page: as `pack` has them, or else in these blocks.
pub type Arrangement = usual | in_blocks(List<Block>)

// Decides whether squares fit on a page, and how, given the longer side of their layout by `pack`.
// What fits within one limit fits within every higher one.
pub fn arrange(runs: [Run], usual_side: Int, limit: MaxSize) -> Arrangement? {
  claim if result is some(:usual) { usual_side <= limit }
  claim if result is some(:in_blocks(placed)) { blocks.are_placed(placed, limit) }

  if usual_side <= limit { :usual } else { :in_blocks(try blocks.place_at_or_below(runs, limit)) }
}

// Lays out the squares as `arrange` decides, and returns none if they don't fit.
pub fn pack_within(sides: [Side], limit: MaxSize?) -> Layout? {
  claim if result is some(layout) {
    layout.squares.size == sides.size
      and every i in 0..sides.size { layout.squares[i].side == sides[i] }
  }

  claim if result is some(layout) and limit is some(most) {
    layout.width <= most and layout.height <= most
  }

  usual = pack(sides)
  most = limit else return usual
  runs = sides.chunks_by(side => side).map(run => Run { side: run[0], count: run.size })
  layout = match try arrange(runs, usual.longer_side(), most) {
    :usual => return usual
    :in_blocks(placed) => fill_blocks(placed, most)
  }

  if layout.squares.map(square => square.side) != sides { panic("the blocks hold just their runs") }
  layout
}

pub fn Layout.longer_side(self) -> Int { max(@width, @height) }

// Fills each block with its squares, a row at a time.
fn fill_blocks(placed: [Block], limit: MaxSize) -> Layout {
  proved require blocks.are_placed(placed, limit)

  claim result.width <= limit and result.height <= limit

  var squares = List<Square>(), width = 0, height = 0
  for at, block in placed {
    Block { bounds, side } = block
    width = max(width, bounds.right)
    height = max(height, bounds.bottom)
    var x = bounds.left, y = bounds.top
    while x + side <= bounds.right and y + side <= bounds.bottom {
      // The rest of the row is free, and so are the rest of the block and all the later blocks.
      invariant bounds.left <= x and bounds.top <= y
      invariant every square in squares {
        every later in placed[at + 1..] { square.is_outside(later.bounds) }
      }

      invariant every square in squares {
        square.is_outside(bounds)
          or square.y + square.side <= y
          or square.y + square.side <= y + side and square.x + square.side <= x
      }

      squares.push(Square { x, y, side })
      x += side
      if x + side > bounds.right {
        x = bounds.left
        y += side
      }
    }
  }

  Layout { width, height, squares }
}

spec fn Square.is_outside(self, bounds: Rectangle) -> Bool {
  @x + @side <= bounds.left or bounds.right <= @x or @y + @side <= bounds.top or bounds.bottom <= @y
}

// Favors layouts that are both small and nearly square, since a graphics card limits each side.
fn Layout.cost(self) -> Int { @width + @height }

// Fills shelves from the top down. A shelf is a row of columns, and is as tall as its first square.
// Each square goes below the last one if that column has room, or else starts a column, or a shelf.
fn pack_shelves(sides: [Side], shelf_width: Int) -> Layout {
  claim result.squares.size == sides.size
  claim every i in 0..sides.size { result.squares[i].side == sides[i] }

  var squares = List<Square>(), width = 0
  squares.reserve(sides.size)
  var shelf_top = 0, shelf_bottom = 0
  var column_left = 0, column_right = 0, column_bottom = 0
  for side in sides {
    // The rest of the column is free, and so are the rest of the shelf and all that's below it.
    invariant 0 <= shelf_top <= column_bottom <= shelf_bottom
    invariant 0 <= column_left <= column_right <= width
    invariant every square in squares {
      square.y + square.side <= shelf_top
        or square.y + square.side <= shelf_bottom and square.x + square.side <= column_left
        or square.y + square.side <= column_bottom and square.x + square.side <= column_right
    }

    if column_left + side > column_right or column_bottom + side > shelf_bottom {
      if column_right + side > shelf_width or shelf_top + side > shelf_bottom {
        shelf_top = shelf_bottom
        shelf_bottom += side
        column_right = 0
      }

      column_left = column_right
      column_right += side
      column_bottom = shelf_top
      width = max(width, column_right)
    }

    squares.push(Square { x: column_left, y: column_bottom, side })
    column_bottom += side
  }

  Layout { width, height: shelf_bottom, squares }
}
