// Finds room for squares on a page. It places equal squares a block at a time, so it's quick to ask
// whether a page could take more, however many it holds.
import ./lengths { MaxSize, Side }

// Some squares of one size.
pub data Run { side: Side, count: Int }

// The right column and the bottom row are just outside it.
pub data Rectangle { left: Int, top: Int, right: Int, bottom: Int }

fn Rectangle.width(self) -> Int { @right - @left }
fn Rectangle.height(self) -> Int { @bottom - @top }
fn Rectangle.thickness(self) -> Int { min(@width(), @height()) }

pub spec fn Rectangle.is_apart_from(self, other: Rectangle) -> Bool {
  @right <= other.left or other.right <= @left or @bottom <= other.top or other.bottom <= @top
}

pub spec fn Rectangle.is_within(self, limit: Int) -> Bool {
  0 <= @left <= @right <= limit and 0 <= @top <= @bottom <= limit
}

// A rectangle that's full of equal squares.
pub data Block { bounds: Rectangle, side: Side }

pub spec fn are_placed(blocks: [Block], limit: Int) -> Bool {
  every i in 0..blocks.size {
    blocks[i].bounds.is_within(limit)
      and every j in 0..i { blocks[i].bounds.is_apart_from(blocks[j].bounds) }
  }
}

// Each gap is on the page, and clear of the blocks and of the other gaps.
spec fn are_free(gaps: [Rectangle], blocks: [Block], limit: Int) -> Bool {
  every i in 0..gaps.size {
    gaps[i].is_within(limit)
      and (every block in blocks { gaps[i].is_apart_from(block.bounds) })
      and every j in 0..gaps.size { i == j or gaps[i].is_apart_from(gaps[j]) }
  }
}

// More room can make `place_at` choose worse, so this tries each limit from the one given downward.
pub fn place_at_or_below(runs: [Run], limit: MaxSize) -> List<Block>? {
  claim if result is some(blocks) { are_placed(blocks, limit) }
  claim (result is none) == every side in least_side(runs)..=limit { place_at(runs, side) is none }

  for side in reverse least_side(runs)..=limit {
    if place_at(runs, side) is some(blocks) { return blocks }
  }

  none
}

// No page that's narrower than this has enough pixels.
pub fn least_side(runs: [Run]) -> MaxSize {
  max(runs.sum(run => run.count * run.side * run.side).isqrt(), 1)
}

// Tries just this limit, and returns none if it finds no room. It places the runs in order, so the
// largest should come first.
pub fn place_at(runs: [Run], limit: MaxSize) -> List<Block>? {
  claim if result is some(blocks) { are_placed(blocks, limit) }

  var blocks = List<Block>()
  var gaps: List<Rectangle> = [Rectangle { left: 0, top: 0, right: limit, bottom: limit }]
  for run in runs {
    invariant are_placed(blocks, limit) and are_free(gaps, blocks, limit)

    var unplaced = run.count
    while unplaced > 0 {
      gap = gaps.swap_remove(try thinnest_for(run.side, gaps))
      columns = min(unplaced, gap.width() / run.side)
      rows = min(unplaced / columns, gap.height() / run.side)
      bounds = Rectangle {
        ..gap,
        right: gap.left + columns * run.side,
        bottom: gap.top + rows * run.side,
      }

      blocks.push(Block { bounds, side: run.side })
      (beside, below) = gap.rest_after(bounds)
      if beside.thickness() > 0 { gaps.push(beside) }
      if below.thickness() > 0 { gaps.push(below) }
      unplaced -= columns * rows
    }
  }

  blocks
}

// Returns the position of the thinnest gap that has room for a square.
fn thinnest_for(side: Side, gaps: [Rectangle]) -> Int? {
  claim if result is some(at) { 0 <= at < gaps.size and gaps[at].thickness() >= side }

  at = try gaps.find_min_by(gap => (gap.thickness() < side, gap.thickness()))
  if gaps[at].thickness() >= side { at } else { none }
}

// Cuts what's left beside and below a top left corner in two, and keeps the thicker strip whole.
fn Rectangle.rest_after(self, corner: Rectangle) -> (Rectangle, Rectangle) {
  beside = Rectangle { ..self, left: corner.right }
  below = Rectangle { ..self, top: corner.bottom }
  if beside.width() > below.height() {
    (beside, Rectangle { ..below, right: corner.right })
  } else {
    (Rectangle { ..beside, bottom: corner.bottom }, below)
  }
}
