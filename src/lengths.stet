// The lengths, in pixels, that a layout is made from.
import ./tiles

// The width and height of a square.
pub type Side = Int where it > 0

// The room on each side of each level.
pub type Padding = Int where 0 <= it <= tiles.max_size

// The most that a page's width or height may be.
pub type MaxSize = Int where it >= 1
