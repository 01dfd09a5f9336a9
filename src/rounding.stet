// How the room that a picture's levels need becomes the size that's saved.
import ./packing { MaxSize }

pub type Rounding = exact | power_of_two

// Returns the shortest width or height that may be saved, and is at least this long.
pub fn Rounding.up(self, length: Int) -> Int {
  match self {
    :exact => length
    :power_of_two => if length <= 1 { 1 } else { 1 << (length - 1).bit_width() }
  }
}

// Returns the longest width or height that may be saved within the limit. A layout has to keep
// within this, or rounding it up would take it past the limit.
pub fn Rounding.down(self, limit: MaxSize) -> MaxSize {
  match self {
    :exact => limit
    :power_of_two => 1 << (limit.bit_width() - 1)
  }
}
