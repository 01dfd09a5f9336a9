// How the room that a picture's levels need becomes the size that's saved.
import ./lengths { MaxSize }

pub type Rounding = exact | power_of_two

// Whether a picture may be saved with this width or height.
pub spec fn Rounding.allows(self, length: Int) -> Bool {
  self is :exact or length.is_power_of_two()
}

// Returns the shortest width or height that may be saved, and is at least this long.
pub fn Rounding.up(self, length: Int) -> Int {
  claim @allows(result) and result >= length
  claim every other: Int {
    if @allows(other) and other >= length { result <= other }
  }

  match self {
    :exact => length
    :power_of_two => if length <= 1 { 1 } else { 1 << (length - 1).bit_width() }
  }
}

// Returns the longest width or height that may be saved within the limit. A layout has to keep
// within this, or rounding it up would take it past the limit.
pub fn Rounding.down(self, limit: MaxSize) -> MaxSize {
  claim @allows(result) and result <= limit
  claim every other: Int {
    if @allows(other) and other <= limit { result >= other }
  }

  match self {
    :exact => limit
    :power_of_two => 1 << (limit.bit_width() - 1)
  }
}
