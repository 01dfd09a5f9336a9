// The options that decide how large the pictures are, and how many.
import ./lengths { MaxSize, Padding }
import ./rounding { Rounding }

// Without a limit, there's one atlas and no pages.
pub data Sizing { padding: Padding, max_size: MaxSize?, rounding: Rounding }
