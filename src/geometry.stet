// Sizes and rectangles, in whole millimeters.

pub const max_side = 10_000

pub type Length = Int where 1 <= it <= max_side

// The length needn't be the longer side. It's just the one that's written first.
pub data Dimensions { length: Length, width: Length }
