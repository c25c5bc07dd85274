// A leftover panel in a rack.
import ./geometry { Dimensions }

pub type Label = distinct Int  // The number that's written on a panel.

pub type Material = Text where is_name(it)  // It includes the thickness, as in "birch-18".
pub type Rack = Text where is_name(it)

// The side that the grain runs along.
pub type Grain = length | width

pub data Panel { material: Material, size: Dimensions, grain: Grain?, rack: Rack }

pub fn is_name(text: Str) -> Bool {
  1 <= text.size <= 40
    and text.bytes.all(c => c is 'a'..='z' | 'A'..='Z' | '0'..='9' | '-' | '_' | '.' | '/')
}
