// The three ways to plan a cut list. A way only narrows the search for a part, and doesn't change
// what was asked for.
import ./geometry { Dimensions, Rect }
import ./panel { Panel }
import ./part { gives, Part }

// How to lay a part that needs no grain. The usual way, which is a CUT's too, turns it to suit
// itself. The others put its longer side along its panel's length, or along its width.
pub type Way = usual | along_length | along_width

// Whether the part may take up this size. No way has a say in a part that needs its grain.
pub spec fn Way.allows(self, part: Part, footprint: Dimensions) -> Bool {
  longer_side = max(footprint.length, footprint.width)
  part.grain is not none or match self {
    :usual => true
    :along_length => footprint.length == longer_side
    :along_width => footprint.width == longer_side
  }
}

// Whether `spot` gives the part, and lays it this way.
pub spec fn Way.gives(self, panel: Panel, spot: Rect, part: Part) -> Bool {
  gives(panel, spot, part) and @allows(part, spot.size())
}

// The sizes that a part may take up, if it needs no grain.
pub fn Way.footprints(self, size: Dimensions) -> List<Dimensions> {
  both: List<Dimensions> = [size, size.turned()]
  match self {
    :usual => both
    :along_length => both.filter(footprint => footprint.length >= footprint.width)
    :along_width => both.filter(footprint => footprint.width >= footprint.length)
  }
}
