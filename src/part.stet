// A part that's needed, and where on a panel it could come from.
import ./clear_areas
import ./geometry { Dimensions, Rect }
import ./panel { Grain, Material, Panel }
import ./ways { Way }

// With no `grain`, it may be turned either way.
pub data Part { material: Material, size: Dimensions, grain: Grain? }

// Whether sawing `spot` out of the panel would give just the part that was asked for.
pub spec fn gives(panel: Panel, spot: Rect, part: Part) -> Bool {
  panel.material == part.material
    and (spot.size() == part.size or spot.size() == part.size.turned())
    and follows_grain(panel, spot.size(), part)
    and clear_areas.is_clear(panel, spot)
}

// Measured along the panel's grain, the piece is as long as the side that needs the grain.
spec fn follows_grain(panel: Panel, piece: Dimensions, part: Part) -> Bool {
  if part.grain is some(needed) {
    panel.grain is some(actual) and side_of(piece, actual) == side_of(part.size, needed)
  } else {
    true
  }
}

spec fn side_of(size: Dimensions, side: Grain) -> Int {
  if side is :length { size.length } else { size.width }
}

// The sizes that the part may take up on this panel, whether or not there's room.
pub fn Part.footprints(self, panel: Panel, way: Way) -> List<Dimensions> {
  claim every size: Dimensions {
    result.has(size)
      == (panel.material == @material
        and (size == @size or size == @size.turned())
        and follows_grain(panel, size, self)
        and way.allows(self, size))
  }

  if panel.material != @material { return [] }
  match (@grain, panel.grain) {
    (none, _) => way.footprints(@size)
    (some(_), none) => []
    (some(needed), some(actual)) => [if needed == actual { @size } else { @size.turned() }]
  }
}

// The places worth trying, which are the corners of the panel's clear areas. Anywhere else, the
// part would split good material in two, which is seldom better.
pub fn Part.spots(self, panel: Panel, areas: [Rect], way: Way) -> List<Rect> {
  proved require every spot: Rect {
    clear_areas.holds(areas, spot) == clear_areas.is_clear(panel, spot)
  }

  claim every spot in result { way.gives(panel, spot, self) }
  claim every spot: Rect {
    if way.gives(panel, spot, self) { not result.is_empty() }
  }

  @footprints(panel, way).flat_map(size => areas.flat_map(area => corners(area, size)))
}

fn corners(area: Rect, size: Dimensions) -> List<Rect> {
  claim every spot in result { area.contains(spot) and spot.size() == size }
  claim result.is_empty() == not size.fits_in(area.size())

  last_left = area.right - size.length
  last_bottom = area.top - size.width
  if last_left < area.left or last_bottom < area.bottom { return [] }

  var spots = List<Rect>()
  for bottom in [area.bottom, last_bottom] {
    for left in [area.left, last_left] {
      spots.push_unique(Rect { left, bottom, right: left + size.length, top: bottom + size.width })
    }
  }

  spots
}
