// A part that's needed, and where on a panel it could come from.
import ./clear_areas
import ./geometry { Dimensions, Rect }
import ./panel { Grain, Material, Panel }

// With no `grain`, it may be turned either way, unless `long_side` names the side of its panel that
// its longer side has to lie along. No request asks for that, but a job tries it.
pub data Part { material: Material, size: Dimensions, grain: Grain?, long_side: Grain? = none }

// Whether sawing `spot` out of the panel would give just the part that was asked for.
pub spec fn gives(panel: Panel, spot: Rect, part: Part) -> Bool {
  panel.material == part.material
    and (spot.size() == part.size or spot.size() == part.size.turned())
    and follows_grain(panel, spot.size(), part)
    and lies_as_asked(spot.size(), part)
    and clear_areas.is_clear(panel, spot)
}

// Measured along the panel's grain, the piece is as long as the side that needs the grain.
spec fn follows_grain(panel: Panel, piece: Dimensions, part: Part) -> Bool {
  if part.grain is some(needed) {
    panel.grain is some(actual) and side_of(piece, actual) == side_of(part.size, needed)
  } else {
    true
  }
}

spec fn lies_as_asked(piece: Dimensions, part: Part) -> Bool {
  part.long_side is not some(side) or side_of(piece, side) == max(piece.length, piece.width)
}

spec fn side_of(size: Dimensions, side: Grain) -> Int {
  if side is :length { size.length } else { size.width }
}

pub fn Part.can_turn(self) -> Bool { @grain is none and @long_side is none }

// The same part, with its longer side along that side of its panel if it may lie either way.
pub fn Part.laid_along(self, side: Grain) -> Part {
  claim every panel: Panel, spot: Rect {
    if gives(panel, spot, result) { gives(panel, spot, self) }
  }

  if @can_turn() { Part { ..self, long_side: side } } else { self }
}

// The ways that the part may lie on this panel, whether or not there's room.
pub fn Part.footprints(self, panel: Panel) -> List<Dimensions> {
  claim every size: Dimensions {
    result.has(size)
      == (panel.material == @material
        and (size == @size or size == @size.turned())
        and follows_grain(panel, size, self)
        and lies_as_asked(size, self))
  }

  if panel.material != @material { return [] }
  sizes: List<Dimensions> = match (@grain, panel.grain) {
    (none, _) => [@size, @size.turned()]
    (some(_), none) => []
    (some(needed), some(actual)) => [if needed == actual { @size } else { @size.turned() }]
  }

  match @long_side {
    none => sizes
    some(:length) => sizes.filter(size => size.length >= size.width)
    some(:width) => sizes.filter(size => size.width >= size.length)
  }
}

// The places worth trying, which are the corners of the panel's clear areas. Anywhere else, the
// part would split good material in two, which is seldom better.
pub fn Part.spots(self, panel: Panel, areas: [Rect]) -> List<Rect> {
  proved require every spot: Rect {
    clear_areas.holds(areas, spot) == clear_areas.is_clear(panel, spot)
  }

  claim every spot in result { gives(panel, spot, self) }
  claim every spot: Rect {
    if gives(panel, spot, self) { not result.is_empty() }
  }

  @footprints(panel).flat_map(size => areas.flat_map(area => corners(area, size)))
}

fn corners(area: Rect, size: Dimensions) -> List<Rect> {
  claim every spot in result { area.contains(spot) and spot.size() == size }
  claim result.is_empty() == not size.fits_in(area.size())

  last_left = area.right - size.length
  last_bottom = area.top - size.width
  if last_left < area.left or last_bottom < area.bottom { return [] }

  var spots = List<Rect>()
  for bottom in [area.bottom, last_bottom] {
    for left in [area.left, last_left] {
      spots.push_unique(Rect { left, bottom, right: left + size.length, top: bottom + size.width })
    }
  }

  spots
}
