// Measures how much of a piece no blemish covers.
import ./clear_areas
import ./geometry { max_side, Rect }
import ./panel { Panel }

part proofs/surface

// All of a panel that's sound. Its clear areas may overlap, so it's also divided into tiles that
// don't, and whose areas can be added up.
pub type Surface { pub readonly areas: List<Rect>, tiles: List<Rect> }
  claim every x: Int, y: Int { layers(@tiles, x, y) == Int(covers(@areas, x, y)) }

spec fn layers(tiles: [Rect], x: Int, y: Int) -> Int { tiles.count(tile => tile.covers(x, y)) }

pub spec fn covers(areas: [Rect], x: Int, y: Int) -> Bool {
  any area in areas { area.covers(x, y) }
}

pub fn Surface.new(take areas: List<Rect>) -> Surface {
  claim result.areas == areas

  // With the widest on top, each tile spans its area's width. Another order would leave many more
  // tiles, and each one slows a search.
  narrowest_first = areas.sorted_by(area => area.size().width)
  var tiles = List<Rect>()
  for done, area in narrowest_first {
    invariant every x: Int, y: Int {
      layers(tiles, x, y) == Int(covers(narrowest_first[..done], x, y))
    }

    tiles = overlaid(tiles, area)
  }

  Surface { areas, tiles }
}

// Returns `area`, and whatever sticks out from under it.
fn overlaid(tiles: [Rect], area: Rect) -> List<Rect> {
  claim every x: Int, y: Int {
    layers(result, x, y) == if area.covers(x, y) { 1 } else { layers(tiles, x, y) }
  }

  var visible: List<Rect> = [area]
  for tile in tiles { add_outside(edit visible, tile, area) }

  visible
}

// Adds the parts of `tile` that are outside `area`.
fn add_outside(edit tiles: List<Rect>, tile: Rect, area: Rect) {
  claim every x: Int, y: Int {
    layers(tiles, x, y)
      == layers(old tiles, x, y) + Int(tile.covers(x, y) and not area.covers(x, y))
  }

  hole = tile.intersection(area) else {
    tiles.push(tile)
    return
  }

  if tile.left < hole.left { tiles.push(Rect { ..tile, right: hole.left }) }
  if hole.right < tile.right { tiles.push(Rect { ..tile, left: hole.right }) }
  middle = Rect { ..tile, left: hole.left, right: hole.right }
  if tile.bottom < hole.bottom { tiles.push(Rect { ..middle, top: hole.bottom }) }
  if hole.top < tile.top { tiles.push(Rect { ..middle, bottom: hole.top }) }
}

// Each sound square millimeter counts once, and no other counts at all.
pub spec fn Surface.sound_squares(self, piece: Rect) -> Int {
  piece.total((x, y) => Int(covers(@areas, x, y)))
}

pub fn Surface.sound_area(self, piece: Rect) -> Int {
  claim result == @sound_squares(piece)
  claim 0 <= result <= piece.area()
  claim never panics

  proof tiles_add_up(@tiles, piece)
  proof total_le(piece, (x, y) => layers(@tiles, x, y), (x, y) => Int(covers(@areas, x, y)))
  proof total_le(piece, (x, y) => Int(covers(@areas, x, y)), (x, y) => layers(@tiles, x, y))
  proof total_le(piece, (x, y) => layers(@tiles, x, y), (x, y) => Int(piece.covers(x, y)))
  proof shared_area_counts(piece, piece)
  @tiles.sum(tile => shared_area(tile, piece))
}

fn shared_area(tile: Rect, piece: Rect) -> Int { tile.intersection(piece)?.area() else 0 }

// A panel's clear areas cover just the square millimeters that no blemish does.
pub proof fn covers_what_is_sound(panel: Panel, areas: [Rect]) {
  require every spot: Rect {
    clear_areas.holds(areas, spot) == clear_areas.is_clear(panel, spot)
  }

  claim every x: Int, y: Int { covers(areas, x, y) == panel.is_sound_at(x, y) } by {
    if 0 <= x < max_side and 0 <= y < max_side {
      square = Rect { left: x, bottom: y, right: x + 1, top: y + 1 }
      prove clear_areas.holds(areas, square) == covers(areas, x, y)
      prove clear_areas.is_clear(panel, square) == panel.is_sound_at(x, y)
    }
  }
}
