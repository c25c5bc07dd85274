// Finds where a panel is free of blemishes.
import ./geometry { Rect }
import ./panel { Panel }

// Whether `spot` lies on the panel and has none of its blemishes.
pub spec fn is_clear(panel: Panel, spot: Rect) -> Bool {
  panel.size.outline().contains(spot)
    and every blemish in panel.blemishes { not spot.overlaps(blemish) }
}

pub spec fn holds(areas: [Rect], spot: Rect) -> Bool {
  any area in areas { area.contains(spot) }
}

// Returns each clear rectangle that can't be made any larger. They may overlap one another.
pub fn of(panel: Panel) -> List<Rect> {
  claim every spot: Rect { holds(result, spot) == is_clear(panel, spot) }

  var areas: List<Rect> = [panel.size.outline()]
  for blemish in panel.blemishes { areas = avoiding(areas, blemish) }

  areas
}

fn avoiding(areas: [Rect], blemish: Rect) -> List<Rect> {
  claim every spot: Rect {
    holds(result, spot) == (holds(areas, spot) and not spot.overlaps(blemish))
  }

  var smaller = areas.filter(area => not area.overlaps(blemish))
  for done, area in areas {
    invariant every spot: Rect {
      holds(smaller, spot)
        == (not spot.overlaps(blemish) and any i in 0..areas.size {
          areas[i].contains(spot) and (i < done or not areas[i].overlaps(blemish))
        })
    }

    if area.overlaps(blemish) { add_around(edit smaller, area, blemish) }
  }

  smaller
}

// Adds what's left of `area` on each side of a blemish.
fn add_around(edit areas: List<Rect>, area: Rect, blemish: Rect) {
  require area.overlaps(blemish)
  claim every spot: Rect {
    holds(areas, spot)
      == (holds(old areas, spot) or (area.contains(spot) and not spot.overlaps(blemish)))
  }

  if area.left < blemish.left { add(edit areas, Rect { ..area, right: blemish.left }) }
  if blemish.right < area.right { add(edit areas, Rect { ..area, left: blemish.right }) }
  if area.bottom < blemish.bottom { add(edit areas, Rect { ..area, top: blemish.bottom }) }
  if blemish.top < area.top { add(edit areas, Rect { ..area, bottom: blemish.top }) }
}

// Keeps no area that's inside another, or the list could grow fourfold with each blemish.
fn add(edit areas: List<Rect>, area: Rect) {
  claim every spot: Rect {
    holds(areas, spot) == (holds(old areas, spot) or area.contains(spot))
  }

  if areas.any(other => other.contains(area)) { return }
  areas.retain(other => not area.contains(other))
  areas.push(area)
}
