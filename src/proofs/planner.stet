// Why a piece's worth depends only on what's sound in it.
part of planner

proof fn worth_follows_what_is_sound(
  panel: Panel,
  piece: Rect,
  surface: Surface,
  other_panel: Panel,
  other: Rect,
  other_surface: Surface,
) {
  require every spot: Rect {
    clear_areas.holds(surface.areas, spot) == clear_areas.is_clear(panel, spot)
  }

  require every spot: Rect {
    clear_areas.holds(other_surface.areas, spot) == clear_areas.is_clear(other_panel, spot)
  }

  require every x: Int, y: Int {
    if piece.covers(x, y) and panel.is_sound_at(x, y) {
      other.covers(x, y) and other_panel.is_sound_at(x, y)
    }
  }

  claim worth(piece, surface) <= worth(other, other_surface)

  covers_what_is_sound(panel, surface.areas)
  covers_what_is_sound(other_panel, other_surface.areas)
  total_grows(
    piece,
    (x, y) => Int(covers(surface.areas, x, y)),
    other,
    (x, y) => Int(covers(other_surface.areas, x, y)),
  )

  // Each clear rectangle of the piece is a clear rectangle of the other too.
  prove every spot: Rect {
    if piece.contains(spot) and clear_areas.holds(surface.areas, spot) {
      surface.sound_squares(piece) * spot.area() <= worth(other, other_surface)
    }
  } by {
    clear_means_sound(panel, spot)
    clear_means_sound(other_panel, spot)
  }
}

proof fn clear_means_sound(panel: Panel, spot: Rect) {
  claim clear_areas.is_clear(panel, spot) == every x: Int, y: Int {
    if spot.covers(x, y) { panel.is_sound_at(x, y) }
  }
}
