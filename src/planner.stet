// Decides where to cut a part from, and in what order to make the cuts.
import ./clear_areas
import ./geometry { Length, max_side, Rect }
import ./panel { Panel }
import ./part { gives, Part }
import ./sawing { Blade, Cut, cut_beside, Layout, Side, uncut_sides }
import ./surface { covers, covers_what_is_sound, Surface, total_grows }
import ./ways { Way }

part proofs/planner

// Other requests wait for a search. This much takes about a second, and is enough for a full stock
// with one blemish on each panel, but only for about a hundred panels with sixteen.
pub const usual_effort_limit = 5_000_000

pub const max_area = max_side * max_side

// An offcut is kept if it has a clear square whose side is `min_side`.
pub data Shop { blade: Blade, min_side: Length }

pub type Plan { pub readonly panel: Panel, pub readonly part: Part, pub readonly layout: Layout }
  // The cuts start from the whole panel, and what they leave is the part.
  claim @layout.whole == @panel.size.outline() and gives(@panel, @layout.rest, @part)

  // No cut is needless. There's just one for each side of the part that isn't at the panel's edge.
  claim @layout.cuts.size == uncut_sides(@layout.whole, @layout.rest)

// This has an item for each cut, which is none if it only shaves an edge.
pub fn Plan.offcuts(self) -> List<Panel?> {
  @layout.cuts.map(cut => cut.offcut.map(place => @panel.piece(place)))
}

// A piece is worth its sound area times the area of its largest clear rectangle. That grows faster
// than the area does, so cutting into a large piece costs more than using up a small one.
//
// `surface` is that of the panel that the piece is in.
fn worth(piece: Rect, surface: Surface) -> Int {
  claim 0 <= result <= piece.area() * max_area

  // No clear rectangle is overlooked, whatever its shape.
  claim every spot: Rect {
    if piece.contains(spot) and clear_areas.holds(surface.areas, spot) {
      surface.sound_squares(piece) * spot.area() <= result
    }
  }

  // Nor is one made up.
  claim result == 0 or any spot: Rect {
    piece.contains(spot)
      and clear_areas.holds(surface.areas, spot)
      and surface.sound_squares(piece) * spot.area() == result
  }

  var largest = 0
  for done, area in surface.areas {
    invariant every earlier in surface.areas[..done] {
      every spot: Rect {
        if piece.contains(spot) and earlier.contains(spot) { spot.area() <= largest }
      }
    }

    clear = area.intersection(piece) else continue
    largest = max(largest, clear.area())
  }

  surface.sound_area(piece) * largest
}

pub fn worth_of(panel: Panel) -> Int { worth(panel.size.outline(), Surface(clear_areas.of(panel))) }

// Damaged area never adds to a piece's worth. However large a piece is, it's worth no more than
// another that has all of its sound square millimeters.
pub proof fn damage_adds_no_worth(panel: Panel, piece: Rect, other_panel: Panel, other: Rect) {
  require every x: Int, y: Int {
    if piece.covers(x, y) and panel.is_sound_at(x, y) {
      other.covers(x, y) and other_panel.is_sound_at(x, y)
    }
  }

  claim worth(piece, Surface(clear_areas.of(panel)))
    <= worth(other, Surface(clear_areas.of(other_panel)))

  worth_follows_what_is_sound(
    panel,
    piece,
    Surface(clear_areas.of(panel)),
    other_panel,
    other,
    Surface(clear_areas.of(other_panel)),
  )
}

// That goes for any blemish that the recorded ones already cover, and not just for a copy of one.
pub proof fn marking_again_changes_no_worth(
  panel: Panel,
  blemish: Rect,
  marked: Panel,
  piece: Rect,
) {
  require marked.is_marked(panel, blemish)
  require every x: Int, y: Int {
    if blemish.covers(x, y) { not panel.is_sound_at(x, y) }
  }

  claim worth(piece, Surface(clear_areas.of(marked)))
    == worth(piece, Surface(clear_areas.of(panel)))

  damage_adds_no_worth(panel, piece, marked, piece)
  damage_adds_no_worth(marked, piece, panel, piece)
}

// An offcut without one is scrap.
fn Shop.has_clear_square(self, piece: Rect, areas: [Rect]) -> Bool {
  areas.any(area => area.intersection(piece) is some(clear) and clear.shorter_side() >= @min_side)
}

// Whether a clear square of the shop's least size could be sawn from the panel.
pub spec fn Shop.is_usable(self, panel: Panel) -> Bool {
  any spot: Rect {
    spot.size().length >= @min_side
      and spot.size().width >= @min_side
      and clear_areas.is_clear(panel, spot)
  }
}

pub fn Shop.keeps(self, offcut: Panel) -> Bool {
  claim result == @is_usable(offcut)

  @has_clear_square(offcut.size.outline(), clear_areas.of(offcut))
}

// An order of cuts. Only the first is recorded, since the rest are the best order for what it
// leaves.
data Order { first: Cut?, kept_worth: Int, cut_count: Int }

// Tries every order of the cuts that free `spot` from `piece`. There are four cuts at most.
fn Shop.best_order(self, piece: Rect, spot: Rect, surface: Surface) -> Order {
  require piece.contains(spot)
  decreases piece.area()
  claim terminates
  claim 0 <= result.kept_worth <= piece.area() * max_area
    and 0 <= result.cut_count <= uncut_sides(piece, spot)
  claim if result.first is some(cut) {
    cut.piece == piece
      and cut.rest.contains(spot)
      and cut.is_made_by(@blade)
      and uncut_sides(cut.rest, spot) == uncut_sides(piece, spot) - 1
  } else {
    piece == spot
  }

  var best = Order { first: none, kept_worth: 0, cut_count: 0 }
  for side in Side.all {
    cut = cut_beside(piece, spot, side, @blade) else continue

    // allow(deep-input): each side is cut once at most.
    later = @best_order(cut.rest, spot, surface)
    offcut_worth = if cut.offcut is some(offcut) and @has_clear_square(offcut, surface.areas) {
      worth(offcut, surface)
    } else {
      0
    }

    kept_worth = offcut_worth + later.kept_worth
    if best.first is none or kept_worth > best.kept_worth {
      best = Order { first: cut, kept_worth, cut_count: later.cut_count + 1 }
    }
  }

  best
}

// Less is better: first the worth that the racks lose, and then the number of cuts.
data Cost { loss: Int, cut_count: Int }
Cost is Ordered

data Option { spot: Rect, cost: Cost }

// Adds the work that it takes to `effort`.
fn Shop.best_option(self, panel: Panel, part: Part, way: Way, edit effort: Int) -> Option? {
  claim if result is some(option) {
    way.gives(panel, option.spot, part)
  } else {
    every spot: Rect { not way.gives(panel, spot, part) }
  }

  // This spares most panels the search for clear areas.
  if not part.footprints(panel, way).any(size => size.fits_in(panel.size)) { return none }

  areas = clear_areas.of(panel)
  spots = part.spots(panel, areas, way)
  if spots.is_empty() { return none }

  add_effort(edit effort, spots, areas)
  surface = Surface(areas)
  outline = panel.size.outline()

  // Even a panel that's too small to have been kept counts, so that the smallest such goes first.
  panel_worth = worth(outline, surface)
  options = spots.map(spot => {
    order = @best_order(outline, spot, surface)
    Option { spot, cost: Cost { loss: panel_worth - order.kept_worth, cut_count: order.cut_count } }
  })

  options.min_by(option => option.cost)
}

// This stands apart so that it's the only sum that isn't proved to fit. A panel has few clear
// areas, and a search stops once it's past its limit.
fn add_effort(edit effort: Int, spots: [Rect], areas: [Rect]) { effort += spots.size * areas.size }

fn Shop.plan_at(self, panel: Panel, spot: Rect, part: Part) -> Plan {
  proved require gives(panel, spot, part)
  claim result.panel == panel and result.part == part and result.layout.is_made_by(@blade)
  claim result.layout.rest == spot

  surface = Surface(clear_areas.of(panel))
  var layout = Layout(panel.size.outline())
  while @best_order(layout.rest, spot, surface).first is some(cut) {
    invariant layout.cuts.size + uncut_sides(layout.rest, spot) == uncut_sides(layout.whole, spot)
    decreases uncut_sides(layout.rest, spot)

    layout.add(cut)
  }

  Plan { panel, part, layout }
}

// Returns the best plan and its panel's position in the list. Of equals, the smallest panel wins,
// and then the first. Past `effort_limit`, it settles for the best of the smaller panels.
pub fn Shop.choose(
  self,
  panels: [Panel],
  part: Part,
  way: Way = :usual,
  effort_limit: Int = usual_effort_limit,
) -> (Size, Plan)? {
  // Every search ends with an answer. `best_order` recurses just once for each side of the part.
  claim terminates
  claim never panics except ["deep recursion", add_effort]

  claim if result is some((index, plan)) {
    panels.get(index) == plan.panel
      and plan.part == part
      and way.allows(part, plan.layout.rest.size())
      and plan.layout.is_made_by(@blade)
  }

  // If any panel could give the part, there's a plan.
  claim if result is none {
    every panel in panels {
      every spot: Rect { not way.gives(panel, spot, part) }
    }
  }

  var best: (Size, Option)? = none, effort = 0
  smallest_first =
    List.filled_by(panels.size, i => i).sorted_by(i => panels[i].size.outline().area())
  for done, index in smallest_first {
    invariant if best is none {
      every i in smallest_first[..done] {
        every spot: Rect { not way.gives(panels[i], spot, part) }
      }
    }

    option = @best_option(panels[index], part, way, edit effort) else continue
    if best is not some((_, leader)) or option.cost < leader.cost { best = (index, option) }
    if effort > effort_limit { break }
  }

  (index, option) = try best
  (index, @plan_at(panels[index], option.spot, part))
}
