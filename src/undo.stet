// What's saved of a CUT or a JOB, so that it can be taken back.
import server/store
import ./geometry { Rect }
import ./panel { Label, max_blemishes, Panel, Stock }
import ./protocol { RequestId }

// A panel as it was when a plan took it.
pub data Taken { label: Label, panel: Panel }

// An offcut that was kept: its new label, the number of the panel that it's planned from, and where
// it lies on that panel.
pub data Remainder { label: Label, origin: Label, place: Rect }

// The panels are in the order that the plan took them.
pub data SavedPlan { taken: List<Taken>, remainders: List<Remainder>, is_undone: Bool = false }
  where every i in 0..remainders.size {
    every j in 0..i { remainders[j].label != remainders[i].label }
  }

pub type Plans = store.Table<RequestId, SavedPlan, store.OnDisk>

pub spec fn SavedPlan.takes(self, label: Label) -> Bool {
  any taken in @taken { taken.label == label }
}

pub spec fn SavedPlan.makes(self, label: Label) -> Bool {
  any remainder in @remainders { remainder.label == label }
}

// Whether the plan lists just the panels that left the stock, and their remainders that came into
// it.
pub spec fn SavedPlan.records(self, before: Stock, after: Stock) -> Bool {
  not @is_undone
    and (every taken in @taken {
      before.row(taken.label) == taken.panel and after.row(taken.label) is none
    })
    and (every remainder in @remainders {
      before.row(remainder.label) is none
        and after.row(remainder.label) is some(stocked)
        and any taken in @taken {
          taken.label == remainder.origin and taken.panel.has_piece_at(remainder.place, stocked)
        }
    })
    and @leaves_others_alone(before, after)
}

spec fn SavedPlan.leaves_others_alone(self, before: Stock, after: Stock) -> Bool {
  every other: Label {
    if not @takes(other) and not @makes(other) { after.row(other) == before.row(other) }
  }
}

// Whether the plan's panels have come back, its new labels have left, and nothing else has changed.
pub spec fn SavedPlan.is_taken_back(self, before: Stock, after: Stock) -> Bool {
  not @is_undone
    and (every taken in @taken {
      before.row(taken.label) is none
        and after.row(taken.label) is some(panel)
        and @is_restored(taken, panel, before)
    })
    and (every remainder in @remainders {
      before.row(remainder.label) is not none and after.row(remainder.label) is none
    })
    and @leaves_others_alone(before, after)
}

// Whether it's the panel that was taken, with just its own blemishes and those of its remainders.
spec fn SavedPlan.is_restored(self, taken: Taken, panel: Panel, stock: Stock) -> Bool {
  panel == Panel { ..taken.panel, blemishes: panel.blemishes }
    and (every blemish in taken.panel.blemishes { panel.blemishes.has(blemish) })
    and @has_every_blemish(taken, panel, stock)
}

spec fn SavedPlan.has_every_blemish(self, taken: Taken, panel: Panel, stock: Stock) -> Bool {
  opaque

  every x: Int, y: Int {
    panel.is_blemished_at(x, y)
      == (taken.panel.is_blemished_at(x, y)
        or any remainder in @remainders { remainder.blemishes(taken, x, y, stock) })
  }
}

// Whether the remainder has a blemish at that position on the panel.
spec fn Remainder.blemishes(self, taken: Taken, x: Int, y: Int, stock: Stock) -> Bool {
  @origin == taken.label
    and stock.row(@label) is some(stocked)
    and stocked.is_blemished_at(x - @place.left, y - @place.bottom)
}

// The limit is README.md's, and is written out so that a slip in the code's can't change it.
pub spec fn SavedPlan.is_too_late(self, stock: Stock) -> Bool {
  @is_undone
    or (any remainder in @remainders { stock.row(remainder.label) is none })
    or any taken in @taken {
      taken.panel.blemishes.size + @remainders.sum(it => it.count_new(taken, stock)) > 16
    }
}

// How many blemishes the remainder would add to the panel.
spec fn Remainder.count_new(self, taken: Taken, stock: Stock) -> Int {
  stocked = stock.row(@label) else return 0
  if @origin != taken.label { return 0 }
  stocked.blemishes.count(blemish => is_new(blemish, @place, taken.panel))
}

// Whether a blemish of the remainder at `place` is within none of the panel's.
spec fn is_new(blemish: Rect, place: Rect, panel: Panel) -> Bool {
  not any known in panel.blemishes {
    known.left <= place.left + blemish.left
      and known.bottom <= place.bottom + blemish.bottom
      and place.left + blemish.right <= known.right
      and place.bottom + blemish.top <= known.top
  }
}

// The panels as they go back in stock. Returns none if it's too late for that.
pub fn SavedPlan.panels_back(self, stock: Stock) -> List<Taken>? {
  claim (result is none) == @is_too_late(stock)
  claim if result is some(back) {
    back.size == @taken.size and every i, taken in @taken {
      back[i].label == taken.label and @is_restored(taken, back[i].panel, stock)
    }
  }

  if @is_undone or not @remainders.all(remainder => stock.has(remainder.label)) { return none }

  var back = List<Taken>()
  for taken in @taken {
    blemishes = taken.panel.blemishes + @new_blemishes(taken, stock)
    if blemishes.size > max_blemishes { return none }
    back.push(Taken { ..taken, panel: Panel { ..taken.panel, blemishes } })
  }

  back
}

// What has been marked on the panel's remainders since they were planned.
fn SavedPlan.new_blemishes(self, taken: Taken, stock: Stock) -> List<Rect> {
  claim result.size == @remainders.sum(it => it.count_new(taken, stock))
  claim every x: Int, y: Int {
    if not taken.panel.is_blemished_at(x, y) {
      (any blemish in result { blemish.covers(x, y) })
        == any remainder in @remainders { remainder.blemishes(taken, x, y, stock) }
    }
  }

  var found = List<Rect>()
  for remainder in @remainders {
    if remainder.origin != taken.label { continue }
    stocked = stock.get(remainder.label) else panic("it's in stock")
    found += blemishes_to_add(taken.panel, stocked, remainder.place)
  }

  found
}

// A remainder's blemishes, measured from the corner of the panel that it lies on. Each that it
// inherited is within one of the panel's, so it's left out.
fn blemishes_to_add(panel: Panel, stocked: Panel, place: Rect) -> List<Rect> {
  claim result.size == stocked.blemishes.count(blemish => is_new(blemish, place, panel))
  claim every x: Int, y: Int {
    if not panel.is_blemished_at(x, y) {
      (any blemish in result { blemish.covers(x, y) })
        == stocked.is_blemished_at(x - place.left, y - place.bottom)
    }
  }

  placed = stocked.blemishes.map(blemish => blemish.placed_in(place))
  prove every x: Int, y: Int {
    (any blemish in placed { blemish.covers(x, y) })
      == stocked.is_blemished_at(x - place.left, y - place.bottom)
  }

  placed.filter(blemish => not panel.blemishes.any(known => known.contains(blemish)))
}
