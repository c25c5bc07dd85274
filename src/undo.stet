// What's saved of a CUT or a JOB, so that it can be taken back.
import server/store
import ./geometry { Rect }
import ./panel { Label, max_blemishes, Panel, Stock }
import ./protocol { RequestId }

// A panel as it was when a plan took it.
pub data Taken { label: Label, panel: Panel }

// A new label, the number of the panel that it's planned from, and where it lies on that panel.
pub data Remainder { label: Label, origin: Label, place: Rect }

// The panels are in the order that the plan took them.
pub data SavedPlan { taken: List<Taken>, remainders: List<Remainder>, is_undone: Bool = false }

pub type Plans = store.Table<RequestId, SavedPlan, store.OnDisk>

// The panels as they go back in stock. Returns none if it's too late for that.
pub fn SavedPlan.panels_back(self, stock: Stock) -> List<Taken>? {
  if @is_undone or not @remainders.all(remainder => stock.has(remainder.label)) { return none }

  var back = List<Taken>()
  for taken in @taken {
    blemishes = taken.panel.blemishes + @new_blemishes(taken, stock)
    if blemishes.size > max_blemishes { return none }
    back.push(Taken { ..taken, panel: Panel { ..taken.panel, blemishes } })
  }

  back
}

// What has been marked on the panel's remainders since, measured from the panel's own corner. Each
// blemish that they inherited lies within one of the panel's, so it's left out.
fn SavedPlan.new_blemishes(self, taken: Taken, stock: Stock) -> List<Rect> {
  var found = List<Rect>()
  for remainder in @remainders {
    if remainder.origin != taken.label { continue }
    piece = stock.get(remainder.label) else panic("it's in stock")
    for blemish in piece.blemishes {
      placed = blemish.placed_in(remainder.place)
      if not taken.panel.blemishes.any(known => known.contains(placed)) { found.push(placed) }
    }
  }

  found
}
