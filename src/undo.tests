import ./fixtures { oak }
import ./geometry { Offset }

fn spot(x: Offset, y: Offset) -> Rect { Rect { left: x, bottom: y, right: x + 20, top: y + 20 } }

// The remainder has half of this blemish.
const old_knot = spot(390, 200)

const offcut = Rect { left: 400, bottom: 100, right: 1200, top: 400 }

fn sheet(blemishes: [Rect] = [old_knot]) -> Panel { oak(1200, 400, blemishes) }

// It took panels 2 and 1, and made label 3 from panel 1.
fn sample_plan() -> SavedPlan {
  SavedPlan {
    taken: [Taken { label: Label(2), panel: sheet() }, Taken { label: Label(1), panel: sheet() }],
    remainders: [Remainder { label: Label(3), origin: Label(1), place: offcut }],
  }
}

// Label 3 has been moved, and given these marks.
fn stock_with(marks: [Rect]) -> Stock {
  var piece = Panel { ..sheet().piece(offcut), rack: "B" }, stock: Stock = store.Table()
  for mark in marks { piece.mark(mark) }
  stock.insert(Label(3), piece)
  stock
}

test "the panels go back as they were, unless the plan is undone or a label is gone" {
  expect sample_plan().panels_back(stock_with([])) == sample_plan().taken
  expect SavedPlan { ..sample_plan(), is_undone: true }.panels_back(stock_with([])) is none
  expect sample_plan().panels_back(store.Table()) is none
}

test "a new label's marks go back on its own panel, unless that already had them" {
  within_old_knot = Rect { left: 0, bottom: 105, right: 5, top: 110 }
  back = sample_plan().panels_back(stock_with([spot(0, 100), within_old_knot, spot(780, 280)]))
  expect back == [
    Taken { label: Label(2), panel: sheet() },
    Taken { label: Label(1), panel: sheet([old_knot, spot(400, 200), spot(1180, 380)]) },
  ]
}

test "it's too late if a panel would have over sixteen blemishes" {
  var plan = sample_plan()
  plan.taken[1].panel.mark(spot(0, 0))
  marks = List.filled_by(15, i => spot(100 + i * 30, 0))
  expect plan.panels_back(stock_with(marks[..14])).map(back => back[1].panel.blemishes.size) == 16
  expect plan.panels_back(stock_with(marks)) is none
}
