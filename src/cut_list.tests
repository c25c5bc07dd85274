import server/store
import ./fixtures { oak, usual_shop }
import ./geometry { Dimensions, Length, Offset, Rect }
import ./jobs { Job, Source }
import ./panel { Label }

// Oak strips that are 400 wide, numbered from 1.
fn strips(lengths: [Length]) -> Stock {
  var stock: Stock = store.Table()
  for i, length in lengths { stock.insert(Label(i + 1), oak(length, 400)) }

  stock
}

fn oak_item(length: Length, count: Count = 1, width: Length = 400) -> Item {
  Item { part: Part { material: "oak", size: Dimensions { length, width }, grain: :length }, count }
}

fn sources(lengths: [Length], items: [Item]) -> List<Source> {
  plan(usual_shop, strips(lengths), items).map(step => step.source)
}

test "parts are planned largest first, and equal areas in the list's order" {
  items = [oak_item(200), oak_item(300, 2), oak_item(400, width: 200), oak_item(600)]
  expect plan(usual_shop, strips([2400]), items).map(step => step.item) == [3, 1, 1, 0, 2]
}

test "a part can come from an earlier part's offcut, which is then no longer loose" {
  steps = plan(usual_shop, strips([1200]), [oak_item(300), oak_item(600)])
  expect steps.map(step => step.source) == [:stocked(Label(1)), :offcut(0, 0)]
  expect loose_offcuts(steps).map(offcut => (offcut.source, offcut.panel.size.length))
    == [(:offcut(1, 0), 294)]
}

test "in a tie, an offcut ranks after a numbered panel, and after an older offcut" {
  expect sources([903, 903, 300], [oak_item(600, 2), oak_item(300, 3)])
    == [:stocked(Label(1)), :stocked(Label(2)), :stocked(Label(3)), :offcut(0, 0), :offcut(1, 0)]
}

test "a part is cut from any offcut that it fits, even one that's too small to label" {
  items = [oak_item(600), oak_item(50)]
  expect missing(items, plan(usual_shop, strips([652]), items)) == [0, 1]
  expect missing(items, plan(usual_shop, strips([each(653, 702, 703)]), items)) == [0, 0]
}

test "planning goes on without a part that can't be had" {
  items = [oak_item(1300), oak_item(500, 4), oak_item(150)]
  expect missing(items, plan(usual_shop, strips([1200]), items)) == [1, 2, 0]
  expect missing(items, plan(usual_shop, strips([]), items)) == [1, 4, 1]
}

test "steps are grouped by their panels in order of first use, and still name the right offcuts" {
  planned = plan(usual_shop, strips([1509, 1403]), [
    oak_item(200),
    oak_item(300),
    oak_item(400),
    oak_item(900),
    oak_item(1000),
  ])
  expect planned.map(step => step.item) == [4, 3, 2, 1, 0]

  job = Job(planned)
  expect job.fetched() == [Label(2), Label(1)]
  expect job.steps.map(step => (step.item, step.source)) == [
    (4, :stocked(Label(2))),
    (2, :offcut(0, 0)),
    (3, :stocked(Label(1))),
    (1, :offcut(2, 0)),
    (0, :offcut(3, 0)),
  ]
}

test "a job's search looks past any number of panels that can't give the part" {
  knots = List.filled_by(16, i => Rect {
    left: Offset(50 * i),
    bottom: 9,
    right: Offset(50 * i + 1),
    top: 10,
  })

  var stock = strips(List.filled(300, Length(800)) + [2400])
  for label in 1..=300 {
    _ = stock.update(Label(label), panel => { panel.blemishes = knots })
  }

  items: CutList = [oak_item(50, 40)]
  expect missing(items, plan(usual_shop, stock, items)) == [0]
}

test "forty parts each find the best of a full stock of clean panels" {
  set_time_limit(120s)

  // The smaller panels would leave scrap, so a search that settles would lose more.
  stock = strips(List.filled(9_960, Length(702)) + List.filled(40, Length(703)))
  expect plan(usual_shop, stock, [oak_item(600, 40)])
    .all(step => step.plan.panel.size.length == 703)
}
