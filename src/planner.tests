import ./fixtures { oak, rect, usual_shop }
import ./geometry { Dimensions, Offset }

const shelf = Part { material: "oak", size: Dimensions { length: 600, width: 400 }, grain: :length }

fn chosen(panels: [Panel]) -> Size? { usual_shop.choose(panels, shelf)?.0 }

fn layout_on(panel: Panel, part: Part = shelf) -> Layout {
  (_, plan) = usual_shop.choose([panel], part) else panic("it doesn't fit")
  plan.layout
}

fn offcuts(layout: Layout) -> List<Rect> { layout.cuts.filter_map(cut => cut.offcut) }

test "an exact fit is used first, and needs no cuts" {
  expect chosen([oak(2440, 1220), oak(601, 400), oak(600, 400), oak(900, 400)]) == 2
  expect layout_on(oak(600, 400)).cuts.is_empty()
}

test "a near fit is used before a sheet or a long strip is cut into" {
  expect chosen([oak(2440, 1220), oak(2440, 400), oak(650, 450)]) == 2
}

test "a slightly larger panel wins if it leaves a remainder in place of scrap" {
  expect chosen([oak(699, 499), oak(900, 400)]) == 1
}

test "of two like panels the first is used, unless the other is blemished" {
  expect chosen([oak(900, 400), oak(900, 400)]) == 0
  expect chosen([oak(900, 400), oak(900, 400, [rect(20, 20, 850, 200)])]) == 1
}

test "a knotty strip is used before a clean one, though its largest clear rectangle is narrow" {
  block = Part { ..shelf, size: Dimensions { length: 100, width: 150 } }
  strips = [oak(2400, 150), oak(2400, 150, [rect(40, 40, 1200, 95)])]
  expect usual_shop.choose(strips, block)?.0 == 1
}

test "there's no plan if every panel is too small, too blemished or has the wrong grain" {
  expect chosen([]) is none
  expect chosen([oak(599, 900), oak(400, 600), oak(900, 500, [rect(9, 9, 450, 250)])]) is none
}

test "the cuts are ordered to leave one large remainder" {
  expect offcuts(layout_on(oak(2440, 1220))) == [rect(1837, 1220, 603, 0), rect(600, 817, 0, 403)]
  expect offcuts(layout_on(oak(800, 2000))) == [rect(800, 1597, 0, 403), rect(197, 400, 603, 0)]
}

test "the part is cut where that puts a blemish in the scrap" {
  layout = layout_on(oak(2000, 450, [rect(30, 30, 1700, 10)]))
  expect layout.rest == rect(600, 400, 1400, 50)
  expect offcuts(layout) == [rect(1397, 450, 0, 0), rect(600, 47, 1400, 0)]
}

test "a part can come from between four blemished edges" {
  edges = [rect(50, 500, 0, 0), rect(50, 500, 650, 0), rect(700, 50, 0, 0), rect(700, 50, 0, 450)]
  layout = layout_on(oak(700, 500, edges))
  expect layout.rest == rect(600, 400, 50, 50) and layout.cuts.size == 4
}

test "a part that needs no grain is turned if that saves material" {
  expect layout_on(oak(1500, 600), Part { ..shelf, grain: none }).rest == rect(400, 600, 0, 0)
}

test "an offcut is kept only if it has a clear square of the least size" {
  expect usual_shop.keeps(oak(100, 100)) and not usual_shop.keeps(oak(2000, 99))
  expect usual_shop.keeps(oak(200, 100, [rect(1, 1, 99, 50)]))
  expect not usual_shop.keeps(oak(200, 100, [rect(2, 1, 99, 50)]))
}

test "a search that runs out of effort settles for the smallest panel that fits" {
  panels = [oak(900, 400), oak(500, 500), oak(699, 499), oak(650, 450, [rect(9, 9, 300, 200)])]
  expect usual_shop.choose(panels, shelf, effort_limit: 0)?.0 == 2
  expect chosen(panels) == 0
}

test "the usual effort finds the best panel behind a hundred that have sixteen knots each" {
  set_time_limit(120s)
  knots = List.filled_by(16, i => rect(20, 20, Offset(50 + i * 70), Offset(30 + i * 7 % 16 * 47)))
  block = Part { ..shelf, size: Dimensions { length: 10, width: 10 } }

  // This is the largest, so it's searched last, and the block is all that it's good for.
  ruined = oak(1300, 800, [rect(1290, 800, 10, 0), rect(10, 790, 0, 10)])
  expect usual_shop.choose(List.filled(100, oak(1200, 800, knots)) + [ruined], block)?.0 == 100
}
