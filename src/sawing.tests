const sheet = Rect { left: 0, bottom: 0, right: 100, top: 50 }

test "the blade runs outside the part" {
  part = Rect { left: 20, bottom: 10, right: 60, top: 30 }
  expect cut_beside(sheet, part, :left, 3)?.kerf == Rect { ..sheet, left: 17, right: 20 }
  expect cut_beside(sheet, part, :right, 3)?.kerf == Rect { ..sheet, left: 60, right: 63 }
  expect cut_beside(sheet, part, :bottom, 3)?.kerf == Rect { ..sheet, bottom: 7, top: 10 }
  expect cut_beside(sheet, part, :top, 3)?.kerf == Rect { ..sheet, bottom: 30, top: 33 }
}

test "a margin that's no wider than the blade leaves only dust" {
  margin = each(1..=4)
  part = Rect { left: margin, bottom: margin, right: 100 - margin, top: 50 - margin }
  cut = cut_beside(sheet, part, each(Side.all), 3) else panic("there's a margin")
  expect (cut.offcut is none) == (margin <= 3)
}

expect cut_beside(sheet, sheet, each(Side.all), 3) is none

test "a cut on each side frees the part" {
  part = Rect { left: 20, bottom: 10, right: 60, top: 30 }
  var layout = Layout(sheet)
  for side in Side.all {
    layout.add(cut_beside(layout.rest, part, side, 3) else panic("no cut"))
  }

  expect layout.rest == part
  expect layout.cuts.map(cut => cut.offcut?.area() else 0) == [17 * 50, 37 * 50, 40 * 7, 40 * 17]
}
