// Anchors the words that the claims use to numbers that were worked out by hand.
const shelf = Rect { left: 10, bottom: 20, right: 610, top: 420 }

expect shelf.size() == Dimensions { length: 600, width: 400 }
expect shelf.size().turned() == Dimensions { length: 400, width: 600 }
expect shelf.size().at(10, 20) == shelf
expect shelf.area() == 240_000

expect Rect { left: 1, bottom: 2, right: 6, top: 9 }.placed_in(shelf)
  == Rect { left: 11, bottom: 22, right: 16, top: 29 }

test "a rectangle contains itself, but nothing that sticks out by a millimeter" {
  expect shelf.contains(shelf)
  expect not shelf.contains(
    each(
      Rect { ..shelf, left: 9 },
      Rect { ..shelf, bottom: 19 },
      Rect { ..shelf, right: 611 },
      Rect { ..shelf, top: 421 },
    )
  )
}
