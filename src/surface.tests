import ./clear_areas
import ./fixtures { oak }
import ./geometry { Dimensions }

const size = Dimensions { length: 100, width: 100 }

fn square_with(blemishes: List<Rect>) -> Surface {
  Surface(clear_areas.of(oak(size.length, size.width, blemishes)))
}

expect square_with([]).sound_area(size.outline()) == 10_000
expect square_with([size.outline()]).sound_area(size.outline()) == 0

const along = Rect { left: 10, bottom: 40, right: 90, top: 50 }
const across = Rect { left: 40, bottom: 10, right: 50, top: 90 }

test "damage comes off once, where blemishes cross or one was recorded twice" {
  expect square_with([along, across, along]).sound_area(size.outline()) == 10_000 - 1_500
}

test "a piece loses only the damage that's on it" {
  piece = Rect { left: 60, bottom: 45, right: 100, top: 100 }
  expect square_with([along, across]).sound_area(piece) == 40 * 55 - 30 * 5
}

type Cell = Int where 0 <= it <= 90

test "each knot adds three tiles at most" (corners: [(Cell, Cell); 16]) {
  knots = corners.map(((x, y)) => Rect { left: x, bottom: y, right: x + 10, top: y + 10 })
  expect square_with(knots).tiles.size <= 1 + 3 * knots.size
}
