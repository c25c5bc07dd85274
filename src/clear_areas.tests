import ./fixtures { oak }

const whole = Rect { left: 0, bottom: 0, right: 9, top: 9 }

expect of(oak(9, 9, [])) == [whole]
expect of(oak(9, 9, [whole])).is_empty()

test "a knot leaves a clear area on each side" {
  expect of(oak(9, 9, [Rect { left: 2, bottom: 3, right: 4, top: 7 }])) == [
    Rect { ..whole, right: 2 },
    Rect { ..whole, left: 4 },
    Rect { ..whole, top: 3 },
    Rect { ..whole, bottom: 7 },
  ]
}

type Cell = Int where 0 <= it < 9

test "no area is inside another" (knots: [(Cell, Cell); 6]) {
  areas =
    of(oak(9, 9, knots.map(((x, y)) => Rect { left: x, bottom: y, right: x + 1, top: y + 1 })))
  for area in areas { expect areas.count(other => other.contains(area)) == 1 }
}
