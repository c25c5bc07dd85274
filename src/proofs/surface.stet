// Why adding up the areas of tiles is the same as counting their square millimeters.
part of surface

proof fn total_le(piece: Rect, f: fn(Int, Int) -> Int, g: fn(Int, Int) -> Int) {
  require every x: Int, y: Int {
    if piece.covers(x, y) { f(x, y) <= g(x, y) }
  }

  claim piece.total(f) <= piece.total(g)
}

proof fn run_adds_up(from: Int, to: Int, low: Int, high: Int, amount: Int, f: fn(Int) -> Int) {
  require every i in from..to {
    f(i) == if low <= i < high { amount } else { 0 }
  }

  decreases to - from
  claim range_list(from, to).sum(f) == max(min(to, high) - max(from, low), 0) * amount

  if from < to { run_adds_up(from, to - 1, low, high, amount, f) }
}

proof fn shared_area_counts(tile: Rect, piece: Rect) {
  claim shared_area(tile, piece) == piece.total((x, y) => Int(tile.covers(x, y)))

  width = max(min(piece.top, tile.top) - max(piece.bottom, tile.bottom), 0)
  prove every x in piece.left..piece.right {
    range_list(piece.bottom, piece.top).sum(y => Int(tile.covers(x, y)))
      == if tile.left <= x < tile.right { width } else { 0 }
  } by {
    run_adds_up(
      piece.bottom,
      piece.top,
      tile.bottom,
      tile.top,
      Int(tile.left <= x < tile.right),
      y => Int(tile.covers(x, y)),
    )
  }

  run_adds_up(
    piece.left,
    piece.right,
    tile.left,
    tile.right,
    width,
    x => range_list(piece.bottom, piece.top).sum(y => Int(tile.covers(x, y))),
  )
}

proof fn tiles_add_up(tiles: [Rect], piece: Rect) {
  claim tiles.sum(tile => shared_area(tile, piece)) == piece.total((x, y) => layers(tiles, x, y))

  if tiles.last() is some(last) {
    earlier = tiles[..tiles.size - 1]
    tiles_add_up(earlier, piece)
    shared_area_counts(last, piece)
    totals_add(
      piece,
      (x, y) => layers(earlier, x, y),
      (x, y) => Int(last.covers(x, y)),
      (x, y) => layers(tiles, x, y),
    )
  }
}

proof fn totals_add(
  piece: Rect,
  f: fn(Int, Int) -> Int,
  g: fn(Int, Int) -> Int,
  both: fn(Int, Int) -> Int,
) {
  require every x: Int, y: Int { both(x, y) == f(x, y) + g(x, y) }
  claim piece.total(both) == piece.total(f) + piece.total(g)
}

pub proof fn total_grows(piece: Rect, f: fn(Int, Int) -> Int, other: Rect, g: fn(Int, Int) -> Int) {
  require every x: Int, y: Int {
    (if piece.covers(x, y) { f(x, y) } else { 0 }) <= if other.covers(x, y) { g(x, y) } else { 0 }
  }

  claim piece.total(f) <= other.total(g)

  whole = Rect { left: 0, bottom: 0, right: max_side, top: max_side }
  total_within(whole, piece, f)
  total_within(whole, other, g)
  total_le(
    whole,
    (x, y) => if piece.covers(x, y) { f(x, y) } else { 0 },
    (x, y) => if other.covers(x, y) { g(x, y) } else { 0 },
  )
}

proof fn total_within(whole: Rect, piece: Rect, f: fn(Int, Int) -> Int) {
  require whole.contains(piece)
  claim piece.total(f) == whole.total((x, y) => if piece.covers(x, y) { f(x, y) } else { 0 })

  prove every x in whole.left..whole.right {
    range_list(whole.bottom, whole.top).sum(y => if piece.covers(x, y) { f(x, y) } else { 0 })
      == if piece.left <= x < piece.right {
        range_list(piece.bottom, piece.top).sum(y => f(x, y))
      } else {
        0
      }
  } by {
    if piece.left <= x < piece.right {
      sum_within(
        whole.bottom,
        whole.top,
        piece.bottom,
        piece.top,
        y => f(x, y),
        y => if piece.covers(x, y) { f(x, y) } else { 0 },
      )
    }
  }

  sum_within(
    whole.left,
    whole.right,
    piece.left,
    piece.right,
    x => range_list(piece.bottom, piece.top).sum(y => f(x, y)),
    x => range_list(whole.bottom, whole.top).sum(y => if piece.covers(x, y) { f(x, y) } else { 0 }),
  )
}

proof fn sum_within(
  from: Int,
  to: Int,
  low: Int,
  high: Int,
  f: fn(Int) -> Int,
  padded: fn(Int) -> Int,
) {
  require from <= low <= high <= to
  require every i in from..to {
    padded(i) == if low <= i < high { f(i) } else { 0 }
  }

  claim range_list(from, to).sum(padded) == range_list(low, high).sum(f)

  range_list_join(from, low, to)
  range_list_join(low, high, to)
}
