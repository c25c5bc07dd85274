// Straight cuts that free a part from a panel. Every rectangle is placed on the uncut panel.
import ./geometry { Rect }

pub type Blade = Int where 1 <= it <= 20  // How wide a strip the saw turns to dust.

pub type Side = left | right | bottom | top

// One pass of the saw, which splits `piece` into the kerf and what's on either side of it.
pub type Cut {
  pub readonly piece: Rect,
  pub readonly side: Side,  // The side of the part that the blade runs along.
  pub readonly kerf: Rect,
  pub readonly offcut: Rect?,  // This is none if the blade only shaves the piece's edge.
  pub readonly rest: Rect,     // This still holds the part.
}
  claim @piece.area() == @rest.area() + @removed_area()
  claim every x: Int, y: Int {
    layers(@piece, x, y) == layers(@rest, x, y) + @removed_layers(x, y)
  }

  // The blade runs from one edge of the piece to the opposite one.
  claim match @side {
    :left | :right => @kerf.bottom == @piece.bottom and @kerf.top == @piece.top
    :bottom | :top => @kerf.left == @piece.left and @kerf.right == @piece.right
  }

  // On the side that's named, the kerf comes first and then the offcut.
  claim adjoins(@rest, @side, @kerf)
  claim if @offcut is some(offcut) { adjoins(@kerf, @side, offcut) }

// Whether `next` lies right against that side of `rect`, along the whole of it.
spec fn adjoins(rect: Rect, side: Side, next: Rect) -> Bool {
  is_level = next.bottom == rect.bottom and next.top == rect.top
  is_plumb = next.left == rect.left and next.right == rect.right
  match side {
    :left => is_level and next.right == rect.left
    :right => is_level and next.left == rect.right
    :bottom => is_plumb and next.top == rect.bottom
    :top => is_plumb and next.bottom == rect.top
  }
}

spec fn layers(rect: Rect, x: Int, y: Int) -> Int {
  if rect.covers(x, y) { 1 } else { 0 }
}

spec fn Cut.removed_layers(self, x: Int, y: Int) -> Int {
  layers(@kerf, x, y) + if @offcut is some(offcut) { layers(offcut, x, y) } else { 0 }
}

pub spec fn Cut.removed_area(self) -> Int { @kerf.area() + (@offcut?.area() else 0) }

spec fn Cut.thickness(self) -> Int {
  if @side is :left | :right { @kerf.right - @kerf.left } else { @kerf.top - @kerf.bottom }
}

// The kerf is as wide as the blade, unless some of the blade is past the piece's edge.
pub spec fn Cut.is_made_by(self, blade: Blade) -> Bool {
  @thickness() == blade or (@thickness() < blade and @offcut is none)
}

// The width of the widest straight strip that fits between two rectangles.
spec fn gap(a: Rect, b: Rect) -> Int {
  max(max(a.left - b.right, b.left - a.right), max(a.bottom - b.top, b.bottom - a.top))
}

// How many sides of the part aren't yet at the edge of the piece that holds it.
pub spec fn uncut_sides(piece: Rect, part: Rect) -> Int {
  (if piece.left < part.left { 1 } else { 0 })
    + (if part.right < piece.right { 1 } else { 0 })
    + (if piece.bottom < part.bottom { 1 } else { 0 })
    + (if part.top < piece.top { 1 } else { 0 })
}

// Returns none if that side of the part is already at the piece's edge.
pub fn cut_beside(piece: Rect, part: Rect, side: Side, blade: Blade) -> Cut? {
  require piece.contains(part)
  claim if result is some(cut) {
    cut.piece == piece and cut.side == side and cut.rest.contains(part)
  }

  claim if result is some(cut) {
    cut.is_made_by(blade) and uncut_sides(cut.rest, part) == uncut_sides(piece, part) - 1
  }

  // The blade can pass between the part and the offcut without eating into either.
  claim if result is some(cut) and cut.offcut is some(offcut) { gap(part, offcut) >= blade }

  match side {
    :left if piece.left < part.left => {
      edge = max(part.left - blade, piece.left)
      offcut: Rect? = if piece.left < edge { Rect { ..piece, right: edge } } else { none }
      kerf = Rect { ..piece, left: edge, right: part.left }
      Cut { piece, side, kerf, offcut, rest: Rect { ..piece, left: part.left } }
    }
    :right if part.right < piece.right => {
      edge = min(part.right + blade, piece.right)
      offcut: Rect? = if edge < piece.right { Rect { ..piece, left: edge } } else { none }
      kerf = Rect { ..piece, left: part.right, right: edge }
      Cut { piece, side, kerf, offcut, rest: Rect { ..piece, right: part.right } }
    }
    :bottom if piece.bottom < part.bottom => {
      edge = max(part.bottom - blade, piece.bottom)
      offcut: Rect? = if piece.bottom < edge { Rect { ..piece, top: edge } } else { none }
      kerf = Rect { ..piece, bottom: edge, top: part.bottom }
      Cut { piece, side, kerf, offcut, rest: Rect { ..piece, bottom: part.bottom } }
    }
    :top if part.top < piece.top => {
      edge = min(part.top + blade, piece.top)
      offcut: Rect? = if edge < piece.top { Rect { ..piece, bottom: edge } } else { none }
      kerf = Rect { ..piece, bottom: part.top, top: edge }
      Cut { piece, side, kerf, offcut, rest: Rect { ..piece, top: part.top } }
    }
    else => none
  }
}

// A panel and the cuts that have been made in it, in order.
pub type Layout { pub readonly whole: Rect, pub readonly cuts: List<Cut>, pub readonly rest: Rect }
  // The pieces and the kerfs add up to the panel's area.
  claim @whole.area() == @rest.area() + @cuts.sum(cut => cut.removed_area())

  // They don't overlap, leave a gap or stick out, which equal areas alone wouldn't rule out.
  claim every x: Int, y: Int {
    layers(@whole, x, y) == layers(@rest, x, y) + @cuts.sum(cut => cut.removed_layers(x, y))
  }

  claim every cut in @cuts { @whole.contains(cut.piece) } and @whole.contains(@rest)

  // Each cut is made in the piece that the one before it left.
  claim every i, cut in @cuts {
    cut.piece == if i == 0 { @whole } else { @cuts[i - 1].rest }
  }
  claim @rest == (@cuts.last()?.rest else @whole)

pub spec fn Layout.is_made_by(self, blade: Blade) -> Bool {
  every cut in @cuts { cut.is_made_by(blade) }
}

pub fn Layout.new(whole: Rect) -> Layout { Layout { whole, cuts: [], rest: whole } }

pub fn Layout.add(edit self, cut: Cut) {
  require cut.piece == @rest
  claim @whole == old @whole and @rest == cut.rest

  @cuts.push(cut)
  @rest = cut.rest
}
