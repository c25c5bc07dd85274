// Sizes and rectangles, in whole millimeters.
//
// A panel lies with its label at the bottom left corner, which is (0, 0). x runs along its length,
// and y along its width.
//
// Other modules' claims are written with these functions, and a slip in one would change those too.
// So each function that they use has a claim of its own, mostly about the millimeters it covers.

pub const max_side = 10_000

pub type Length = Int where 1 <= it <= max_side
pub type Offset = Int where 0 <= it <= max_side

// The length needn't be the longer side. It's just the one that's written first.
pub data Dimensions { length: Length, width: Length }

pub data Rect { left: Offset, bottom: Offset, right: Offset, top: Offset }
  where left < right and bottom < top

pub fn Dimensions.turned(self) -> Dimensions {
  claim every x: Int, y: Int { result.covers(x, y) == @covers(y, x) }

  Dimensions { length: @width, width: @length }
}

pub fn Dimensions.fits_in(self, other: Dimensions) -> Bool {
  @length <= other.length and @width <= other.width
}

pub fn Dimensions.outline(self) -> Rect {
  claim every x: Int, y: Int { result.covers(x, y) == @covers(x, y) }

  Rect { left: 0, bottom: 0, right: @length, top: @width }
}

// Returns none if it would reach beyond the largest panel.
pub fn Dimensions.at(self, x: Offset, y: Offset) -> Rect? {
  claim (result is none) == (x + @length > max_side or y + @width > max_side)
  claim if result is some(rect) { rect.left == x and rect.bottom == y and rect.size() == self }

  Rect { left: x, bottom: y, right: try Offset.of(x + @length), top: try Offset.of(y + @width) }
}

pub fn Rect.size(self) -> Dimensions {
  claim every x: Int, y: Int { result.covers(x, y) == @covers(@left + x, @bottom + y) }

  Dimensions { length: @right - @left, width: @top - @bottom }
}

pub fn Rect.contains(self, other: Rect) -> Bool {
  claim result == every x: Int, y: Int {
    if other.covers(x, y) { @covers(x, y) }
  }

  prove other.covers(other.left, other.bottom) and other.covers(other.right - 1, other.top - 1)
  @left <= other.left and other.right <= @right and @bottom <= other.bottom and other.top <= @top
}

// Rectangles that only touch don't overlap.
pub fn Rect.overlaps(self, other: Rect) -> Bool {
  claim result == any x: Int, y: Int { @covers(x, y) and other.covers(x, y) }

  spec x = max(@left, other.left)
  spec y = max(@bottom, other.bottom)
  prove (@covers(x, y) and other.covers(x, y))
    == (x < min(@right, other.right) and y < min(@top, other.top))
  @left < other.right and other.left < @right and @bottom < other.top and other.bottom < @top
}

pub fn Rect.intersection(self, other: Rect) -> Rect? {
  if not @overlaps(other) { return none }
  Rect {
    left: max(@left, other.left),
    bottom: max(@bottom, other.bottom),
    right: min(@right, other.right),
    top: min(@top, other.top),
  }
}

// The same rectangle, measured from the corner of another that contains it.
pub fn Rect.relative_to(self, outer: Rect) -> Rect {
  require outer.contains(self)

  Rect {
    left: @left - outer.left,
    bottom: @bottom - outer.bottom,
    right: @right - outer.left,
    top: @top - outer.bottom,
  }
}

// The reverse of `relative_to`, for a rectangle that was measured from the corner of `outer`.
pub fn Rect.placed_in(self, outer: Rect) -> Rect {
  claim every x: Int, y: Int {
    result.covers(x, y) == @covers(x - outer.left, y - outer.bottom)
  }

  Rect {
    left: @left + outer.left,
    bottom: @bottom + outer.bottom,
    right: @right + outer.left,
    top: @top + outer.bottom,
  }
}

pub fn Rect.shorter_side(self) -> Length { min(@right - @left, @top - @bottom) }

pub fn Rect.area(self) -> Int {
  claim result == @size().length * @size().width

  (@right - @left) * (@top - @bottom)
}

// Whether the square millimeter whose bottom left corner is (x, y) is in the rectangle.
pub spec fn Rect.covers(self, x: Int, y: Int) -> Bool {
  @left <= x < @right and @bottom <= y < @top
}

// The same, for a piece of this size whose corner is at (0, 0).
spec fn Dimensions.covers(self, x: Int, y: Int) -> Bool { 0 <= x < @length and 0 <= y < @width }

// Adds up an amount for each square millimeter of the rectangle.
pub spec fn Rect.total(self, amount_at: fn(Int, Int) -> Int) -> Int {
  range_list(@left, @right).sum(x => range_list(@bottom, @top).sum(y => amount_at(x, y)))
}
