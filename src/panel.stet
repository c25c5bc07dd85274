// A leftover panel in a rack.
import server/store
import ./geometry { Dimensions, Rect }

pub const max_blemishes = 16

pub type Label = distinct Int  // The number that's written on a panel.

pub type Material = Text where is_name(it)  // It includes the thickness, as in "birch-18".
pub type Rack = Text where is_name(it)

// The side that the grain runs along.
pub type Grain = length | width

pub data Panel {
  material: Material,
  size: Dimensions,
  grain: Grain?,
  rack: Rack,
  blemishes: List<Rect> = [],
} where blemishes.size <= max_blemishes

pub type Stock = store.Table<Label, Panel>

pub type BlemishError = too_many_blemishes | blemish_outside

pub fn Panel.area(self) -> Int { @size.outline().area() }

pub fn Panel.mark(edit self, blemish: Rect) fails BlemishError {
  claim if succeeds { @is_marked(old self, blemish) } else { self == old self }
  claim if fails reason { @may_refuse(blemish, reason) }

  if not @size.outline().contains(blemish) { fail :blemish_outside }
  if @blemishes.size >= max_blemishes { fail :too_many_blemishes }
  @blemishes.push(blemish)
}

// Whether this is `earlier` with one more blemish, and no other change.
pub spec fn Panel.is_marked(self, earlier: Panel, blemish: Rect) -> Bool {
  earlier.size.outline().contains(blemish)
    and @blemishes == earlier.blemishes + [blemish]
    and self == Panel { ..earlier, blemishes: @blemishes }
}

// The limit is README.md's, and is written out so that a slip in the code's can't change it.
pub spec fn Panel.may_refuse(self, blemish: Rect, reason: BlemishError) -> Bool {
  match reason {
    :blemish_outside => not @size.outline().contains(blemish)
    :too_many_blemishes => @blemishes.size == 16
  }
}

pub spec fn Panel.is_blemished_at(self, x: Int, y: Int) -> Bool {
  any blemish in @blemishes { blemish.covers(x, y) }
}

pub spec fn Panel.is_sound_at(self, x: Int, y: Int) -> Bool {
  @size.outline().covers(x, y) and not @is_blemished_at(x, y)
}

// The panel that `rect` becomes once it's sawn out. It isn't turned, and goes back in the same
// rack.
pub fn Panel.piece(self, rect: Rect) -> Panel {
  claim result == Panel { ..self, size: rect.size(), blemishes: result.blemishes }

  // It has just the blemishes that were on that part of the panel, each in the same place.
  claim every x: Int, y: Int {
    result.is_blemished_at(x - rect.left, y - rect.bottom)
      == (rect.covers(x, y) and @is_blemished_at(x, y))
  }

  claim if @size.outline().contains(rect) { @has_piece_at(rect, result) }

  blemishes = @blemishes.filter_map(blemish => (try blemish.intersection(rect)).relative_to(rect))
  Panel { ..self, size: rect.size(), blemishes }
}

// Whether `piece` is the part of this panel at `place`, with just the damage that's there.
pub spec fn Panel.has_piece_at(self, place: Rect, piece: Panel) -> Bool {
  opaque

  @size.outline().contains(place)
    and piece == Panel { ..self, size: place.size(), blemishes: piece.blemishes }
    and every x: Int, y: Int {
      piece.is_blemished_at(x - place.left, y - place.bottom)
        == (place.covers(x, y) and @is_blemished_at(x, y))
    }
}

pub fn is_name(text: Str) -> Bool {
  1 <= text.size <= 40
    and text.bytes.all(c => c is 'a'..='z' | 'A'..='Z' | '0'..='9' | '-' | '_' | '.' | '/')
}
