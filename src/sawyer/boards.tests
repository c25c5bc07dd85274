// How the slow sawyer measures, saws and ranks one board, by trying every position. It shares no
// geometry with the server.

pub const blade = 2
pub const min_side = 2
const sides = ["left", "right", "bottom", "top"]

pub data Region { x: Int, y: Int, length: Int, width: Int }

pub data Board { material: Text, outline: Region, grain: Text, rack: Text, knots: List<Region> }

pub data Need { material: Text, length: Int, width: Int, grain: Text }

pub fn Region.area(self) -> Int { @length * @width }

pub fn Region.has(self, inner: Region) -> Bool {
  inner.x >= @x
    and inner.y >= @y
    and inner.x + inner.length <= @x + @length
    and inner.y + inner.width <= @y + @width
}

// What the two have in common, which may be empty.
pub fn Region.shared_with(self, other: Region) -> Region {
  (x, y) = (max(@x, other.x), max(@y, other.y))
  length = max(min(@x + @length, other.x + other.length) - x, 0)
  width = max(min(@y + @width, other.y + other.width) - y, 0)
  Region { x, y, length, width }
}

pub fn Region.text(self) -> Text { "{@length}x{@width}@{@x},{@y}" }

pub fn Region.shifted(self, x: Int, y: Int) -> Region { Region { ..self, x: @x + x, y: @y + y } }

fn region_of(text: Str) -> Region {
  n = text.split_in(ascii_set("x@,")).map(word => word.to_int() else panic("not a number"))
  Region { length: n[0], width: n[1], x: n[2], y: n[3] }
}

pub fn Need.text(self) -> Text { "{@material} {@length}x{@width} {@grain}" }

pub fn Board.text(self) -> Text {
  "{@material} {@outline.length}x{@outline.width} {@grain} {@rack}"
}

pub fn Board.lines(self, label: Int) -> Text {
  "panel {label} {@text()}\n{@knots.map(knot => "blemish {knot.text()}\n").join("")}"
}

fn Board.is_clear(self, region: Region) -> Bool {
  @outline.has(region) and @knots.all(knot => knot.shared_with(region).area() == 0)
}

pub fn Board.piece(self, region: Region) -> Board {
  shares = @knots.map(knot => knot.shared_with(region).shifted(-region.x, -region.y))
  knots = shares.filter(share => share.area() > 0)
  Board { ..self, outline: Region { ..region, x: 0, y: 0 }, knots }
}

pub fn Board.is_usable(self) -> Bool { not @clear_places(min_side, min_side).is_empty() }

// There's one measure, whether the board is in a rack or has just come off the saw.
pub fn Board.worth(self) -> Int {
  var largest = 0
  for length in 1..=@outline.length {
    for width in 1..=@outline.width {
      if length * width > largest and not @clear_places(length, width).is_empty() {
        largest = length * width
      }
    }
  }

  sound_area = @clear_places(1, 1).size
  sound_area * largest
}

fn Board.clear_places(self, length: Int, width: Int) -> List<Region> {
  var places = List<Region>()
  for x in 0..=@outline.length - length {
    for y in 0..=@outline.width - width { places.push(Region { x, y, length, width }) }
  }

  places.filter(place => @is_clear(place))
}

pub fn Board.places_for(self, need: Need) -> List<Region> {
  var places = List<Region>()
  if need.material != @material { return places }
  if need.grain == "any" or need.grain == @grain {
    places += @clear_places(need.length, need.width)
  }

  if need.grain == "any" or (need.grain != @grain and @grain != "none") {
    places += @clear_places(need.width, need.length)
  }

  places
}

// Whether a part there has been slid against an edge or a knot, both along and across.
fn Board.is_wedged(self, place: Region) -> Bool {
  [-1, 1].any(x => not @is_clear(place.shifted(x, 0)))
    and [-1, 1].any(y => not @is_clear(place.shifted(0, y)))
}

// What's left in hand after a cut along one side of the part, and the offcut, which may be empty.
fn saw(piece: Region, part: Region, side: Str) -> (Region, Region) {
  (left, bottom) = (part.x - piece.x, part.y - piece.y)
  (right, top) = (piece.length - left - part.length, piece.width - bottom - part.width)
  match side {
    "left" => (
      Region { ..piece, x: part.x, length: piece.length - left },
      Region { ..piece, length: max(left - blade, 0) },
    )
    "bottom" => (
      Region { ..piece, y: part.y, width: piece.width - bottom },
      Region { ..piece, width: max(bottom - blade, 0) },
    )
    "right" => (
      Region { ..piece, length: piece.length - right },
      Region { ..piece, x: part.x + part.length + blade, length: max(right - blade, 0) },
    )
    "top" => (
      Region { ..piece, width: piece.width - top },
      Region { ..piece, y: part.y + part.width + blade, width: max(top - blade, 0) },
    )
    else => panic("not a side")
  }
}

// The strip of `piece` that's missing once it has been sawn into `rest` and `offcut`.
fn kerf_between(rest: Region, offcut: Region, piece: Region, side: Str) -> Region {
  (length, width) =
    (piece.length - rest.length - offcut.length, piece.width - rest.width - offcut.width)
  match side {
    "left" => Region { ..piece, x: rest.x - length, length }
    "bottom" => Region { ..piece, y: rest.y - width, width }
    "right" => Region { ..piece, x: rest.x + rest.length, length }
    "top" => Region { ..piece, y: rest.y + rest.width, width }
    else => panic("not a side")
  }
}

fn Board.most_kept(self, piece: Region, part: Region) -> Int {
  var most = 0
  for side in sides {
    (rest, offcut) = saw(piece, part, side)
    if rest != piece {
      board = @piece(offcut)
      kept = if board.is_usable() { board.worth() } else { 0 }
      most = max(most, kept + @most_kept(rest, part))
    }
  }

  most
}

// Less is better, and each field settles a tie in the one before it.
pub data Rank { loss: Int, cuts: Int, area: Int, label: Int }
pub Rank is Ordered

// On a board with knots, the server only promises to beat the places where the part is wedged.
pub fn Board.best_rank(self, label: Int, need: Need) -> Rank? {
  worth = @worth()
  places = @places_for(need).filter(place => @knots.is_empty() or @is_wedged(place))
  ranks = places.map(place => Rank {
    loss: worth - @most_kept(@outline, place),
    cuts: sides.count(side => saw(@outline, place, side).0 != @outline),
    area: @outline.area(),
    label,
  })

  ranks.min()
}

// One cut. Its offcut may be empty.
pub data Pass { side: Text, kerf: Region, rest: Region, offcut: Region }

// How a part is sawn from the board that has this number.
pub data Sawing { label: Int, board: Board, part: Region, passes: List<Pass> }

// Takes just the board, the part's place and the order of the sides from a plan, and makes the
// cuts.
pub fn read_plan(plan: Str, boards: Map<Int, Board>) -> Sawing {
  lines = plan.lines().map(line => line.words().list())
  label = lines[0][1].to_int() else panic("no label")
  board = boards.get(label) else panic("it isn't in the racks")
  part = region_of(lines[1][1])

  var in_hand = board.outline, passes = List<Pass>()
  for line in lines.filter(line => line[0] == "cut") {
    side = line[1]
    (rest, offcut) = saw(in_hand, part, side)
    passes.push(Pass { side, kerf: kerf_between(rest, offcut, in_hand, side), rest, offcut })
    in_hand = rest
  }

  expect in_hand == part
  Sawing { label, board, part, passes }
}

pub fn Sawing.dust(self) -> Int { @passes.sum(pass => pass.kerf.area()) }

// What the plan should say. `tags` has an item for each pass, such as "label 3" or "hold step-2",
// which is none for scrap.
pub fn Sawing.text(self, name: Str, tags: [Text?]) -> Text {
  var text = "take {name} {@board.text()}\npart {@part.text()}\n", kept = 0, scrap = 0
  for i, pass in @passes {
    Pass { side, kerf, rest, offcut } = pass
    text.add("cut {side} {kerf.text()} leaves {rest.length}x{rest.width}\n")
    if tags[i] is some(tag) {
      text.add("keep {offcut.text()}\n{tag} {@board.piece(offcut).text()}\n")
      kept += offcut.area()
    } else if offcut.area() > 0 {
      text.add("scrap {offcut.text()}\n")
      scrap += offcut.area()
    }
  }

  area = @board.outline.area()
  "{text}area {area} part {@part.area()} keep {kept} scrap {scrap} kerf {@dust()}\n"
}
