// A slow model: a sawyer who follows the text of each reply on tiny panels, and who also finds the
// best plan by trying every position. It shares no geometry with the server.
import random
import ./commands
import ./fixtures
import ./planner { Shop }
import ./state { State }
import ./panel

const blade = 2
const min_side = 2
const sides = ["left", "right", "bottom", "top"]

data Region { x: Int, y: Int, length: Int, width: Int }

data Board { material: Text, outline: Region, grain: Text, rack: Text, knots: List<Region> }

data Need { material: Text, length: Int, width: Int, grain: Text }

fn Region.area(self) -> Int { @length * @width }

fn Region.has(self, inner: Region) -> Bool {
  inner.x >= @x
    and inner.y >= @y
    and inner.x + inner.length <= @x + @length
    and inner.y + inner.width <= @y + @width
}

// What the two have in common, which may be empty.
fn Region.shared_with(self, other: Region) -> Region {
  (x, y) = (max(@x, other.x), max(@y, other.y))
  length = max(min(@x + @length, other.x + other.length) - x, 0)
  width = max(min(@y + @width, other.y + other.width) - y, 0)
  Region { x, y, length, width }
}

fn Region.text(self) -> Text { "{@length}x{@width}@{@x},{@y}" }

fn Region.shifted(self, x: Int, y: Int) -> Region { Region { ..self, x: @x + x, y: @y + y } }

fn region_of(text: Str) -> Region {
  n = text.split_in(ascii_set("x@,")).map(word => word.to_int() else panic("not a number"))
  Region { length: n[0], width: n[1], x: n[2], y: n[3] }
}

fn Board.text(self) -> Text {
  "{@material} {@outline.length}x{@outline.width} {@grain} {@rack}"
}

fn Board.lines(self, label: Int) -> Text {
  "panel {label} {@text()}\n{@knots.map(knot => "blemish {knot.text()}\n").join("")}"
}

fn Board.is_clear(self, region: Region) -> Bool {
  @outline.has(region) and @knots.all(knot => knot.shared_with(region).area() == 0)
}

fn Board.piece(self, region: Region) -> Board {
  shares = @knots.map(knot => knot.shared_with(region).shifted(-region.x, -region.y))
  knots = shares.filter(share => share.area() > 0)
  Board { ..self, outline: Region { ..region, x: 0, y: 0 }, knots }
}

fn Board.is_usable(self) -> Bool { not @clear_places(min_side, min_side).is_empty() }

// There's one measure, whether the board is in a rack or has just come off the saw.
fn Board.worth(self) -> Int {
  var largest = 0
  for length in 1..=@outline.length {
    for width in 1..=@outline.width {
      if length * width > largest and not @clear_places(length, width).is_empty() {
        largest = length * width
      }
    }
  }

  sound_area = @clear_places(1, 1).size
  sound_area * largest
}

fn Board.clear_places(self, length: Int, width: Int) -> List<Region> {
  var places = List<Region>()
  for x in 0..=@outline.length - length {
    for y in 0..=@outline.width - width { places.push(Region { x, y, length, width }) }
  }

  places.filter(place => @is_clear(place))
}

fn Board.places_for(self, need: Need) -> List<Region> {
  var places = List<Region>()
  if need.material != @material { return places }
  if need.grain == "any" or need.grain == @grain {
    places += @clear_places(need.length, need.width)
  }

  if need.grain == "any" or (need.grain != @grain and @grain != "none") {
    places += @clear_places(need.width, need.length)
  }

  places
}

// Whether a part there has been slid against an edge or a knot, both along and across.
fn Board.is_wedged(self, place: Region) -> Bool {
  [-1, 1].any(x => not @is_clear(place.shifted(x, 0)))
    and [-1, 1].any(y => not @is_clear(place.shifted(0, y)))
}

// What's left in hand after a cut along one side of the part, and the offcut, which may be empty.
fn saw(piece: Region, part: Region, side: Str) -> (Region, Region) {
  (left, bottom) = (part.x - piece.x, part.y - piece.y)
  (right, top) = (piece.length - left - part.length, piece.width - bottom - part.width)
  match side {
    "left" => (
      Region { ..piece, x: part.x, length: piece.length - left },
      Region { ..piece, length: max(left - blade, 0) },
    )
    "bottom" => (
      Region { ..piece, y: part.y, width: piece.width - bottom },
      Region { ..piece, width: max(bottom - blade, 0) },
    )
    "right" => (
      Region { ..piece, length: piece.length - right },
      Region { ..piece, x: part.x + part.length + blade, length: max(right - blade, 0) },
    )
    "top" => (
      Region { ..piece, width: piece.width - top },
      Region { ..piece, y: part.y + part.width + blade, width: max(top - blade, 0) },
    )
    else => panic("not a side")
  }
}

// The strip of `piece` that's missing once it has been sawn into `rest` and `offcut`.
fn kerf_between(rest: Region, offcut: Region, piece: Region, side: Str) -> Region {
  (length, width) =
    (piece.length - rest.length - offcut.length, piece.width - rest.width - offcut.width)
  match side {
    "left" => Region { ..piece, x: rest.x - length, length }
    "bottom" => Region { ..piece, y: rest.y - width, width }
    "right" => Region { ..piece, x: rest.x + rest.length, length }
    "top" => Region { ..piece, y: rest.y + rest.width, width }
    else => panic("not a side")
  }
}

fn Board.most_kept(self, piece: Region, part: Region) -> Int {
  var most = 0
  for side in sides {
    (rest, offcut) = saw(piece, part, side)
    if rest != piece {
      board = @piece(offcut)
      kept = if board.is_usable() { board.worth() } else { 0 }
      most = max(most, kept + @most_kept(rest, part))
    }
  }

  most
}

// Less is better, and each field settles a tie in the one before it.
data Rank { loss: Int, cuts: Int, area: Int, label: Int }
Rank is Ordered

// On a board with knots, the server only promises to beat the places where the part is wedged.
fn Board.best_rank(self, label: Int, need: Need) -> Rank? {
  worth = @worth()
  places = @places_for(need).filter(place => @knots.is_empty() or @is_wedged(place))
  ranks = places.map(place => Rank {
    loss: worth - @most_kept(@outline, place),
    cuts: sides.count(side => saw(@outline, place, side).0 != @outline),
    area: @outline.area(),
    label,
  })

  ranks.min()
}

data Exchange { request: Text, reply: Text }

// Where a kept piece lay on the board that it was cut from.
data Origin { label: Int, place: Region }

// An accepted CUT or JOB, with the racks and the count of labels as they were before it.
data Promise { taken: List<Int>, boards: Map<Int, Board>, labels_before: Int, labels_after: Int }

type Sawyer {
  server: State = State.new(),
  boards: Map<Int, Board> = Map(),
  labels: Int = 0,
  history: List<Exchange> = [],
  origins: Map<Int, Origin> = Map(),
  marks: Map<Int, List<Region>> = Map(),  // These are the knots found since a label was made.
  promises: Map<Int, Promise> = Map(),
  undone: Set<Int> = Set(),
  steps: Map<Int, List<Text>> = Map(),  // These are the replies to STEP for each accepted job.
}

fn ask(edit server: State, line: Str) -> Text {
  fixtures.send(edit server, line, Shop { blade, min_side })
}

// Sends every request twice, as if the first reply had been lost. Returns it without its id.
fn Sawyer.send(edit self, verb: Str, arguments: Str) -> Text {
  id = @history.size
  request = "{verb} {id} {arguments}"
  reply = ask(edit @server, request)
  expect ask(edit @server, request) == reply
  @history.push(Exchange { request, reply })
  (reply.strip_prefix("OK {id}\n") else reply.strip_prefix("ERR {id} ")) else panic("the wrong id")
}

// A copy of each request arrives again, long after the stock has moved on.
fn Sawyer.repeat_all(edit self) {
  for exchange in @history { expect ask(edit @server, exchange.request) == exchange.reply }
}

fn Sawyer.shelve(edit self, take board: Board) {
  @labels += 1
  @boards[@labels] = board
}

fn Sawyer.add(edit self, board: Board) {
  reply = @send("ADD", "{board.text()} {board.knots.map(knot => knot.text()).join(" ")}")
  @shelve(board)
  expect reply == board.lines(@labels)
}

fn Sawyer.mark(edit self, label: Int, knot: Region) {
  reply = @send("MARK", "{label} {knot.text()}")
  if edit @boards.get(label) is some(board) {
    if board.outline.has(knot) {
      if board.knots.size == 16 {
        expect reply == "too_many_blemishes\n"
        return
      }

      board.knots.push(knot)
      @marks.get_or_insert(label, []).push(knot)
      expect reply == board.lines(label)
    } else {
      expect reply == "blemish_outside\n"
    }
  } else {
    expect reply == "no_such_panel\n"
  }
}

fn Sawyer.move(edit self, label: Int, rack: Str) {
  reply = @send("MOVE", "{label} {rack}")
  if edit @boards.get(label) is some(board) {
    board.rack = rack
    expect reply == board.lines(label)
  } else {
    expect reply == "no_such_panel\n"
  }
}

fn Sawyer.drop(edit self, label: Int) {
  was_there = @boards.swap_remove(label) is not none
  expect @send("DROP", "{label}") == if was_there { "" } else { "no_such_panel\n" }
}

fn Need.text(self) -> Text { "{@material} {@length}x{@width} {@grain}" }

fn Sawyer.cut(edit self, need: Need) {
  (id, boards, labels_before) = (@history.size, copy @boards, @labels)
  reply = @send("CUT", need.text())
  if @boards.filter_map((label, board) => board.best_rank(label, need)).min() is some(best) {
    rank = @follow(reply, need)
    expect rank <= best
    @promises[id] = Promise { taken: [rank.label], boards, labels_before, labels_after: @labels }
  } else {
    expect reply == "no_fit\n"
  }
}

// One cut. Its offcut may be empty.
data Pass { side: Text, kerf: Region, rest: Region, offcut: Region }

// How a part is sawn from the board that has this number.
data Sawing { label: Int, board: Board, part: Region, passes: List<Pass> }

// Takes just the board, the part's place and the order of the sides from a plan, and makes the
// cuts.
fn read_plan(plan: Str, boards: Map<Int, Board>) -> Sawing {
  lines = plan.lines().map(line => line.words().list())
  label = lines[0][1].to_int() else panic("no label")
  board = boards.get(label) else panic("it isn't in the racks")
  part = region_of(lines[1][1])

  var in_hand = board.outline, passes = List<Pass>()
  for line in lines.filter(line => line[0] == "cut") {
    side = line[1]
    (rest, offcut) = saw(in_hand, part, side)
    passes.push(Pass { side, kerf: kerf_between(rest, offcut, in_hand, side), rest, offcut })
    in_hand = rest
  }

  expect in_hand == part
  Sawing { label, board, part, passes }
}

fn Sawing.dust(self) -> Int { @passes.sum(pass => pass.kerf.area()) }

// What the plan should say. `tags` has an item for each pass, such as "label 3" or "hold step-2",
// which is none for scrap.
fn Sawing.text(self, name: Str, tags: [Text?]) -> Text {
  var text = "take {name} {@board.text()}\npart {@part.text()}\n", kept = 0, scrap = 0
  for i, pass in @passes {
    Pass { side, kerf, rest, offcut } = pass
    text.add("cut {side} {kerf.text()} leaves {rest.length}x{rest.width}\n")
    if tags[i] is some(tag) {
      text.add("keep {offcut.text()}\n{tag} {@board.piece(offcut).text()}\n")
      kept += offcut.area()
    } else if offcut.area() > 0 {
      text.add("scrap {offcut.text()}\n")
      scrap += offcut.area()
    }
  }

  area = @board.outline.area()
  "{text}area {area} part {@part.area()} keep {kept} scrap {scrap} kerf {@dust()}\n"
}

// Returns the offcut's number.
fn Sawyer.shelve_offcut(edit self, sawing: Sawing, offcut: Region) -> Int {
  @shelve(sawing.board.piece(offcut))
  @origins[@labels] = Origin { label: sawing.label, place: offcut }
  @labels
}

// Makes the plan's cuts, checks each of its lines, and returns how good it was.
fn Sawyer.follow(edit self, reply: Str, need: Need) -> Rank {
  sawing = read_plan(reply, @boards)
  Sawing { label, board, part, passes } = sawing
  expect board.places_for(need).has(part)
  _ = @boards.swap_remove(label)

  var tags = List<Text?>(), loss = board.worth()
  for pass in passes {
    piece = board.piece(pass.offcut)
    if piece.is_usable() {
      tags.push("label {@shelve_offcut(sawing, pass.offcut)}")
      loss -= piece.worth()
    } else {
      tags.push(none)
    }
  }

  expect reply == sawing.text("{label}", tags)
  Rank { loss, cuts: passes.size, area: board.outline.area(), label }
}

// How a CUT saws the part in a new shop that has just these boards, in the same order.
fn cut_from(boards: Map<Int, Board>, need: Need) -> Sawing? {
  var shop = Sawyer {}
  labels = boards.keys().sorted()
  for label in labels { shop.add(boards.get(label) else panic("no board")) }

  racks = copy shop.boards
  shop.cut(need)
  reply = shop.history[labels.size].reply
  sawing = read_plan(try reply.strip_prefix("OK {labels.size}\n"), racks)
  Sawing { ..sawing, label: labels[sawing.label - 1] }
}

// The same, with the part's longer side along the board's "length" or its "width". A CUT has to lay
// it so if that side needs the grain, and every board's grain runs that way.
fn cut_along(boards: Map<Int, Board>, need: Need, way: Str) -> Sawing? {
  var grained = copy boards
  for _, edit board in grained { board.grain = way }

  longer = if need.length >= need.width { "length" } else { "width" }
  sawing = try cut_from(grained, Need { ..need, grain: longer })
  Sawing { ..sawing, board: boards.get(sawing.label) else panic("no board") }
}

// One part of a job. `origin` is the stock panel that it comes from, and `offcuts` has the number
// that the twin shop gave to each pass's offcut.
data Turn { item: Int, origin: Int, sawing: Sawing, offcuts: List<Int?> }

fn Turn.is_fetched(self) -> Bool { @sawing.label == @origin }

// Saws each part as a CUT would, but numbers and shelves every offcut, however small.
fn Sawyer.cut_in_turn(edit self, needs: [(Need, Int)], way: Str) -> List<Turn> {
  var turns = List<Turn>()
  items = List.filled_by(needs.size, i => i)
  for item in items.sorted_by(i => -needs[i].0.length * needs[i].0.width) {
    (need, count) = needs[item]
    for _ in 0..count {
      is_laid = need.grain == "any" and way != "usual"
      found = if is_laid { cut_along(@boards, need, way) } else { cut_from(@boards, need) }
      sawing = found else continue
      _ = @boards.swap_remove(sawing.label)
      var offcuts = List<Int?>()
      for pass in sawing.passes {
        offcuts.push(
          if pass.offcut.area() > 0 { @shelve_offcut(sawing, pass.offcut) } else { none }
        )
      }

      origin = turns.first_where(turn => turn.offcuts.has(sawing.label))?.origin else sawing.label
      turns.push(Turn { item, origin, sawing, offcuts })
    }
  }

  turns
}

// One way to cut a list, and the twin shop that has tried it.
data Trial { twin: Sawyer, turns: List<Turn> }

// The worth of the boards fetched, less that of the offcuts that get labels.
fn Trial.loss(self) -> Int {
  fetched = @turns.filter(turn => turn.is_fetched()).sum(turn => turn.sawing.board.worth())
  left = @turns.flat_map(turn => turn.offcuts).filter_map(number => @twin.boards.get(try number))
  fetched - left.filter(board => board.is_usable()).sum(board => board.worth())
}

fn Sawyer.best_trial(self, needs: [(Need, Int)]) -> Trial {
  var trials = List<Trial>()
  for way in ["usual", "length", "width"] {
    var twin = copy self
    turns = twin.cut_in_turn(needs, way)
    trials.push(Trial { twin, turns })
    if needs.all(((need, _)) => need.grain != "any") { break }
  }

  whole = trials.filter(trial => trial.turns.size == needs.sum(((_, count)) => count))
  copy (whole.sorted_by(trial => trial.loss()).first() else trials[0])
}

// A twin shop cuts the parts one by one, and the job has to be those CUTs, regrouped and renamed.
fn Sawyer.job(edit self, needs: [(Need, Int)]) {
  Trial { twin, turns } = @best_trial(needs)
  var shortfall = ""
  for item, (_, count) in needs {
    missing = count - turns.count(turn => turn.item == item)
    if missing > 0 { shortfall.add("item {item + 1} missing {missing}\n") }
  }

  id = @history.size
  list = needs.map(((need, count)) => "{need.text()} {count}").join(" ")
  preview = ask(edit @server, "TRY {id} {list}")
  reply = @send("JOB", list)
  expect preview == @history[id].reply
  if shortfall.is_empty() {
    (boards, labels_before) = (copy @boards, @labels)
    expect reply == @follow_job(id, turns, twin)
    taken = turns.filter(turn => turn.is_fetched()).map(turn => turn.origin)
    @promises[id] = Promise { taken, boards, labels_before, labels_after: @labels }
  } else {
    expect reply == "short\n{shortfall}"
    expect ask(edit @server, "STEP s {id} 1") == "ERR s no_such_job\n"
  }
}

// Checks each step and updates the racks. Returns what the job's reply should be.
fn Sawyer.follow_job(edit self, id: Int, turns: [Turn], twin: Sawyer) -> Text {
  firsts = turns.filter(turn => turn.is_fetched())
  steps = firsts.flat_map(first => turns.filter(turn => turn.origin == first.origin))
  var labeled = 0, kept = 0, scrap = 0
  for index, step in steps {
    var tags = List<Text?>.filled(step.offcuts.size, none)
    for i, offcut in step.offcuts {
      number = offcut else continue
      if steps.find_where(later => later.sawing.label == number) is some(later) {
        tags[i] = "hold step-{later + 1}"
        continue
      }

      board = twin.boards.get(number) else panic("it isn't in the racks")
      if board.is_usable() {
        @shelve(board)
        @origins[@labels] = twin.origin_on(step.origin, number)
        tags[i] = "label {@labels}"
        labeled += 1
        kept += board.outline.area()
      } else {
        scrap += board.outline.area()
      }
    }

    name = if step.is_fetched() { "{step.origin}" } else { "step-{index + 1}" }
    heading = "step {index + 1} of {steps.size} item {step.item + 1}"
    @steps.get_or_insert(id, []).push("OK s\n{heading}\n{step.sawing.text(name, tags)}")
  }

  @check_steps()

  for first in firsts { _ = @boards.swap_remove(first.origin) }

  area = firsts.sum(first => first.sawing.board.outline.area())
  part = steps.sum(step => step.sawing.part.area())
  kerf = steps.sum(step => step.sawing.dust())
  expect area == part + kept + scrap + kerf
  """
    steps {steps.size} labels {labeled}
    fetch {firsts.map(first => "{first.origin}").join(" ")}
    area {area} part {part} keep {kept} scrap {scrap} kerf {kerf}

    """
}

// Every job's steps read the same until it's undone, and then none is shown.
fn Sawyer.check_steps(self) {
  for id, steps in @steps {
    for number in 0..=steps.size + 1 {
      shown = steps.get(number - 1) else "ERR s no_such_step\n"
      expect commands.read_step(@server, "s", "{id}", number)
        == if @undone.has(id) { "ERR s undone\n" } else { shown }
    }
  }
}

// Where a piece lay on a board that it came from, by however many cuts.
fn Sawyer.origin_on(self, board: Int, label: Int) -> Origin {
  origin = @origins.get(label) else panic("it wasn't cut from that board")
  if origin.label == board { return origin }
  outer = @origin_on(board, origin.label).place
  Origin { label: board, place: origin.place.shifted(outer.x, outer.y) }
}

// Takes the labels off, and copies what was marked under them to the unsawn boards.
fn Sawyer.undo(edit self, plan_id: Int) {
  reply = @send("UNDO", "{plan_id}")
  promise = @promises.get(plan_id) else {
    expect reply == "no_such_plan\n"
    return
  }

  var boards = copy @boards, marks = copy @marks, is_late = @undone.has(plan_id)
  for label in promise.taken {
    boards[label] = promise.boards.get(label) else panic("no board")
  }

  for label in promise.labels_before + 1..=promise.labels_after {
    if boards.swap_remove(label) is none { is_late = true }
    origin = @origins.get(label) else panic("it wasn't cut")
    original = promise.boards.get(origin.label) else panic("no board")
    edit board = boards.get(origin.label) else panic("no board")
    for mark in @marks.get(label) else [] {
      knot = mark.shifted(origin.place.x, origin.place.y)
      if original.knots.any(known => known.has(knot)) { continue }
      board.knots.push(knot)
      marks.get_or_insert(origin.label, []).push(knot)
      if board.knots.size > 16 { is_late = true }
    }
  }

  if is_late {
    expect reply == "too_late\n"
  } else {
    expect reply == "back {promise.taken.map(label => "{label}").join(" ")}\n"
    @boards = boards
    @marks = marks
    @undone.add(plan_id)
  }
}

// Whether the server has a board in stock that this piece was planned from, however long ago.
fn Sawyer.stocks_an_origin_of(self, label: Int) -> Bool {
  origin = @origins.get(label) else return false
  @server.panels.has(panel.Label(origin.label)) or @stocks_an_origin_of(origin.label)
}

fn Sawyer.check_stock(self) {
  @check_steps()
  for label in 1..=@labels {
    expect not (@server.panels.has(panel.Label(label)) and @stocks_an_origin_of(label))
    expected =
      @boards.get(label).map(board => "OK s\n{board.lines(label)}") else "ERR s no_such_panel\n"
    expect commands.show(@server, "s", panel.Label(label)) == expected
  }
}

fn random_material(edit rng: random.Rng) -> Text {
  if rng.below(5) == 0 { "ash" } else { "oak" }
}

fn random_board(edit rng: random.Rng, max_width: Int = 12) -> Board {
  outline = Region { x: 0, y: 0, length: 1 + rng.below(14), width: 1 + rng.below(max_width) }
  var knots = List<Region>()
  for _ in 0..rng.below(6) {
    knots.push(Region {
      x: rng.below(outline.length),
      y: rng.below(outline.width),
      length: 1,
      width: 1,
    })
  }

  grain = ["length", "width", "none"][rng.below(3)]
  Board { material: random_material(edit rng), outline, grain, rack: "R{rng.below(9)}", knots }
}

// This is large enough for a cut to pass through, and may not fit on the board that it's meant for.
fn random_knot(edit rng: random.Rng) -> Region {
  Region { x: rng.below(6), y: rng.below(6), length: 1 + rng.below(6), width: 1 + rng.below(6) }
}

// Its patches of damage often overlap, and some are recorded twice.
fn random_damaged_board(edit rng: random.Rng) -> Board {
  var board = random_board(edit rng)
  for _ in 0..rng.below(6) {
    patch = random_knot(edit rng).shared_with(board.outline)
    if patch.area() > 0 { board.knots.grow_by(1 + rng.below(2), patch) }
  }

  board
}

fn random_need(edit rng: random.Rng) -> Need {
  grain = ["length", "width", "any"][rng.below(3)]
  Need {
    material: random_material(edit rng),
    length: 1 + rng.below(6),
    width: 1 + rng.below(6),
    grain,
  }
}

test "each plan can be followed, loses the least, and leaves the stock as the racks are" (
  seed: u32,
) {
  set_time_limit(120s)
  var sawyer = Sawyer {}, rng = random.new(seed)
  for _ in 0..3 { sawyer.add(random_board(edit rng)) }
  for _ in 0..6 { sawyer.cut(random_need(edit rng)) }

  sawyer.check_stock()
}

// A strip's largest clear rectangle is often narrower than the least remainder.
test "each plan for a stock of narrow strips loses the least" (seed: u32) {
  set_time_limit(120s)
  var sawyer = Sawyer {}, rng = random.new(seed)
  for _ in 0..6 { sawyer.add(random_board(edit rng, max_width: 3)) }
  for _ in 0..12 { sawyer.cut(random_need(edit rng)) }

  sawyer.check_stock()
}

test "each plan for a badly damaged stock loses the least" (seed: u32) {
  set_time_limit(120s)
  var sawyer = Sawyer {}, rng = random.new(seed)
  for _ in 0..4 { sawyer.add(random_damaged_board(edit rng)) }
  for _ in 0..6 { sawyer.cut(random_need(edit rng)) }

  sawyer.check_stock()
}

test "the stock follows a mix of every command, and late repeats change nothing" (seed: u32) {
  set_time_limit(120s)
  var sawyer = Sawyer {}, rng = random.new(seed)

  // Two boards that are alike make for ties.
  twin = random_board(edit rng)
  for _ in 0..2 { sawyer.add(twin) }

  // Ten steps can't take a board of five knots past the limit of sixteen.
  for _ in 0..10 {
    label = 1 + rng.below(sawyer.labels + 1)
    match rng.below(10) {
      0 => sawyer.add(random_board(edit rng))
      1 => sawyer.drop(label)
      2 => sawyer.move(label, "M{rng.below(9)}")
      3..=5 => sawyer.mark(label, random_knot(edit rng))
      else => sawyer.cut(random_need(edit rng))
    }

    sawyer.check_stock()
  }

  sawyer.repeat_all()
  sawyer.check_stock()
}

// The parts are small, so that most jobs are accepted and many areas are equal.
fn random_cut_list(edit rng: random.Rng) -> List<(Need, Int)> {
  List.filled_by(1 + rng.below(4), _ => {
    need = Need { ..random_need(edit rng), length: 1 + rng.below(4), width: 1 + rng.below(4) }
    (need, 1 + rng.below(3))
  })
}

test "a job is its parts' CUTs, and its steps read the same after later jobs" (seed: u32) {
  set_time_limit(120s)
  var sawyer = Sawyer {}, rng = random.new(seed)
  for _ in 0..2 {
    // Two boards that are alike make for ties.
    board = random_board(edit rng)
    for _ in 0..2 { sawyer.add(board) }
    sawyer.add(Board { ..random_damaged_board(edit rng), material: "ash" })
    sawyer.job(random_cut_list(edit rng))
    sawyer.check_stock()
  }

  sawyer.repeat_all()
  sawyer.check_stock()
}

test "a job settles ties between its remainders and the stock as CUTs would" (seed: u32) {
  set_time_limit(120s)
  var sawyer = Sawyer {}, rng = random.new(seed)
  for _ in 0..8 {
    outline = Region { x: 0, y: 0, length: 2 + rng.below(10), width: 2 }
    sawyer.add(Board { material: "oak", outline, grain: "length", rack: "A", knots: [] })
  }

  sawyer.job(List.filled_by(3, _ => {
    (
      Need { material: "oak", length: 2 + rng.below(5), width: 2, grain: "length" },
      1 + rng.below(3),
    )
  }))

  sawyer.check_stock()
}

// Most of the offcuts are too narrow to label, and most of the parts would fit on one.
test "a job's thin parts come from any offcut, as they would from a panel like it" (seed: u32) {
  set_time_limit(120s)
  var sawyer = Sawyer {}, rng = random.new(seed)
  for _ in 0..4 {
    sawyer.add(Board { ..random_board(edit rng, max_width: 5), material: "oak" })
  }

  sawyer.job(List.filled_by(3, _ => {
    need = Need { ..random_need(edit rng), material: "oak", width: 1 + rng.below(2) }
    (need, 1 + rng.below(3))
  }))

  sawyer.check_stock()
}

// There are enough long parts to fill a board, so it matters which way they lie.
test "a job takes the best of its three ways, whatever the boards' grain" (seed: u32) {
  set_time_limit(120s)
  var sawyer = Sawyer {}, rng = random.new(seed)
  for _ in 0..4 {
    sawyer.add(Board { ..random_board(edit rng), material: "oak" })
  }

  sawyer.job(List.filled_by(2, i => {
    need = Need { ..random_need(edit rng), material: "oak", length: 1 + rng.below(3) }
    if i == 0 { (Need { ..need, grain: "any" }, 2 + rng.below(4)) } else { (need, 1) }
  }))

  sawyer.check_stock()
}

// Sends the list to a copy of the server. Returns the worth that its racks lose, or none if it's
// short. This goes by the stock alone, and not by how a job is planned.
fn Sawyer.loss_from(self, list: Str) -> Int? {
  var server = copy @server
  if ask(edit server, "JOB j {list}").starts_with("ERR ") { return none }
  stock_worth(@server) - stock_worth(server)
}

fn stock_worth(server: State) -> Int {
  server.panels.all().to_list().sum(((_, panel)) => {
    outline = Region { x: 0, y: 0, length: panel.size.length, width: panel.size.width }
    knots = panel.blemishes.map(rect => Region {
      x: rect.left,
      y: rect.bottom,
      length: rect.right - rect.left,
      width: rect.top - rect.bottom,
    })

    Board { material: "", outline, grain: "", rack: "", knots }.worth()
  })
}

test "allowing any grain never gives fewer parts or loses more than asking for one" (seed: u32) {
  set_time_limit(120s)
  var sawyer = Sawyer {}, rng = random.new(seed)
  for _ in 0..4 {
    sawyer.add(Board { ..random_board(edit rng), material: "oak", grain: "length" })
  }

  // Each part's longer side is written first.
  items = List.filled_by(1 + rng.below(2), _ => {
    width = 1 + rng.below(3)
    "oak {width + rng.below(4)}x{width} GRAIN {1 + rng.below(5)}"
  })

  list = items.join(" ")
  free = sawyer.loss_from(list.replace("GRAIN", "any"))
  for grain in ["length", "width"] {
    if sawyer.loss_from(list.replace("GRAIN", grain)) is some(bound) {
      expect free is some(loss) and loss <= bound
    }
  }
}

// Most of these steps pick a label that's in stock, or one of the latest plans that stand.
fn Sawyer.take_random_step(edit self, edit rng: random.Rng) {
  label = rng.choice(@boards.keys()) else 1
  standing = @promises.keys().filter(id => not @undone.has(id))
  match rng.below(12) {
    0 => @undo(rng.below(@history.size + 1))
    1..=3 => @undo(rng.choice(standing.last_items(2)) else 0)
    4..=6 => @mark(label, Region { x: rng.below(3), y: rng.below(3), length: 1, width: 1 })
    7 => if rng.below(3) == 0 { @drop(label) } else { @move(label, "M{rng.below(9)}") }
    8 | 9 => @cut(Need { ..random_need(edit rng), material: "oak" })
    else => @job(List.filled_by(2, _ => {
      (
        Need { material: "oak", length: 1 + rng.below(4), width: 1 + rng.below(4), grain: "any" },
        1 + rng.below(2),
      )
    }))
  }
}

test "plans are taken back in any order, and no blemish is lost or piece stocked twice" (
  seed: u32,
) {
  set_time_limit(120s)
  var sawyer = Sawyer {}, rng = random.new(seed)
  for _ in 0..3 {
    sawyer.add(Board { ..random_damaged_board(edit rng), material: "oak" })
  }

  for _ in 0..20 {
    sawyer.take_random_step(edit rng)
    sawyer.check_stock()
  }

  for id in reverse sawyer.promises.keys() {
    sawyer.undo(id)
    sawyer.check_stock()
  }

  sawyer.repeat_all()
  sawyer.check_stock()
}
