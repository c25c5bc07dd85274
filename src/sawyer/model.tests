// The slow sawyer, who sends requests to a server, follows the text of each reply, and keeps racks
// of boards to check the server's stock against.
import ../commands
import ../fixtures { send }
import ../panel
import ../planner { Shop }
import ../state { State }
import ./boards { blade, Board, min_side, Need, Rank, read_plan, Region, Sawing }

const tiny_shop = Shop { blade, min_side }

pub data Exchange { request: Text, reply: Text }

// Where a remainder lay on the board that it was cut from.
pub data Origin { label: Int, place: Region }

// An accepted CUT or JOB, with the racks and the count of labels as they were before it.
pub data Promise {
  taken: List<Int>,
  boards: Map<Int, Board>,
  labels_before: Int,
  labels_after: Int,
}

pub data Sawyer {
  server: State = State.new(),
  boards: Map<Int, Board> = Map(),
  labels: Int = 0,
  history: List<Exchange> = [],
  origins: Map<Int, Origin> = Map(),
  marks: Map<Int, List<Region>> = Map(),  // These are the knots found since a label was made.
  promises: Map<Int, Promise> = Map(),
  undone: Set<Int> = Set(),
  steps: Map<Int, List<Text>> = Map(),  // These are the replies to STEP for each accepted job.
}

// Sends every request twice, as if the first reply had been lost. Returns it without its id.
fn Sawyer.send_twice(edit self, verb: Str, arguments: Str) -> Text {
  id = @history.size
  request = "{verb} {id} {arguments}"
  reply = send(edit @server, request, tiny_shop)
  expect send(edit @server, request, tiny_shop) == reply
  @history.push(Exchange { request, reply })
  (reply.strip_prefix("OK {id}\n") else reply.strip_prefix("ERR {id} ")) else panic("the wrong id")
}

// A copy of each request arrives again, long after the stock has moved on.
pub fn Sawyer.repeat_all(edit self) {
  for exchange in @history {
    expect send(edit @server, exchange.request, tiny_shop) == exchange.reply
  }
}

fn Sawyer.shelve(edit self, take board: Board) {
  @labels += 1
  @boards[@labels] = board
}

pub fn Sawyer.add(edit self, board: Board) {
  reply = @send_twice("ADD", "{board.text()} {board.knots.map(knot => knot.text()).join(" ")}")
  @shelve(board)
  expect reply == board.lines(@labels)
}

pub fn Sawyer.mark(edit self, label: Int, knot: Region) {
  reply = @send_twice("MARK", "{label} {knot.text()}")
  if edit @boards.get(label) is some(board) {
    if board.outline.has(knot) {
      if board.knots.size == 16 {
        expect reply == "too_many_blemishes\n"
        return
      }

      board.knots.push(knot)
      @marks.get_or_insert(label, []).push(knot)
      expect reply == board.lines(label)
    } else {
      expect reply == "blemish_outside\n"
    }
  } else {
    expect reply == "no_such_panel\n"
  }
}

pub fn Sawyer.move(edit self, label: Int, rack: Str) {
  reply = @send_twice("MOVE", "{label} {rack}")
  if edit @boards.get(label) is some(board) {
    board.rack = rack
    expect reply == board.lines(label)
  } else {
    expect reply == "no_such_panel\n"
  }
}

pub fn Sawyer.drop(edit self, label: Int) {
  was_there = @boards.swap_remove(label) is not none
  expect @send_twice("DROP", "{label}") == if was_there { "" } else { "no_such_panel\n" }
}

pub fn Sawyer.cut(edit self, need: Need) {
  (id, boards, labels_before) = (@history.size, copy @boards, @labels)
  reply = @send_twice("CUT", need.text())
  if @boards.filter_map((label, board) => board.best_rank(label, need)).min() is some(best) {
    rank = @follow(reply, need)
    expect rank <= best
    @promises[id] = Promise { taken: [rank.label], boards, labels_before, labels_after: @labels }
  } else {
    expect reply == "no_fit\n"
  }
}

// Returns the offcut's number.
fn Sawyer.shelve_offcut(edit self, sawing: Sawing, offcut: Region) -> Int {
  @shelve(sawing.board.piece(offcut))
  @origins[@labels] = Origin { label: sawing.label, place: offcut }
  @labels
}

// Makes the plan's cuts, checks each of its lines, and returns how good it was.
fn Sawyer.follow(edit self, reply: Str, need: Need) -> Rank {
  sawing = read_plan(reply, @boards)
  Sawing { label, board, part, passes } = sawing
  expect board.places_for(need).has(part)
  _ = @boards.swap_remove(label)

  var tags = List<Text?>(), loss = board.worth()
  for pass in passes {
    piece = board.piece(pass.offcut)
    if piece.is_usable() {
      tags.push("label {@shelve_offcut(sawing, pass.offcut)}")
      loss -= piece.worth()
    } else {
      tags.push(none)
    }
  }

  expect reply == sawing.text("{label}", tags)
  Rank { loss, cuts: passes.size, area: board.outline.area(), label }
}

// How a CUT saws the part in a new shop that has just these boards, in the same order.
fn cut_from(boards: Map<Int, Board>, need: Need) -> Sawing? {
  var shop = Sawyer {}
  labels = boards.keys().sorted()
  for label in labels { shop.add(boards.get(label) else panic("no board")) }

  racks = copy shop.boards
  shop.cut(need)
  reply = shop.history[labels.size].reply
  sawing = read_plan(try reply.strip_prefix("OK {labels.size}\n"), racks)
  Sawing { ..sawing, label: labels[sawing.label - 1] }
}

// The same, with the part's longer side along the board's "length" or its "width". A CUT has to lay
// it so if that side needs the grain, and every board's grain runs that way.
fn cut_along(boards: Map<Int, Board>, need: Need, way: Str) -> Sawing? {
  var grained = copy boards
  for _, edit board in grained { board.grain = way }

  longer = if need.length >= need.width { "length" } else { "width" }
  sawing = try cut_from(grained, Need { ..need, grain: longer })
  Sawing { ..sawing, board: boards.get(sawing.label) else panic("no board") }
}

// One part of a job. `origin` is the stock panel that it comes from, and `offcuts` has the number
// that the twin shop gave to each pass's offcut.
data Turn { item: Int, origin: Int, sawing: Sawing, offcuts: List<Int?> }

fn Turn.is_fetched(self) -> Bool { @sawing.label == @origin }

// Saws each part as a CUT would, but numbers and shelves every offcut, however small.
fn Sawyer.cut_in_turn(edit self, needs: [(Need, Int)], way: Str) -> List<Turn> {
  var turns = List<Turn>()
  items = List.filled_by(needs.size, i => i)
  for item in items.sorted_by(i => -needs[i].0.length * needs[i].0.width) {
    (need, count) = needs[item]
    for _ in 0..count {
      is_laid = need.grain == "any" and way != "usual"
      found = if is_laid { cut_along(@boards, need, way) } else { cut_from(@boards, need) }
      sawing = found else continue
      _ = @boards.swap_remove(sawing.label)
      var offcuts = List<Int?>()
      for pass in sawing.passes {
        offcuts.push(
          if pass.offcut.area() > 0 { @shelve_offcut(sawing, pass.offcut) } else { none }
        )
      }

      origin = turns.first_where(turn => turn.offcuts.has(sawing.label))?.origin else sawing.label
      turns.push(Turn { item, origin, sawing, offcuts })
    }
  }

  turns
}

// One way to cut a list, and the twin shop that has tried it.
data Trial { twin: Sawyer, turns: List<Turn> }

// The worth of the boards fetched, less that of the offcuts that get labels.
fn Trial.loss(self) -> Int {
  fetched = @turns.filter(turn => turn.is_fetched()).sum(turn => turn.sawing.board.worth())
  left = @turns.flat_map(turn => turn.offcuts).filter_map(number => @twin.boards.get(try number))
  fetched - left.filter(board => board.is_usable()).sum(board => board.worth())
}

fn Sawyer.best_trial(self, needs: [(Need, Int)]) -> Trial {
  var trials = List<Trial>()
  for way in ["usual", "length", "width"] {
    var twin = copy self
    turns = twin.cut_in_turn(needs, way)
    trials.push(Trial { twin, turns })
    if needs.all(((need, _)) => need.grain != "any") { break }
  }

  whole = trials.filter(trial => trial.turns.size == needs.sum(((_, count)) => count))
  copy (whole.sorted_by(trial => trial.loss()).first() else trials[0])
}

// A twin shop cuts the parts one by one, and the job has to be those CUTs, regrouped and renamed.
pub fn Sawyer.job(edit self, needs: [(Need, Int)]) {
  Trial { twin, turns } = @best_trial(needs)
  var shortfall = ""
  for item, (_, count) in needs {
    missing = count - turns.count(turn => turn.item == item)
    if missing > 0 { shortfall.add("item {item + 1} missing {missing}\n") }
  }

  id = @history.size
  list = needs.map(((need, count)) => "{need.text()} {count}").join(" ")
  preview = send(edit @server, "TRY {id} {list}", tiny_shop)
  reply = @send_twice("JOB", list)
  expect preview == @history[id].reply
  if shortfall.is_empty() {
    (boards, labels_before) = (copy @boards, @labels)
    expect reply == @follow_job(id, turns, twin)
    taken = turns.filter(turn => turn.is_fetched()).map(turn => turn.origin)
    @promises[id] = Promise { taken, boards, labels_before, labels_after: @labels }
  } else {
    expect reply == "short\n{shortfall}"
    expect send(edit @server, "STEP s {id} 1", tiny_shop) == "ERR s no_such_job\n"
  }
}

// Checks each step and updates the racks. Returns what the job's reply should be.
fn Sawyer.follow_job(edit self, id: Int, turns: [Turn], twin: Sawyer) -> Text {
  firsts = turns.filter(turn => turn.is_fetched())
  steps = firsts.flat_map(first => turns.filter(turn => turn.origin == first.origin))
  var labeled = 0, kept = 0, scrap = 0
  for index, step in steps {
    var tags = List<Text?>.filled(step.offcuts.size, none)
    for i, offcut in step.offcuts {
      number = offcut else continue
      if steps.find_where(later => later.sawing.label == number) is some(later) {
        tags[i] = "hold step-{later + 1}"
        continue
      }

      board = twin.boards.get(number) else panic("it isn't in the racks")
      if board.is_usable() {
        @shelve(board)
        @origins[@labels] = twin.origin_on(step.origin, number)
        tags[i] = "label {@labels}"
        labeled += 1
        kept += board.outline.area()
      } else {
        scrap += board.outline.area()
      }
    }

    name = if step.is_fetched() { "{step.origin}" } else { "step-{index + 1}" }
    heading = "step {index + 1} of {steps.size} item {step.item + 1}"
    @steps.get_or_insert(id, []).push("OK s\n{heading}\n{step.sawing.text(name, tags)}")
  }

  @check_steps()

  for first in firsts { _ = @boards.swap_remove(first.origin) }

  area = firsts.sum(first => first.sawing.board.outline.area())
  part = steps.sum(step => step.sawing.part.area())
  kerf = steps.sum(step => step.sawing.dust())
  expect area == part + kept + scrap + kerf
  """
    steps {steps.size} labels {labeled}
    fetch {firsts.map(first => "{first.origin}").join(" ")}
    area {area} part {part} keep {kept} scrap {scrap} kerf {kerf}

    """
}

// Every job's steps read the same until it's undone, and then none is shown.
fn Sawyer.check_steps(self) {
  for id, steps in @steps {
    for number in 0..=steps.size + 1 {
      shown = steps.get(number - 1) else "ERR s no_such_step\n"
      expect commands.show_step(@server, "s", "{id}", number)
        == if @undone.has(id) { "ERR s undone\n" } else { shown }
    }
  }
}

// Where a piece lay on a board that it came from, by however many cuts.
fn Sawyer.origin_on(self, board: Int, label: Int) -> Origin {
  origin = @origins.get(label) else panic("it wasn't cut from that board")
  if origin.label == board { return origin }
  outer = @origin_on(board, origin.label).place
  Origin { label: board, place: origin.place.shifted(outer.x, outer.y) }
}

// Takes the labels off, and copies what was marked under them to the unsawn boards.
pub fn Sawyer.undo(edit self, plan_id: Int) {
  reply = @send_twice("UNDO", "{plan_id}")
  promise = @promises.get(plan_id) else {
    expect reply == "no_such_plan\n"
    return
  }

  var boards = copy @boards, marks = copy @marks, is_late = @undone.has(plan_id)
  for label in promise.taken {
    boards[label] = promise.boards.get(label) else panic("no board")
  }

  for label in promise.labels_before + 1..=promise.labels_after {
    if boards.swap_remove(label) is none { is_late = true }
    origin = @origins.get(label) else panic("it wasn't cut")
    original = promise.boards.get(origin.label) else panic("no board")
    edit board = boards.get(origin.label) else panic("no board")
    for mark in @marks.get(label) else [] {
      knot = mark.shifted(origin.place.x, origin.place.y)
      if original.knots.any(known => known.has(knot)) { continue }
      board.knots.push(knot)
      marks.get_or_insert(origin.label, []).push(knot)
      if board.knots.size > 16 { is_late = true }
    }
  }

  if is_late {
    expect reply == "too_late\n"
  } else {
    expect reply == "back {promise.taken.map(label => "{label}").join(" ")}\n"
    @boards = boards
    @marks = marks
    @undone.add(plan_id)
  }
}

// Whether the server has a board in stock that this piece was planned from, however long ago.
fn Sawyer.stocks_an_origin_of(self, label: Int) -> Bool {
  origin = @origins.get(label) else return false
  @server.panels.has(panel.Label(origin.label)) or @stocks_an_origin_of(origin.label)
}

pub fn Sawyer.check_stock(self) {
  @check_steps()
  for label in 1..=@labels {
    expect not (@server.panels.has(panel.Label(label)) and @stocks_an_origin_of(label))
    expected =
      @boards.get(label).map(board => "OK s\n{board.lines(label)}") else "ERR s no_such_panel\n"
    expect commands.show(@server, "s", panel.Label(label)) == expected
  }
}

// Sends the list to a copy of the server. Returns the worth that its racks lose, or none if it's
// short. This goes by the stock alone, and not by how a job is planned.
pub fn Sawyer.loss_from(self, list: Str) -> Int? {
  var server = copy @server
  if send(edit server, "JOB j {list}", tiny_shop).starts_with("ERR ") { return none }
  stock_worth(@server) - stock_worth(server)
}

fn stock_worth(server: State) -> Int {
  server.panels.all().to_list().sum(((_, panel)) => {
    outline = Region { x: 0, y: 0, length: panel.size.length, width: panel.size.width }
    knots = panel.blemishes.map(rect => Region {
      x: rect.left,
      y: rect.bottom,
      length: rect.right - rect.left,
      width: rect.top - rect.bottom,
    })

    Board { material: "", outline, grain: "", rack: "", knots }.worth()
  })
}
