// Reads a datagram into a request. README.md describes the protocol.
import ./cut_list { Count, CutList, Item }
import ./geometry { Dimensions, Length, Offset, Rect }
import ./panel { BlemishError, Grain, Label, Material, Panel, Rack }
import ./part { Part }

// A terminal makes up a new id for each request, and repeats it when it retransmits.
pub type RequestId = Text where panel.is_name(it)

type Verb = show | cut | add | mark | move | drop | job | try | step | undo

// Only a command changes the stock, so only a command needs a receipt.
pub type Action =
  | show(Label)
  | step(Text, Size)  // These are a job's id and a step's number, either of which may not exist.
  | preview(CutList)
  | command(Command)

pub type Command =
  | cut(Part)
  | job(CutList)
  | add(Panel)
  | mark(Label, Rect)
  | move(Label, Rack)
  | drop(Label)
  | undo(Text)  // This is a plan's id, which may not exist.

// What's wrong with a request's arguments. The terminal gets the case's name.
pub type Mistake =
  | bad_arguments
  | bad_material
  | bad_size
  | bad_grain
  | bad_count
  | bad_rack
  | bad_label
  | bad_blemish

pub type Request { pub readonly id: RequestId, verb: Verb, arguments: List<Text> }

// Returns none unless the datagram begins with a verb and an id. No reply does, so two servers
// can't be tricked into answering each other forever.
pub fn read_request(datagram: [u8]) -> Request? {
  claim never panics

  words = datagram.utf8_lossy().words().map(word => Text(word))
  [verb, id, ..] = words[..] else return none
  Request {
    id: try RequestId.of(id),
    verb: try Verb.from_name(verb.lower_ascii()),
    arguments: copy words[2..],
  }
}

// Two requests are the same if this is, however their words were spaced.
pub fn Request.text(self) -> Text { "{@verb.name} {@arguments.join(" ")}" }

pub fn Request.has_cut_list(self) -> Bool { @verb is :job | :try }

pub fn Request.action(self) -> Action fails Mistake | BlemishError {
  claim never panics

  match (@verb, @arguments[..]) {
    (:show, [label]) => :show(parse_label(label))
    (:try, _) => :preview(parse_cut_list(@arguments))
    (:step, [job_id, number]) =>
      :step(job_id, number.parse_size_clamped() else fail Mistake.bad_arguments)
    (:cut, [material, size, grain]) => :command(:cut(parse_part(material, size, grain)))
    (:job, _) => :command(:job(parse_cut_list(@arguments)))
    (:add, [material, size, grain, rack, ..]) => {
      var panel = Panel {
        material: parse_material(material),
        size: parse_size(size) else fail Mistake.bad_size,
        grain: parse_grain(grain, word_for_none: "none"),
        rack: parse_rack(rack),
      }

      for word in @arguments[4..] { panel.mark(parse_blemish(word)) }
      :command(:add(panel))
    }
    (:mark, [label, blemish]) => :command(:mark(parse_label(label), parse_blemish(blemish)))
    (:move, [label, rack]) => :command(:move(parse_label(label), parse_rack(rack)))
    (:drop, [label]) => :command(:drop(parse_label(label)))
    (:undo, [plan_id]) => :command(:undo(plan_id))
    else => fail Mistake.bad_arguments
  }
}

fn parse_part(material: Str, size: Str, grain: Str) -> Part fails Mistake {
  Part {
    material: parse_material(material),
    size: parse_size(size) else fail :bad_size,
    grain: parse_grain(grain, word_for_none: "any"),
  }
}

fn parse_cut_list(words: [Text]) -> CutList fails Mistake {
  if words.is_empty() or words.size % 4 != 0 { fail :bad_arguments }

  var items = List<Item>()
  for at in 0..words.size by 4 {
    part = parse_part(words[at], words[at + 1], words[at + 2])
    items.push(Item { part, count: parse_count(words[at + 3]) else fail :bad_count })
  }

  CutList.of(items) else fail :bad_count
}

fn parse_count(word: Str) -> Count? { Count.of(try word.parse_digits(10)) }

fn parse_label(word: Str) -> Label fails Mistake {
  Label(word.parse_digits(10) else fail :bad_label)
}

// "Birch-18" and "birch-18" are one material.
fn parse_material(word: Str) -> Material fails Mistake {
  Material.of(word.lower_ascii()) else fail :bad_material
}

fn parse_rack(word: Str) -> Rack fails Mistake { Rack.of(word) else fail :bad_rack }

fn parse_blemish(word: Str) -> Rect fails Mistake { parse_rect(word) else fail :bad_blemish }

fn parse_grain(word: Str, word_for_none: Str) -> Grain? fails Mistake {
  name = word.lower_ascii()
  if name == word_for_none { return none }
  Grain.from_name(name) else fail :bad_grain
}

// Reads "600x400".
fn parse_size(word: Str) -> Dimensions? {
  (length, width) = try parse_pair(word.lower_ascii(), 'x')
  Dimensions { length: try Length.of(length), width: try Length.of(width) }
}

// Reads "30x20@100,250".
fn parse_rect(word: Str) -> Rect? {
  (size, corner) = word.cut('@')
  (x, y) = try parse_pair(try corner, ',')
  (try parse_size(size)).at(try Offset.of(x), try Offset.of(y))
}

fn parse_pair(word: Str, separator: u8) -> (Int, Int)? {
  (first, second) = word.cut(separator)
  (try first.parse_digits(10), try (try second).parse_digits(10))
}
