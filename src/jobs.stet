// The steps that saw a cut list, and the offcuts that they leave.
import ./geometry { Rect }
import ./panel { Label, Panel, Stock }
import ./planner { Plan }

// Where a piece comes from. An offcut is named by the positions of the step and the cut that free
// it, which count from 0.
pub type Source = stocked(Label) | offcut(Size, Size)

// What a step can cut: a stock panel, or an offcut of an earlier step.
pub data Piece { source: Source, panel: Panel }

pub spec fn Piece.is_in(self, stock: Stock) -> Bool {
  @source is :stocked(label) and stock.row(label) == @panel
}

// Saws one part, for the item at that position in the list. `offcuts` has an item for each of the
// plan's cuts, which is none if it only shaves an edge. A later step may cut any of them, even one
// that's too small to label.
pub type Step {
  pub readonly item: Size,
  pub readonly source: Source,
  pub readonly plan: Plan,
  pub readonly offcuts: List<Panel?>,
}
  claim @offcuts.size == @plan.layout.cuts.size
  claim every i, offcut in @offcuts {
    if @plan.layout.cuts[i].offcut is some(place) {
      offcut is some(panel)
        and panel == @plan.panel.piece(place)
        and @plan.panel.has_piece_at(place, panel)
    } else {
      offcut is none
    }
  }

pub fn Step.new(item: Size, source: Source, take plan: Plan) -> Step {
  claim result.item == item and result.source == source and result.plan == plan

  offcuts = plan.offcuts()
  Step { item, source, plan, offcuts }
}

// An offcut is either held for a later step, or else it's loose, and will be labeled or scrapped.
// The steps and the loose offcuts are in the order that they're shown.
pub type Job { pub readonly steps: List<Step>, pub readonly loose_offcuts: List<Piece> }
  claim are_linked(@steps)
  claim are_loose(@loose_offcuts, @steps)
  claim is_balanced(@loose_offcuts, @steps)

// Groups the steps that were planned.
pub fn Job.new(planned: [Step]) -> Job {
  proved require are_linked(planned)
  claim every step in result.steps {
    any original in planned { step.is_renumbered(original) }
  }

  claim every item: Int { count_for(result.steps, item) == count_for(planned, item) }

  steps = grouped(planned)
  Job { loose_offcuts: loose_offcuts(steps), steps }
}

// The stock panels that the steps take, in order.
pub fn Job.fetched(self) -> List<Label> {
  claim every label: Label { result.has(label) == takes(@steps, :stocked(label)) }
  claim result.size == @steps.count(step => step.source is :stocked(_))
  claim every i, label in result {
    every j in 0..i { result[j] != label }
  }

  @steps.filter_map(step => if step.source is :stocked(label) { label } else { none })
}

// The stock panel that an offcut comes from, and where the offcut lies on it.
pub fn Job.locate(self, source: Source) -> (Label, Rect) {
  claim every panel: Panel {
    if frees(@steps, source, panel) {
      any step in @steps {
        step.source == :stocked(result.0) and step.plan.panel.has_piece_at(result.1, panel)
      }
    }
  }

  claim terminates
  decreases if source is :offcut(index, _) { index } else { 0 }

  :offcut(index, cut) = source else panic("it isn't an offcut")
  step = @steps[index]
  place = step.plan.layout.cuts[cut].offcut else panic("that cut has no offcut")
  if step.source is :stocked(label) { return (label, place) }

  // allow(deep-input): each call goes to an earlier step, and a job has forty at most.
  (label, held) = @locate(step.source)
  (label, place.placed_in(held))
}

// Whether one of the steps frees this panel, as that offcut.
pub spec fn frees(steps: [Step], source: Source, panel: Panel) -> Bool {
  source is :offcut(index, cut)
    and index < steps.size
    and cut < steps[index].offcuts.size
    and steps[index].offcuts[cut] == panel
}

pub spec fn takes(steps: [Step], source: Source) -> Bool {
  any step in steps { step.source == source }
}

pub spec fn count_for(steps: [Step], item: Int) -> Int { steps.count(step => step.item == item) }

// No piece is cut twice, and an offcut is only cut after the step that frees it.
pub spec fn are_linked(steps: [Step]) -> Bool {
  every i, step in steps {
    (every j in 0..i { steps[j].source != step.source })
      and if step.source is :offcut(parent, _) {
        parent < i and frees(steps, step.source, step.plan.panel)
      }
  }
}

// Whether these are just the offcuts that no step cuts again, and each of them once.
pub spec fn are_loose(offcuts: [Piece], steps: [Step]) -> Bool {
  (every piece: Piece {
    offcuts.has(piece)
      == (frees(steps, piece.source, piece.panel) and not takes(steps, piece.source))
  }) and are_distinct(offcuts)
}

// All the area that the steps cut off is either held or loose.
pub spec fn is_balanced(loose: [Piece], steps: [Step]) -> Bool {
  steps.sum(step => step.offcut_area())
    == steps.sum(step => step.held_area()) + loose.sum(offcut => offcut.panel.area())
}

pub spec fn Step.offcut_area(self) -> Int { @offcuts.sum(offcut => offcut?.area() else 0) }

pub spec fn Step.held_area(self) -> Int {
  if @source is :stocked(_) { 0 } else { @plan.panel.area() }
}

// Whether it's the same step, but for how it names an offcut that it cuts.
pub spec fn Step.is_renumbered(self, original: Step) -> Bool {
  @item == original.item
    and @plan == original.plan
    and @offcuts == original.offcuts
    and if @source is :stocked(_) {
      @source == original.source
    } else {
      original.source is :offcut(_, _)
    }
}

// Returns them in the order that the steps free them.
pub fn loose_offcuts(steps: [Step]) -> List<Piece> {
  proved require are_linked(steps)
  claim are_loose(result, steps)
  claim is_balanced(result, steps)

  var loose = List<Piece>()
  for index, step in steps {
    invariant are_loose(loose, steps[..index])

    // Each step takes its held offcut off the pile, and adds its offcuts.
    invariant is_balanced(loose, steps[..index])

    remove_taken(edit loose, step)
    add_offcuts(edit loose, index, step.offcuts)
  }

  loose
}

fn remove_taken(edit loose: List<Piece>, step: Step) {
  proved require are_distinct(loose)
  proved require if step.source is :offcut(_, _) {
    loose.has(Piece { source: step.source, panel: step.plan.panel })
  }

  proved require every piece in loose { piece.source is :offcut(_, _) }
  claim are_distinct(loose)
  claim every piece: Piece {
    loose.has(piece) == ((old loose).has(piece) and piece.source != step.source)
  }

  claim loose.sum(offcut => offcut.panel.area())
    == (old loose).sum(offcut => offcut.panel.area()) - step.held_area()

  if loose.find_where(piece => piece.source == step.source) is some(at) { _ = loose.remove(at) }
}

fn add_offcuts(edit loose: List<Piece>, index: Size, offcuts: [Panel?]) {
  proved require are_distinct(loose)
  proved require every piece in loose { piece.source is :offcut(earlier, _) and earlier < index }
  claim are_distinct(loose)
  claim every piece: Piece {
    loose.has(piece)
      == ((old loose).has(piece)
        or (piece.source is :offcut(parent, cut)
          and parent == index
          and cut < offcuts.size
          and offcuts[cut] == piece.panel))
  }

  claim loose.sum(offcut => offcut.panel.area())
    == (old loose).sum(offcut => offcut.panel.area()) + offcuts.sum(offcut => offcut?.area() else 0)

  for cut, offcut in offcuts {
    if offcut is some(panel) { loose.push(Piece { source: :offcut(index, cut), panel }) }
  }
}

spec fn are_distinct(pieces: [Piece]) -> Bool {
  every i, piece in pieces {
    every j in 0..i { pieces[j].source != piece.source }
  }
}

// Puts the steps that come from one stock panel together. The groups are in order of first use, and
// the steps within each keep their order.
fn grouped(steps: [Step]) -> List<Step> {
  proved require are_linked(steps)
  claim are_linked(result)
  claim every step in result {
    any original in steps { step.is_renumbered(original) }
  }

  claim every item: Int { count_for(result, item) == count_for(steps, item) }

  order = group_order(steps)
  order.map(i => Step { ..steps[i], source: renumbered(steps[i].source, order) })
}

// Returns the steps' positions, in their new order.
fn group_order(steps: [Step]) -> List<Size> {
  proved require are_linked(steps)
  claim result.size == steps.size
  claim every i: Size { result.has(i) == (i < steps.size) }
  claim every a in 0..result.size {
    every b in 0..a { result[b] != result[a] }
  }

  claim every a in 0..result.size, b in 0..result.size {
    if steps[result[a]].source is :offcut(parent, _) and parent == result[b] { b < a }
  }

  claim every item: Int {
    result.count(i => steps[i].item == item) == count_for(steps, item)
  }

  groups = group_starts(steps)
  List.filled_by(steps.size, i => Size(i)).sorted_by(i => (groups[i], i))
}

// For each step, the position of the one that took its panel from the stock.
fn group_starts(steps: [Step]) -> List<Size> {
  proved require are_linked(steps)
  claim result.size == steps.size
  claim every i, step in steps {
    result[i] == if step.source is :offcut(parent, _) { result[parent] } else { i }
  }

  var starts = List<Size>()
  for index, step in steps {
    starts.push(if step.source is :offcut(parent, _) { starts[parent] } else { index })
  }

  starts
}

// `order` has the steps' old positions, in their new order.
fn renumbered(source: Source, order: [Size]) -> Source {
  match source {
    :stocked(_) => source
    :offcut(parent, cut) => :offcut(order.find(parent) else panic("every step has a place"), cut)
  }
}
