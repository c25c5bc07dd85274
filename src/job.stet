// The steps that saw a cut list, and the pieces that they leave.
import ./panel { Label, Panel }
import ./planner { Plan }

// Where a piece comes from. An offcut is named by the positions of the step and the cut that free
// it, which count from 0.
pub type Source = stocked(Label) | offcut(Size, Size)

pub data Piece { source: Source, panel: Panel }

// Saws one part, for the item at that position in the list. `remainders` has an item for each of
// the plan's cuts, which is none unless its offcut is kept.
pub data Step { item: Size, source: Source, plan: Plan, remainders: List<Panel?> }
  where remainders.size == plan.layout.cuts.size

// The kept offcuts that no step cuts again, in the order that the steps free them.
pub fn leftovers(steps: [Step]) -> List<Piece> {
  var left = List<Piece>()
  for index, step in steps {
    if left.find_where(piece => piece.source == step.source) is some(at) { _ = left.remove(at) }
    for cut, remainder in step.remainders {
      if remainder is some(panel) { left.push(Piece { source: :offcut(index, cut), panel }) }
    }
  }

  left
}

// Puts the steps that come from one stock panel together. The groups are in order of first use, and
// the steps within each keep their order.
pub fn grouped(steps: [Step]) -> List<Step> {
  groups = group_starts(steps)
  order = List.filled_by(steps.size, i => Size(i)).sorted_by(i => (groups[i], i))
  order.map(i => Step { ..steps[i], source: renumbered(steps[i].source, order) })
}

// For each step, the position of the one that took its panel from the stock.
fn group_starts(steps: [Step]) -> List<Size> {
  var starts = List<Size>()
  for index, step in steps {
    starts.push(if step.source is :offcut(parent, _) { starts[parent] } else { index })
  }

  starts
}

// `order` has the steps' old positions, in their new order.
fn renumbered(source: Source, order: [Size]) -> Source {
  match source {
    :stocked(_) => source
    :offcut(parent, cut) => :offcut(order.find(parent) else panic("every step has a place"), cut)
  }
}

// The stock panels that the steps take, in order.
pub fn fetched(steps: [Step]) -> List<Label> {
  steps.filter_map(step => if step.source is :stocked(label) { label } else { none })
}
