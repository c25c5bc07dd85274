// The steps that saw a cut list, and the pieces that they leave.
import ./panel { Label, Panel }
import ./planner { Plan }

// Where a piece comes from. An offcut is named by the positions of the step and the cut that free
// it, which count from 0.
pub type Source = stocked(Label) | offcut(Size, Size)

pub data Piece { source: Source, panel: Panel }

// Saws one part, for the item at that position in the list. `remainders` has an item for each of
// the plan's cuts, which is none unless its offcut is kept.
pub data Step { item: Size, source: Source, plan: Plan, remainders: List<Panel?> }
  where remainders.size == plan.layout.cuts.size

// The kept offcuts that no step cuts again, in the order that the steps free them.
pub fn leftovers(steps: [Step]) -> List<Piece> {
  var left = List<Piece>()
  for index, step in steps {
    if left.find_where(piece => piece.source == step.source) is some(at) { _ = left.remove(at) }
    for cut, remainder in step.remainders {
      if remainder is some(panel) { left.push(Piece { source: :offcut(index, cut), panel }) }
    }
  }

  left
}
