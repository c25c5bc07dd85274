// Plans a whole cut list, one part at a time.
import ./jobs { leftovers, Step }
import ./panel { Label, Panel }
import ./part { Part }
import ./planner { Shop, usual_effort_limit }
import ./shortlist { Candidate }

pub const max_parts = 40

pub type Count = Int where 1 <= it <= max_parts

pub data Item { part: Part, count: Count }

pub type CutList = List<Item> where 1 <= it.sum(item => item.count) <= max_parts

// Returns the steps in the order that they were planned. A part that can't be had gets none.
//
// `stock` is in the order of its numbers, so that the oldest of equals is used.
pub fn plan(shop: Shop, stock: [(Label, Panel)], items: CutList) -> List<Step> {
  // The parts share the effort that a CUT has to itself.
  effort_limit = usual_effort_limit / items.sum(item => item.count)
  largest_first =
    List.filled_by(items.size, i => i).sorted_by(i => (-items[i].part.size.outline().area(), i))

  var steps = List<Step>(), candidates = shortlist.candidates(stock)
  for item in largest_first {
    for _ in 0..items[item].count {
      // If one is missing, then so are the rest, since they'd have the same pieces to choose from.
      step =
        next_step(shop, edit candidates, steps, item, items[item].part, effort_limit) else break
      steps.push(step)
    }
  }

  steps
}

fn next_step(
  shop: Shop,
  edit candidates: [Candidate],
  steps: [Step],
  item: Size,
  part: Part,
  effort_limit: Int,
) -> Step? {
  // Of equals, the first is chosen.
  pieces = shortlist.of(edit candidates, steps, part, effort_limit) + leftovers(steps)
  (index, plan) = try shop.choose(pieces.map(piece => piece.panel), part, effort_limit)
  Step(shop, item, pieces[index].source, plan)
}

// For each item, how many of its parts have no step.
pub fn missing(items: [Item], steps: [Step]) -> List<Int> {
  List.filled_by(items.size, i => items[i].count - steps.count(step => step.item == i))
}
