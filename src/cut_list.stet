// Plans a whole cut list, one part at a time.
import ./geometry { Rect }
import ./jobs { are_linked, count_for, frees, loose_offcuts, Piece, Step, takes }
import ./panel { Stock }
import ./part { Part }
import ./planner { Shop, usual_effort_limit, worth_of }
import ./shortlist { Candidate }
import ./ways { Way }

part proofs/cut_list

pub const max_parts = 40

pub type Count = Int where 1 <= it <= max_parts

pub data Item { part: Part, count: Count }

pub type CutList = List<Item> where 1 <= it.sum(item => item.count) <= max_parts

// Whether the steps could be sawn in this order, and take the items in turn.
pub spec fn are_sound(steps: [Step], items: [Item], shop: Shop, stock: Stock) -> Bool {
  are_linked(steps) and are_for(steps, items, shop, stock) and are_in_turn(steps, items)
}

// Whether each step's plan is for its item's part, and cuts it from a piece that's really there.
pub spec fn are_for(steps: [Step], items: [Item], shop: Shop, stock: Stock) -> Bool {
  every step in steps {
    step.item < items.size
      and step.plan.part == items[step.item].part
      and is_sawn_from(step, shop, stock)
  }
}

spec fn is_sawn_from(step: Step, shop: Shop, stock: Stock) -> Bool {
  step.plan.layout.is_made_by(shop.blade)
    and if step.source is :stocked(label) { stock.row(label) == step.plan.panel }
}

// Whether the item at `a` has its turn before the one at `b`.
spec fn goes_before(items: [Item], a: Int, b: Int) -> Bool {
  0 <= a < items.size
    and 0 <= b < items.size
    and (area_of(items[a]) > area_of(items[b])
      or (area_of(items[a]) == area_of(items[b]) and a < b))
}

spec fn are_in_turn(steps: [Step], items: [Item]) -> Bool {
  every i, step in steps {
    every j in 0..i { not goes_before(items, step.item, steps[j].item) }
  }
}

spec fn area_of(item: Item) -> Int { item.part.size.length * item.part.size.width }

// Whether the piece is there at the end of the item's turn, before any later item has had one. Any
// offcut counts, whether or not it's large enough to label.
spec fn is_left_for(item: Int, piece: Piece, steps: [Step], items: [Item], stock: Stock) -> Bool {
  is_there = match piece.source {
    :stocked(_) => piece.is_in(stock)
    :offcut(parent, cut) => parent < steps.size
      and steps[parent].plan.layout.cuts.get(cut)?.offcut is some(place)
      and piece.panel == steps[parent].plan.panel.piece(place)
      and not goes_before(items, item, steps[parent].item)
  }

  is_there and every step in steps {
    if step.source == piece.source { goes_before(items, item, step.item) }
  }
}

// Whether the item has all of its parts, or else no piece that was left at its turn could give one
// that's laid this way.
pub spec fn had_its_turn(item: Int, steps: [Step], items: [Item], stock: Stock, way: Way) -> Bool {
  opaque

  0 <= item < items.size
    and count_for(steps, item) <= items[item].count
    and if count_for(steps, item) < items[item].count {
      every piece: Piece, spot: Rect {
        if is_left_for(item, piece, steps, items, stock) {
          not way.gives(piece.panel, spot, items[item].part)
        }
      }
    }
}

// Returns the steps in the order that they were planned. A part that can't be had gets none.
//
// If some parts need no grain, this tries three ways, and takes the one that gives every part and
// loses the least. If there's no such way, it takes the usual one.
pub fn plan(shop: Shop, stock: Stock, items: CutList) -> List<Step> {
  claim are_sound(result, items, shop, stock)
  claim every item in 0..items.size { had_its_turn(item, result, items, stock, :usual) }

  // The ways share these, so that no panel is measured twice.
  var candidates = shortlist.candidates(stock)
  usual = plan_in_turn(shop, stock, edit candidates, items, :usual)
  if items.all(item => item.part.grain is not none) { return usual }

  // A part that's turned to suit itself alone can leave no room for the others.
  along = plan_in_turn(shop, stock, edit candidates, items, :along_length)
  across = plan_in_turn(shop, stock, edit candidates, items, :along_width)
  whole = [usual, along, across].filter(steps => missing(items, steps).all(count => count == 0))

  // Of equals, the first is chosen.
  whole.min_by(steps => loss(shop, steps)) else usual
}

// The worth of the panels that the steps fetch, less that of the offcuts that will get labels.
fn loss(shop: Shop, steps: [Step]) -> Int {
  proved require are_linked(steps)

  fetched = steps.filter(step => step.source is :stocked(_))
  kept = loose_offcuts(steps).filter(offcut => shop.keeps(offcut.panel))
  fetched.sum(step => worth_of(step.plan.panel)) - kept.sum(offcut => worth_of(offcut.panel))
}

// Plans each part as a CUT would, from the stock and what the earlier parts leave.
fn plan_in_turn(
  shop: Shop,
  stock: Stock,
  edit candidates: [Candidate],
  items: CutList,
  way: Way,
) -> List<Step> {
  proved require shortlist.are_all_of(stock, candidates)
  claim shortlist.are_all_of(stock, candidates)
  claim are_sound(result, items, shop, stock)
  claim every item in 0..items.size { had_its_turn(item, result, items, stock, way) }
  claim every step in result { way.allows(step.plan.part, step.plan.layout.rest.size()) }

  // The parts share the effort that a CUT has to itself.
  effort_limit = usual_effort_limit / items.sum(item => item.count)
  order = largest_first(items)

  var steps = List<Step>()
  for done, item in order {
    invariant every earlier in order[..done] { had_its_turn(earlier, steps, items, stock, way) }
    invariant every k in done..order.size {
      every step in steps { goes_before(items, step.item, order[k]) }
    }

    for planned in 0..items[item].count {
      invariant are_sound(steps, items, shop, stock) and shortlist.are_all_of(stock, candidates)
      invariant every step in steps { step.item == item or goes_before(items, step.item, item) }
      invariant count_for(steps, item) == planned

      // If one is missing, then so are the rest, since they'd have the same pieces to choose from.
      step = next_step(
        shop,
        edit candidates,
        steps,
        item,
        items[item].part,
        way,
        effort_limit,
      ) else {
        proof nothing_was_left(item, steps, items, stock, candidates, way)
        break
      }

      // This step comes too late to change what was left for an earlier item.
      prove every earlier in order[..done] {
        had_its_turn(earlier, steps + [step], items, stock, way)
      } by {
        later_step_changes_no_turn(earlier, steps, step, items, stock, way)
      }

      steps.push(step)
    }
  }

  steps
}

// The items' positions, in the order that they have their turns.
fn largest_first(items: [Item]) -> List<Size> {
  claim every item: Size { result.has(item) == (item < items.size) }
  claim every i, item in result {
    every j in 0..i { goes_before(items, result[j], item) }
  }

  List.filled_by(items.size, i => Size(i)).sorted_by(i => (-items[i].part.size.outline().area(), i))
}

fn next_step(
  shop: Shop,
  edit candidates: [Candidate],
  steps: [Step],
  item: Size,
  part: Part,
  way: Way,
  effort_limit: Int,
) -> Step? {
  proved require are_linked(steps)
  claim candidates.size == (old candidates).size
    and every i, candidate in candidates { candidate.piece == (old candidates)[i].piece }
  claim if result is some(step) {
    step.item == item
      and step.plan.part == part
      and way.allows(part, step.plan.layout.rest.size())
      and step.plan.layout.is_made_by(shop.blade)
      and is_at_hand(Piece { source: step.source, panel: step.plan.panel }, old candidates, steps)
  } else {
    every piece: Piece, spot: Rect {
      if is_at_hand(piece, old candidates, steps) { not way.gives(piece.panel, spot, part) }
    }
  }

  // Of equals, the first is chosen.
  pieces = shortlist.of(edit candidates, steps, part, way, effort_limit) + loose_offcuts(steps)
  (index, plan) = try shop.choose(pieces.map(piece => piece.panel), part, way, effort_limit)
  Step(item, pieces[index].source, plan)
}

spec fn is_at_hand(piece: Piece, candidates: [Candidate], steps: [Step]) -> Bool {
  not takes(steps, piece.source)
    and (frees(steps, piece.source, piece.panel)
      or any candidate in candidates { candidate.piece == piece })
}

// For each item, how many of its parts have no step.
pub fn missing(items: [Item], steps: [Step]) -> List<Int> {
  claim result.size == items.size
    and every i, item in items { result[i] == item.count - count_for(steps, i) }

  List.filled_by(items.size, i => items[i].count - steps.count(step => step.item == i))
}
