// Builds what's saved of an accepted CUT or JOB. undo.stet has its type, and takes it back.
import ./cut_list { Item }
import ./geometry { Rect }
import ./outcome { LabeledJob, LabeledPlan, Outcome }
import ./panel { Label, Stock }
import ./part { Part }
import ./planner { Shop }
import ./protocol { Command }
import ./undo { Plans, Remainder, SavedPlan, Taken }

// Returns none unless it's an accepted CUT or JOB.
pub fn of(outcome: Outcome) -> SavedPlan? {
  claim (result is not none) == (outcome is :planned(_) | :accepted(_))
  claim every command: Command, shop: Shop, plans: Plans, before: Stock, after: Stock {
    if result is some(plan) and outcome.is_right(command, shop, plans, before, after) {
      plan.records(before, after)
    }
  }

  match outcome {
    :planned(labeled) => of_cut(labeled)
    :accepted(labeled) => of_job(labeled)
    else => none
  }
}

fn of_cut(labeled: LabeledPlan) -> SavedPlan {
  claim every part: Part, shop: Shop, before: Stock, after: Stock {
    if labeled.is_right(part, shop, before, after) { result.records(before, after) }
  }

  // Each remainder lies just where the plan shows its offcut.
  claim every remainder in result.remainders {
    remainder.origin == labeled.label and any i, cut in labeled.plan.layout.cuts {
      labeled.new_labels[i] == remainder.label and cut.offcut == remainder.place
    }
  }

  LabeledPlan { label, plan, new_labels } = labeled
  places = plan.layout.cuts.map(cut => cut.offcut.map(place => (label, place)))
  SavedPlan {
    taken: [Taken { label, panel: plan.panel }],
    remainders: remainders(new_labels, places),
  }
}

fn of_job(labeled: LabeledJob) -> SavedPlan {
  claim every items: List<Item>, shop: Shop, before: Stock, after: Stock {
    if labeled.is_right(items, shop, before, after) { result.records(before, after) }
  }

  LabeledJob { job, new_labels } = labeled
  taken = job.steps.filter_map(step => {
    if step.source is :stocked(label) { Taken { label, panel: step.plan.panel } } else { none }
  })

  places = job.loose_offcuts.map(offcut => some(job.locate(offcut.source)))
  SavedPlan { taken, remainders: remainders(new_labels, places) }
}

// Pairs each new label with its offcut's place, which is a stock panel and a rectangle on it. A cut
// that only shaves an edge has none.
fn remainders(new_labels: [Label?], places: [(Label, Rect)?]) -> List<Remainder> {
  claim every remainder in result {
    any i in 0..new_labels.size {
      new_labels[i] == remainder.label
        and places.get(i) == some(some((remainder.origin, remainder.place)))
    }
  }

  claim every i in 0..new_labels.size {
    if new_labels[i] is some(label) {
      any remainder in result { remainder.label == label }
    }
  }

  var found = List<Remainder>()
  for index, new_label in new_labels {
    label = new_label else continue
    (origin, place) = places[index] else panic("only an offcut gets a label")
    found.push(Remainder { label, origin, place })
  }

  found
}
