// Carries out the commands. Nothing here waits, so the tests need no fakes.
import ./cut_list { CutList }
import ./jobs { Job }
import ./outcome {
  LabeledJob, LabeledPlan, grouping_keeps_every_part, may_refuse, Outcome, saves_plans,
}
import ./panel { BlemishError, Label, Panel }
import ./part { Part }
import ./planner { Shop }
import ./protocol { Command, RequestId }
import ./refusals { Refusal }
import ./replies
import ./saved_plans
import ./state { Receipt, State }

pub fn show(state: State, id: RequestId, label: Label) -> Text {
  claim if state.panels.row(label) is some(stocked) {
    result == replies.ok(id, replies.panel_lines(label, stocked))
  } else {
    result == replies.refusal(id, :no_such_panel)
  }

  panel = state.panel(label) catch reason { return replies.refusal(id, reason) }
  replies.ok(id, replies.panel_lines(label, panel))
}

// Carries out the job on a copy of the state, so that a TRY can't disagree with a JOB.
pub fn preview(state: State, shop: Shop, id: RequestId, items: CutList) -> Text {
  claim any outcome: Outcome, after: State {
    outcome.is_right(:job(items), shop, state.plans, state.panels, after.panels)
      and result == replies.to_command(id, outcome)
  }

  var scratch = copy state

  // allow(lost-edit): only the reply is wanted.
  outcome = cut_all(edit scratch, shop, items) catch reason { :refused(reason) }
  replies.to_command(id, outcome)
}

// `number` counts from 1.
pub fn show_step(state: State, id: RequestId, job_id: Str, number: Size) -> Text {
  // The reply depends on nothing but the job's receipt, which never changes, and whether the job
  // has been undone.
  claim if RequestId.of(job_id) is some(key)
      and state.receipts.row(key) is some(receipt)
      and receipt.steps.size > 0 {
    result
      == if state.plans.row(key) is some(plan) and plan.is_undone {
        replies.refusal(id, :undone)
      } else if 1 <= number <= receipt.steps.size {
        replies.ok(id, receipt.steps[number - 1])
      } else {
        replies.refusal(id, :no_such_step)
      }
  } else {
    result == replies.refusal(id, :no_such_job)
  }

  steps = state.saved_steps(job_id)
  if steps.is_empty() { return replies.refusal(id, :no_such_job) }
  if state.is_undone(job_id) { return replies.refusal(id, :undone) }
  replies.ok(id, steps.get(number - 1) else return replies.refusal(id, :no_such_step))
}

// Returns the reply. `request` is the text that `command` was read from.
//
// A refusal gets a receipt too. Otherwise a late copy of a refused request could be carried out
// after the terminal had been told that it wasn't.
pub fn answer_once(
  edit state: State,
  shop: Shop,
  id: RequestId,
  request: Str,
  command: Command,
) -> Text {
  spec earlier = (old state).receipts.row(id)

  // A retransmitted request gets the first reply, and changes nothing.
  claim if earlier is some(receipt) {
    identical(state, old state)
      and result
        == if receipt.request == request { receipt.reply } else { replies.refusal(id, :id_reused) }
  }

  // Any other leaves a receipt for just what it was told.
  claim if earlier is none {
    state.receipts.row(id) is some(receipt)
      and receipt.request == request
      and receipt.reply == result
      and state.receipts.differs_only_at(old state.receipts, id)
  }

  // It's carried out, or else refused for a true reason without using a number. Its reply and its
  // steps are written from what happened.
  claim if earlier is none {
    any outcome: Outcome {
      outcome.is_right(command, shop, old state.plans, old state.panels, state.panels)
        and result == replies.to_command(id, outcome)
        and state.receipts.row(id)?.steps == replies.steps_of(outcome)
        and (if outcome is :short(_) | :refused(_) { state.label_due() == (old state).label_due() })
        and saves_plans(outcome, id, command, old state, state)
    }
  }

  // So no panel is ever in stock with a piece of it, as proofs/state.stet shows.
  claim if (old state).is_valid() { state.is_valid() }

  // The stock never grows past README.md's limit.
  claim state.panels.size() <= max((old state.panels).size(), 10_000)

  if state.receipts.get(id) is some(receipt) {
    return if receipt.request == request { receipt.reply } else { replies.refusal(id, :id_reused) }
  }

  outcome = carry_out(edit state, shop, command)
  reply = replies.to_command(id, outcome)
  state.receipts.insert(id, Receipt { request, reply, steps: replies.steps_of(outcome) })
  if saved_plans.of(outcome) is some(plan) { state.plans.insert(id, plan) }
  reply
}

fn carry_out(edit state: State, shop: Shop, command: Command) -> Outcome {
  claim result.is_right(command, shop, old state.plans, old state.panels, state.panels)
  claim if result is :short(_) | :refused(_) { identical(state, old state) }
  claim state.panels.size() <= max((old state.panels).size(), 10_000)
  claim if result is :taken_back(_) {
    command is :undo(plan_id)
      and RequestId.of(plan_id) is some(key)
      and state.has_undone(key, old state)
  } else {
    identical(state.plans, old state.plans) and state.has_only_new_numbers(old state)
  }

  run(edit state, shop, command) catch e {
    match e {
      Refusal(reason) => :refused(reason)
      BlemishError(reason) => :not_marked(reason)
    }
  }
}

fn run(edit state: State, shop: Shop, command: Command) -> Outcome fails Refusal | BlemishError {
  // A refusal is saved along with its receipt, so it mustn't leave any edit behind.
  claim if fails { identical(state, old state) }

  match command {
    :cut(part) => :planned(cut_part(edit state, shop, part))
    :job(items) => cut_all(edit state, shop, items)
    :add(panel) => :stocked(state.add_panel(panel), panel)
    :mark(label, blemish) => :stocked(label, state.edit_panel(label, panel => panel.mark(blemish)))
    :move(label, rack) => :stocked(label, state.edit_panel(label, panel => { panel.rack = rack }))
    :drop(label) => {
      state.remove_panel(label)
      :dropped
    }
    :undo(plan_id) => :taken_back(state.take_back(plan_id))
  }
}

fn cut_part(edit state: State, shop: Shop, part: Part) -> LabeledPlan fails Refusal {
  claim if succeeds { result.is_right(part, shop, old state.panels, state.panels) }
  claim if fails reason {
    may_refuse(:cut(part), reason, shop, old state.plans, old state.panels)
  }

  claim if succeeds { state.panels.size() <= 10_000 }

  // The rows are in the order of their numbers, so the oldest of equals is used.
  stock = state.panels.all().to_list()
  (index, plan) = shop.choose(stock.map(((_, panel)) => panel), part) else fail :no_fit
  (label, _) = stock[index]
  prove plan.layout.cuts.size <= 4
  new_labels = swap_for_remainders(edit state, shop, [label], plan.offcuts())
  LabeledPlan { label, plan, new_labels }
}

fn cut_all(edit state: State, shop: Shop, items: CutList) -> Outcome fails Refusal {
  claim if succeeds {
    result.is_right(:job(items), shop, old state.plans, old state.panels, state.panels)
  }

  claim if fails reason {
    may_refuse(:job(items), reason, shop, old state.plans, old state.panels)
  }

  claim if succeeds and result is :accepted(_) {
    state.panels.size() <= 10_000
  } else {
    identical(state, old state)
  }

  planned = cut_list.plan(shop, state.panels, items)
  missing = cut_list.missing(items, planned)
  if missing.any(count => count > 0) { return :short(missing) }

  job = Job(planned)
  proof grouping_keeps_every_part(planned, job, items, shop, state.panels)
  offcuts = job.loose_offcuts.map(offcut => some(offcut.panel))
  new_labels = swap_for_remainders(edit state, shop, job.fetched(), offcuts)
  labeled = LabeledJob { job, new_labels }
  prove labeled.is_right(items, shop, old state.panels, state.panels)
  :accepted(labeled)
}

// Takes the panels out of the stock, and puts in those of their offcuts that the shop keeps.
// Returns a label for each offcut, which is none unless it's kept.
fn swap_for_remainders(
  edit state: State,
  shop: Shop,
  taken: [Label],
  offcuts: [Panel?],
) -> List<Label?> fails Refusal {
  spec usable = offcuts.count(offcut => offcut is some(panel) and shop.is_usable(panel))
  claim fails == ((old state.panels).size() - taken.size + usable > 10_000)
  claim if succeeds {
    result.size == offcuts.size and every i, offcut in offcuts {
      if offcut is some(panel) and shop.is_usable(panel) {
        state.stocks(result[i], panel)
      } else {
        result[i] is none
      }
    }
  }

  kept =
    offcuts.map(offcut => if offcut is some(panel) and shop.keeps(panel) { panel } else { none })
  state.replace_panels(taken, kept)
}
