// Carries out the commands. Nothing here waits, so the tests need no fakes.
import ./outcome { Job, nothing_gives }
import ./panel { BlemishError, Label }
import ./part { Part }
import ./planner { Shop }
import ./protocol { Command, RequestId }
import ./replies
import ./state { Receipt, Refusal, State }

pub fn show(state: State, id: RequestId, label: Label) -> Text {
  panel = state.panel(label) catch refusal { return replies.refusal(id, refusal.name) }
  replies.ok(id, replies.panel_lines(label, panel))
}

// Returns the reply. `request` is the text that `command` was read from.
//
// A refusal gets a receipt too. Otherwise a late copy of a refused request could be carried out
// after the terminal had been told that it wasn't.
pub fn answer_once(
  edit state: State,
  shop: Shop,
  id: RequestId,
  request: Str,
  command: Command,
) -> Text {
  spec earlier = (old state).receipts.row(id)

  // A retransmitted request gets the first reply, and changes nothing.
  claim if earlier is some(receipt) {
    identical(state, old state) and (receipt.request != request or result == receipt.reply)
  }

  // Any other leaves a receipt for just what it was told.
  claim if earlier is none {
    state.receipts.row(id) is some(receipt)
      and receipt.request == request
      and receipt.reply == result
  }

  if state.receipts.get(id) is some(receipt) {
    return if receipt.request == request { receipt.reply } else { replies.refusal(id, "id_reused") }
  }

  reply = answer(edit state, shop, id, command)
  state.receipts.insert(id, Receipt { request, reply })
  reply
}

fn answer(edit state: State, shop: Shop, id: RequestId, command: Command) -> Text {
  body = run(edit state, shop, command) catch e {
    return replies.refusal(id, match e {
      Refusal(refusal) => refusal.name
      BlemishError(refusal) => refusal.name
    })
  }

  replies.ok(id, body)
}

fn run(edit state: State, shop: Shop, command: Command) -> Text fails Refusal | BlemishError {
  // A refusal is saved along with its receipt, so it mustn't leave any edit behind.
  claim if fails { identical(state, old state) }

  match command {
    :cut(part) => {
      Job { label, plan, new_labels } = cut_part(edit state, shop, part)
      replies.plan_lines(label, plan, new_labels)
    }
    :add(panel) => replies.panel_lines(state.add_panel(panel), panel)
    :mark(label, blemish) =>
      replies.panel_lines(label, state.edit_panel(label, panel => panel.mark(blemish)))
    :move(label, rack) =>
      replies.panel_lines(label, state.edit_panel(label, panel => { panel.rack = rack }))
    :drop(label) => {
      state.remove_panel(label)
      ""
    }
  }
}

fn cut_part(edit state: State, shop: Shop, part: Part) -> Job fails Refusal {
  claim if succeeds { result.is_right(part, shop, old state.panels, state.panels) }
  claim if fails :no_fit { nothing_gives(old state.panels, part) }

  // The rows are in the order of their numbers, so the oldest of equals is used.
  stock = state.panels.all().to_list()
  (index, plan) = shop.choose(stock.map(((_, panel)) => panel), part) else fail :no_fit
  (label, _) = stock[index]
  new_labels = state.replace_panel(label, plan.layout.cuts.map(cut => shop.remainder(plan, cut)))
  Job { label, plan, new_labels }
}
