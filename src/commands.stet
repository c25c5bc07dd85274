// Carries out the commands. Nothing here waits, so the tests need no fakes.
import ./panel { BlemishError, Label }
import ./protocol { Command, RequestId }
import ./replies
import ./state { Receipt, Refusal, State }

pub fn show(state: State, id: RequestId, label: Label) -> Text {
  panel = state.panel(label) catch refusal { return replies.refusal(id, refusal.name) }
  replies.ok(id, replies.panel_lines(label, panel))
}

// Returns the reply. `request` is the text that `command` was read from.
//
// A refusal gets a receipt too. Otherwise a late copy of a refused request could be carried out
// after the terminal had been told that it wasn't.
pub fn answer_once(edit state: State, id: RequestId, request: Str, command: Command) -> Text {
  spec earlier = (old state).receipts.row(id)

  // A retransmitted request gets the first reply, and changes nothing.
  claim if earlier is some(receipt) {
    identical(state, old state) and (receipt.request != request or result == receipt.reply)
  }

  // Any other leaves a receipt for just what it was told.
  claim if earlier is none {
    state.receipts.row(id) is some(receipt)
      and receipt.request == request
      and receipt.reply == result
  }

  if state.receipts.get(id) is some(receipt) {
    return if receipt.request == request { receipt.reply } else { replies.refusal(id, "id_reused") }
  }

  reply = answer(edit state, id, command)
  state.receipts.insert(id, Receipt { request, reply })
  reply
}

fn answer(edit state: State, id: RequestId, command: Command) -> Text {
  body = run(edit state, command) catch e {
    return replies.refusal(id, match e {
      Refusal(refusal) => refusal.name
      BlemishError(refusal) => refusal.name
    })
  }

  replies.ok(id, body)
}

fn run(edit state: State, command: Command) -> Text fails Refusal | BlemishError {
  // A refusal is saved along with its receipt, so it mustn't leave any edit behind.
  claim if fails { identical(state, old state) }

  match command {
    :add(panel) => replies.panel_lines(state.add_panel(panel), panel)
    :mark(label, blemish) =>
      replies.panel_lines(label, state.edit_panel(label, panel => panel.mark(blemish)))
    :move(label, rack) =>
      replies.panel_lines(label, state.edit_panel(label, panel => { panel.rack = rack }))
    :drop(label) => {
      state.remove_panel(label)
      ""
    }
  }
}
