// Carries out the commands. Nothing here waits, so the tests need no fakes.
import ./protocol { Command, RequestId }
import ./replies
import ./state { Refusal, State }

// Returns the reply.
pub fn answer(edit state: State, id: RequestId, command: Command) -> Text {
  body = run(edit state, command) catch refusal { return replies.refusal(id, refusal.name) }
  replies.ok(id, body)
}

fn run(edit state: State, command: Command) -> Text fails Refusal {
  match command {
    :add(panel) => replies.panel_lines(state.add_panel(panel), panel)
  }
}
