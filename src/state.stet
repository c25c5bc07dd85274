// The stored data, and the rules that every change to it has to follow.
import server/saved_state
import server/store
import ./panel { BlemishError, Label, Panel }
import ./protocol { RequestId }

const max_panels = 10_000

// Why a well-formed request wasn't carried out. The terminal gets the case's name.
pub type Refusal = full | no_such_panel

// The reply is kept as it was sent, so a repeat doesn't depend on the stock, the options or the
// build.
pub data Receipt { request: Text, reply: Text }

pub type State {
  pub readonly panels: store.Table<Label, Panel> = store.Table(max_rows: max_panels),
  labels_issued: Int = 0,
  pub receipts: store.Table<RequestId, Receipt, store.OnDisk> = store.Table(),
}

pub State is store.Tables

pub const database = saved_state.Database<State>.new()

pub fn State.new() -> State { State {} }

pub State is saved_state.Stored {
  // This runs after every change, and nothing is saved if a rule is broken.
  fn rules(before: State, after: State, edit tx: saved_state.Tx) {
    labels_are_new = after.labels_issued >= before.labels_issued
      and after.panels.all_changes(before.panels, (label, earlier, _) => {
        earlier is not none or before.labels_issued < Int(label) <= after.labels_issued
      })

    tx.guard_rule("a new panel gets a number that was never issued", labels_are_new)

    receipts_are_fixed = after.receipts.all_old_rows(before.receipts, _ => false)
    tx.guard_rule("a receipt is never changed or removed", receipts_are_fixed)
  }
}

pub fn State.panel(self, label: Label) -> Panel fails Refusal {
  @panels.get(label) else fail :no_such_panel
}

pub fn State.add_panel(edit self, take panel: Panel) -> Label fails Refusal {
  if @panels.size() >= max_panels { fail :full }
  @labels_issued += 1
  label = Label(@labels_issued)
  @panels.insert(label, panel)
  label
}

// Returns the panel as it is afterward.
pub fn State.edit_panel(
  edit self,
  label: Label,
  change: fn(edit Panel) fails BlemishError,
) -> Panel {
  var panel = @panel(label)
  change(edit panel)
  @panels.put(label, panel)
  panel
}

pub fn State.remove_panel(edit self, label: Label) fails Refusal {
  if not @panels.has(label) { fail :no_such_panel }
  @panels.remove(label)
}
