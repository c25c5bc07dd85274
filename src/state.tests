// These tests break each rule in `State.rules` on purpose, which the commands never do.
import ./geometry { Dimensions }

fn sample() -> Panel {
  Panel { material: "oak", size: Dimensions { length: 9, width: 9 }, grain: none, rack: "A" }
}

// Returns whether the rules allow this edit, after panel 1 was added and then removed.
fn is_allowed(make_edit: fn(edit State) fails Refusal) -> Bool {
  var before = State.new()
  before.remove_panel(before.add_panel(sample()))
  before.receipts.insert("a", Receipt { request: "drop 1", reply: "OK a\n" })

  var after = copy before, tx = saved_state.fake_tx("", Moment.epoch())
  make_edit(edit after)
  saved_state.run_rules(before, after, edit tx)
  tx.broken_rule is none
}

test "a number can't be used twice" {
  expect is_allowed(state => { _ = state.add_panel(sample()) })
  expect not is_allowed(state => state.panels.insert(Label(each(1, 2)), sample()))
  expect not is_allowed(state => { state.labels_issued = 0 })
}

test "a receipt can't be changed or removed" {
  expect not is_allowed(state => state.receipts.remove("a"))
  expect not is_allowed(state => state.receipts.put("a", Receipt { request: "drop 1", reply: "" }))
}
