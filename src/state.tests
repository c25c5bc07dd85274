// These tests break each rule in `State.rules` on purpose, which the commands never do.
import ./fixtures { oak }
import ./geometry { Rect }
import ./undo { Remainder }

const knot = Rect { left: 1, bottom: 1, right: 3, top: 3 }

fn sample() -> Panel { oak(9, 8, [knot]) }

fn plan_taking(number: Int, remainders: [Remainder] = []) -> SavedPlan {
  SavedPlan { taken: [Taken { label: Label(number), panel: sample() }], remainders }
}

// Returns whether the rules allow this edit, after plan "c" took panel 1 and made panel 2. Plan "b"
// had taken panel 1 too, and was undone.
fn is_allowed(make_edit: fn(edit State) fails Refusal) -> Bool {
  var before = State.new()
  before.remove_panel(before.add_panel(sample()))
  _ = before.add_panel(sample())
  before.receipts.insert("a", Receipt { request: "drop 1", reply: "OK a\n" })
  remainder = Remainder { label: Label(2), origin: Label(1), place: sample().size.outline() }
  before.plans.insert("b", SavedPlan { ..plan_taking(1), is_undone: true })
  before.plans.insert("c", plan_taking(1, [remainder]))

  var after = copy before, tx = saved_state.fake_tx("", Moment.epoch())
  make_edit(edit after)
  saved_state.run_rules(before, after, edit tx)
  tx.broken_rule is none
}

test "a number can't be used twice" {
  expect is_allowed(state => { _ = state.add_panel(sample()) })
  expect not is_allowed(state => state.panels.insert(Label(each(1, 3)), sample()))
  expect not is_allowed(state => { state.labels_issued = 0 })
}

fn can_become(panel: Panel) -> Bool { is_allowed(state => state.panels.put(Label(2), panel)) }

test "a panel can be moved or removed, but can't become a different piece" {
  expect can_become(Panel { ..sample(), rack: "B" })
  expect is_allowed(state => state.remove_panel(Label(2)))
  expect not can_become(Panel { ..sample(), material: "ash" })
  expect not can_become(Panel { ..sample(), size: sample().size.turned() })
  expect not can_become(Panel { ..sample(), grain: :width })
  expect not can_become(Panel { ..sample(), grain: none })
}

test "a panel can gain a blemish, but can't lose one or have one shrink" {
  smaller = Rect { ..knot, right: 2 }
  expect can_become(Panel { ..sample(), blemishes: [knot, smaller] })
  expect not can_become(Panel { ..sample(), blemishes: [] })
  expect not can_become(Panel { ..sample(), blemishes: [smaller] })
}

test "a receipt can't be changed or removed" {
  expect not is_allowed(state => state.receipts.remove("a"))
  expect not is_allowed(state => state.receipts.put("a", Receipt { request: "drop 1", reply: "" }))
  with_steps = Receipt { request: "drop 1", reply: "OK a\n", steps: ["step 1 of 1 item 1\n"] }
  expect not is_allowed(state => state.receipts.put("a", with_steps))
}

fn can_come_back_as(panel: Panel) -> Bool {
  is_allowed(state => {
    _ = state.take_back("c")
    state.panels.put(Label(1), panel)
  })
}

test "a number only comes back on its own piece, with all of its blemishes" {
  expect can_come_back_as(sample())
  expect can_come_back_as(Panel { ..sample(), blemishes: [knot, Rect { ..knot, right: 5 }] })
  expect not can_come_back_as(Panel { ..sample(), blemishes: [] })
  expect not can_come_back_as(Panel { ..sample(), material: "ash" })
  expect not can_come_back_as(Panel { ..sample(), size: sample().size.turned() })
  expect not can_come_back_as(Panel { ..sample(), grain: none })
}

test "a plan can't be undone in part" {
  expect not is_allowed(state => {
    _ = state.take_back("c")
    if each(true, false) {
      state.panels.insert(Label(2), sample())
    } else {
      state.remove_panel(Label(1))
    }
  })
}

test "a plan can't be changed, removed or revived" {
  expect not is_allowed(state => state.plans.remove(each("b", "c")))
  expect not is_allowed(state => state.plans.put(each("b", "c"), plan_taking(1)))
}

test "a new plan has to take its panels out of the stock" {
  expect is_allowed(state => {
    state.plans.insert("d", plan_taking(2))
    state.remove_panel(Label(2))
  })

  expect not is_allowed(state => state.plans.insert("d", plan_taking(each(1, 2))))
}
