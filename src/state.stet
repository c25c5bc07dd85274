// The stored data, and the rules that every change to it has to follow.
import server/saved_state
import server/store
import ./outcome { undo_may_be_refused }
import ./panel { BlemishError, Label, Panel }
import ./protocol { RequestId }
import ./refusals { Refusal }
import ./undo { Plans, SavedPlan, Taken }

part proofs/state

const max_panels = 10_000

// A number that the labels can be told to carry on from. They may count on past its limit.
pub type NextLabel = Int where 1 <= it <= 1_000_000_000

// The reply is kept as it was sent, so a repeat doesn't depend on the stock, the options or the
// build. So is the text of an accepted job's steps. No other request has any.
pub data Receipt { request: Text, reply: Text, steps: List<Text> = [] }

pub type State {
  pub readonly panels: store.Table<Label, Panel> = store.Table(),
  labels_issued: Int = 0,  // This includes any that were skipped.
  pub receipts: store.Table<RequestId, Receipt, store.OnDisk> = store.Table(),
  pub plans: Plans = store.Table(),  // These are by the id of their CUT or JOB.
}

pub State is store.Tables

pub const database = saved_state.Database<State>.new()

pub fn State.new() -> State { State {} }

pub State is saved_state.Stored {
  // This runs after every change, and nothing is saved if a rule is broken.
  fn rules(before: State, after: State, edit tx: saved_state.Tx) {
    labels_are_new = after.labels_issued >= before.labels_issued
      and after.panels.all_changes(before.panels, (label, earlier, later) => {
        earlier is not none
          or before.labels_issued < Int(label) <= after.labels_issued
          or (later is some(now) and is_given_back(label, now, before.plans, after.plans))
      })

    kept_labels_are_new =
      tx.keeps_rule("a panel gets a number that was never issued, or its own back", labels_are_new)
    proved require kept_labels_are_new

    pieces_are_fixed = after.panels.all_changes(before.panels, (_, earlier, later) => {
      earlier is not some(was) or later is not some(now) or is_same_piece(was, now)
    })

    kept_pieces_are_fixed =
      tx.keeps_rule("a number's material, size and grain never change", pieces_are_fixed)
    proved require kept_pieces_are_fixed

    blemishes_stay = after.panels.all_changes(before.panels, (_, earlier, later) => {
      earlier is not some(was) or later is not some(now) or keeps_blemishes(was, now)
    })

    kept_blemishes_stay = tx.keeps_rule("a panel never loses a blemish", blemishes_stay)
    proved require kept_blemishes_stay

    receipts_are_fixed = after.receipts.all_old_rows(before.receipts, _ => false)
    kept_receipts_are_fixed =
      tx.keeps_rule("a receipt is never changed or removed", receipts_are_fixed)
    proved require kept_receipts_are_fixed

    plans_follow_stock = after.plans.all_changes(before.plans, (_, earlier, later) => {
      later is some(now)
        and if earlier is some(was) {
          not was.is_undone
            and now == SavedPlan { ..was, is_undone: true }
            and was.taken.all(taken => after.panels.has(taken.label))
            and was.remainders.all(
              it => before.panels.has(it.label) and not after.panels.has(it.label)
            )
        } else {
          not now.is_undone and now.taken.all(taken => {
            before.panels.get(taken.label) == taken.panel and not after.panels.has(taken.label)
          })
        }
    })

    kept_plans_follow_stock = tx.keeps_rule(
      "a plan keeps the panels that it takes, and is undone whole and once",
      plans_follow_stock,
    )
    proved require kept_plans_follow_stock

    if not tx.skips_proof {
      proved require if before.is_valid() { after.is_valid() }
    }
  }
}

fn is_same_piece(was: Panel, now: Panel) -> Bool {
  now.material == was.material and now.size == was.size and now.grain == was.grain
}

fn keeps_blemishes(was: Panel, now: Panel) -> Bool {
  was.blemishes.all(blemish => now.blemishes.has(blemish))
}

// Whether this change undoes a plan that took the panel. A saved plan can't change in any other
// way.
fn is_given_back(label: Label, now: Panel, before: Plans, after: Plans) -> Bool {
  not after.all_old_rows(before, plan => not plan.taken.any(taken => {
    taken.label == label and is_same_piece(taken.panel, now) and keeps_blemishes(taken.panel, now)
  }))
}

pub fn State.panel(self, label: Label) -> Panel fails Refusal {
  @panels.get(label) else fail :no_such_panel
}

// This is empty unless the id is an accepted job's.
pub fn State.saved_steps(self, id: Str) -> List<Text> {
  @receipts.get(RequestId.of(id) else return [])?.steps else []
}

// An older build's job has no saved plan, and can't have been undone.
pub fn State.is_undone(self, id: Str) -> Bool {
  @plans.get(RequestId.of(id) else return false)?.is_undone else false
}

// The rules keep every new number at or above this, and never let it fall.
pub spec fn State.label_due(self) -> Int { @labels_issued + 1 }

// Whether this is `earlier` with no number below `next` left to issue, and no other change.
pub spec fn State.has_skipped_to(self, next: Int, earlier: State) -> Bool {
  @label_due() == max(earlier.label_due(), next)
    and identical(@panels, earlier.panels)
    and identical(@receipts, earlier.receipts)
    and identical(@plans, earlier.plans)
}

// Whether each panel that has come into the stock has a number that was issued since `earlier`.
pub spec fn State.has_only_new_numbers(self, earlier: State) -> Bool {
  @label_due() >= earlier.label_due() and every label: Label {
    if earlier.panels.row(label) is none and @panels.row(label) is not none {
      earlier.label_due() <= Int(label) < @label_due()
    }
  }
}

// Whether this is `earlier` with that plan taken back, and no other plan or number touched.
pub spec fn State.has_undone(self, id: RequestId, earlier: State) -> Bool {
  earlier.plans.row(id) is some(plan)
    and plan.is_taken_back(earlier.panels, @panels)
    and @plans.row(id) == SavedPlan { ..plan, is_undone: true }
    and @plans.differs_only_at(earlier.plans, id)
    and @label_due() == earlier.label_due()
}

// Whether this is `earlier` with one more saved plan, which is what has happened to the stock.
pub spec fn State.has_planned(self, id: RequestId, earlier: State) -> Bool {
  earlier.plans.row(id) is none
    and @plans.row(id) is some(plan)
    and plan.records(earlier.panels, @panels)
    and @plans.differs_only_at(earlier.plans, id)
    and @has_only_new_numbers(earlier)
}

pub fn State.skip_to(edit self, next: NextLabel) { @labels_issued = max(@labels_issued, next - 1) }

pub fn State.add_panel(edit self, take panel: Panel) -> Label fails Refusal {
  @check_room_for(1)
  @insert_panel(panel)
}

// Takes panels out of the stock, and gives a number to each offcut in `kept`. The result has each
// number in its offcut's position, and none where `kept` has none.
pub fn State.replace_panels(edit self, taken: [Label], kept: [Panel?]) -> List<Label?>
    fails Refusal {
  require every i, label in taken {
    @panels.has(label) and every j in 0..i { taken[j] != label }
  }

  claim if fails { fails :full and identical(self, old self) }
  spec new_size = (old @panels).size() - taken.size + kept.count(offcut => offcut is not none)
  claim fails == (new_size > max_panels)
  claim if succeeds { @panels.size() == new_size }
  claim if succeeds {
    result.size == kept.size and every label in taken { @panels.row(label) is none }
  }

  claim if succeeds {
    every i in 0..result.size { @stocks(result[i], kept[i]) }
  }

  // Each new label differs from the others, and from every one that was in stock.
  claim if succeeds {
    every i in 0..result.size {
      if result[i] is some(new_label) {
        (old @panels).row(new_label) is none and every j in 0..i { result[j] != new_label }
      }
    }
  }

  claim @labels_issued >= old @labels_issued
  claim if succeeds {
    every new_label: Label {
      if result.has(new_label) { old @labels_issued < Int(new_label) <= @labels_issued }
    }
  }

  // No other panel is touched.
  claim if succeeds {
    every other: Label {
      if not taken.has(other) and not result.has(other) {
        @panels.row(other) == (old @panels).row(other)
      }
    }
  }

  @check_room_for(kept.count(offcut => offcut is not none) - taken.size)
  var labels = List<Label?>()
  for done, offcut in kept {
    invariant labels.size == done

    invariant @panels.size()
      == (old @panels).size() + kept[..done].count(earlier => earlier is not none)

    // This shows why each label is new. The proof is slow without it.
    invariant every other: Label {
      if labels.has(other) {
        (old @panels).row(other) is none and @panels.row(other) is not none
      } else {
        @panels.row(other) == (old @panels).row(other)
      }
    }

    labels.push(if offcut is some(panel) { @insert_panel(panel) } else { none })
  }

  for label in taken { @panels.remove(label) }
  labels
}

// Swaps a plan's new labels for the panels that it took. Returns their numbers.
pub fn State.take_back(edit self, plan_id: Str) -> List<Label> fails Refusal {
  claim if fails reason {
    identical(self, old self) and undo_may_be_refused(plan_id, reason, @panels, @plans)
  }

  claim if succeeds {
    RequestId.of(plan_id) is some(id)
      and @has_undone(id, old self)
      and (old @plans).row(id) is some(plan)
      and result == plan.taken.map(taken => taken.label)
  }

  claim if succeeds { @panels.size() <= 10_000 }

  id = RequestId.of(plan_id) else fail :no_such_plan
  plan = @plans.get(id) else fail :no_such_plan
  back = plan.panels_back(@panels) else fail :too_late
  @check_room_for(back.size - plan.remainders.size)

  @put_back(back)
  @remove_remainders(plan)
  @plans.put(id, SavedPlan { ..plan, is_undone: true })
  back.map(taken => taken.label)
}

fn State.put_back(edit self, back: [Taken]) {
  claim @panels.size() == (old @panels).size() + back.size
  claim every taken in back {
    (old @panels).row(taken.label) is none and @panels.row(taken.label) == taken.panel
  }

  claim every other: Label {
    if not (any taken in back { taken.label == other }) {
      @panels.row(other) == (old @panels).row(other)
    }
  }

  for taken in back { @panels.insert(taken.label, taken.panel) }
}

fn State.remove_remainders(edit self, plan: SavedPlan) {
  proved require every remainder in plan.remainders { @panels.row(remainder.label) is not none }
  claim @panels.size() == (old @panels).size() - plan.remainders.size
  claim every label: Label {
    if plan.makes(label) {
      @panels.row(label) is none
    } else {
      @panels.row(label) == (old @panels).row(label)
    }
  }

  for remainder in plan.remainders { @panels.remove(remainder.label) }
}

// Whether the panel is in stock under the label, or else there's neither.
pub spec fn State.stocks(self, label: Label?, panel: Panel?) -> Bool {
  if label is some(number) {
    panel is not none and @panels.row(number) == panel
  } else {
    panel is none
  }
}

fn State.check_room_for(self, count: Int) fails Refusal {
  if @panels.size() + count > max_panels { fail :full }
}

fn State.insert_panel(edit self, take panel: Panel) -> Label {
  claim Int(result) == (old self).label_due() and @label_due() == Int(result) + 1

  @labels_issued += 1
  label = Label(@labels_issued)
  @panels.insert(label, panel)
  label
}

// Returns the panel as it is afterward.
pub fn State.edit_panel(
  edit self,
  label: Label,
  change: fn(edit Panel) fails BlemishError,
) -> Panel {
  var panel = @panel(label)
  change(edit panel)
  @panels.put(label, panel)
  panel
}

pub fn State.remove_panel(edit self, label: Label) fails Refusal {
  if not @panels.has(label) { fail :no_such_panel }
  @panels.remove(label)
}
