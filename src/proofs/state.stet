// Why a panel is never in stock together with a piece that was planned from it.
part of state

// Whether a plan took `panel` and made `piece`. It counts even if it has been undone.
spec fn State.is_planned_from(self, piece: Label, panel: Label) -> Bool {
  any id: RequestId {
    @plans.row(id) is some(plan) and plan.takes(panel) and plan.makes(piece)
  }
}

// Each number in `line` is planned from the one before it, so this covers any number of plans.
pub proof fn no_panel_is_stocked_with_its_piece(state: State, line: [Label]) {
  require state.is_valid() and line.size >= 2
  require every i in 1..line.size { state.is_planned_from(line[i], line[i - 1]) }
  claim state.panels.row(line[0]) is none or state.panels.row(line[line.size - 1]) is none

  if state.panels.row(line[0]) is not none { pieces_are_out_of_use(state, line) }
}

// The first plan must have been undone, and so must each one that took a label of an undone plan.
proof fn pieces_are_out_of_use(state: State, line: [Label]) {
  require state.is_valid() and line.size >= 2 and state.panels.row(line[0]) is not none
  require every i in 1..line.size { state.is_planned_from(line[i], line[i - 1]) }
  claim not state.is_in_use(line[line.size - 1])

  if line.size > 2 { pieces_are_out_of_use(state, line[..line.size - 1]) }
}

// Whether a plan that hasn't been undone took the panel.
spec fn State.is_taken_by(self, id: RequestId, label: Label) -> Bool {
  @plans.row(id) is some(plan) and not plan.is_undone and plan.takes(label)
}

spec fn State.is_in_use(self, label: Label) -> Bool {
  @panels.row(label) is not none or any id: RequestId { @is_taken_by(id, label) }
}

// `rules` has every change keep this true.
pub spec fn State.is_valid(self) -> Bool {
  opaque

  // A panel is in one place at most: in stock, or with the one plan that has taken it.
  (every label: Label, id: RequestId, other: RequestId {
    if @is_taken_by(id, label) {
      @panels.row(label) is none and if @is_taken_by(other, label) { other == id }
    }
  })
    and (every label: Label {
      if @is_in_use(label) { Int(label) < @label_due() }
    })
    // No number is issued again, and an undone plan's labels are gone for good.
    and every label: Label, id: RequestId {
      if @plans.row(id) is some(plan) and plan.makes(label) {
        Int(label) < @label_due() and if plan.is_undone { not @is_in_use(label) }
      }
    }
}

// A new server starts out valid.
pub proof fn new_state_is_valid() { claim State {}.is_valid() }

// So does one whose data is from before plans were saved.
pub proof fn state_without_plans_is_valid(state: State) {
  require every id: RequestId { state.plans.row(id) is none }
  require every label: Label {
    if state.panels.row(label) is not none { Int(label) < state.label_due() }
  }

  claim state.is_valid()
}
