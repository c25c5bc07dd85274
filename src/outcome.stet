// What can come of a command, and which outcomes are right. The spec functions are what a terminal
// is promised, and commands.stet is proved to keep to them.
import ./cut_list { Item, max_parts }
import ./geometry { Rect }
import ./jobs { count_for, Job, Step, takes }
import ./panel { BlemishError, Label, Panel, Stock }
import ./part { gives, Part }
import ./planner { Plan, Shop }
import ./protocol { Command, RequestId }
import ./refusals { Refusal }
import ./sawing { Cut }
import ./state { State }
import ./undo { Plans }

part proofs/outcome

// `label` is the panel to cut, and `new_labels` has an item for each of the plan's cuts, which is
// none unless its offcut is kept.
pub data LabeledPlan { label: Label, plan: Plan, new_labels: List<Label?> }
  where new_labels.size == plan.layout.cuts.size

// `new_labels` has an item for each of the job's loose offcuts, which is none unless it's kept.
pub data LabeledJob { job: Job, new_labels: List<Label?> }
  where job.steps.size <= max_parts and new_labels.size == job.loose_offcuts.size

pub type Outcome =
  | planned(LabeledPlan)
  | accepted(LabeledJob)
  | short(List<Int>)       // This is how many parts each item of a cut list is missing.
  | stocked(Label, Panel)  // This is the panel as an ADD, a MARK or a MOVE left it.
  | dropped
  | taken_back(List<Label>)  // These are the panels that are back in stock.
  | refused(Refusal)
  | not_marked(BlemishError)

// Whether the command may end like this, and take the stock from `before` to `after`.
pub spec fn Outcome.is_right(
  self,
  command: Command,
  shop: Shop,
  plans: Plans,
  before: Stock,
  after: Stock,
) -> Bool {
  opaque

  match self {
    :planned(labeled) => command is :cut(part) and labeled.is_right(part, shop, before, after)
    :accepted(labeled) => command is :job(items) and labeled.is_right(items, shop, before, after)
    :short(missing) => command is :job(items)
      and is_short_by(missing, items, shop, before)
      and identical(after, before)
    :stocked(label, panel) => asks_for(command, label, before.row(label), panel)
      and after.row(label) == panel
      and after.differs_only_at(before, label)
    :dropped => command is :drop(label)
      and before.row(label) is not none
      and after.row(label) is none
      and after.differs_only_at(before, label)
    :taken_back(labels) => command is :undo(plan_id)
      and RequestId.of(plan_id) is some(id)
      and plans.row(id) is some(plan)
      and plan.is_taken_back(before, after)
      and labels == plan.taken.map(taken => taken.label)
    :refused(reason) =>
      may_refuse(command, reason, shop, plans, before) and identical(after, before)
    :not_marked(reason) => command is :mark(label, blemish)
      and before.row(label) is some(panel)
      and panel.may_refuse(blemish, reason)
      and identical(after, before)
  }
}

// An accepted CUT or JOB is saved under its id, an UNDO marks its plan, and nothing else alters
// one.
pub spec fn saves_plans(
  outcome: Outcome,
  id: RequestId,
  command: Command,
  before: State,
  after: State,
) -> Bool {
  match outcome {
    :planned(_) | :accepted(_) => after.has_planned(id, before)
    :taken_back(_) => command is :undo(plan_id)
      and RequestId.of(plan_id) is some(key)
      and after.has_undone(key, before)
    else => identical(after.plans, before.plans) and after.has_only_new_numbers(before)
  }
}

// Whether the command asks for `panel` to be under this label, in place of `earlier`.
spec fn asks_for(command: Command, label: Label, earlier: Panel?, panel: Panel) -> Bool {
  match command {
    :add(added) => earlier is none and panel == added
    :mark(number, blemish) =>
      number == label and earlier is some(was) and panel.is_marked(was, blemish)
    :move(number, rack) => number == label
      and earlier is some(was)
      and panel == Panel { ..was, rack }
    :cut(_) | :job(_) | :drop(_) | :undo(_) => false
  }
}

// The limit is README.md's, and is written out so that a slip in the code's can't change it.
pub spec fn may_refuse(
  command: Command,
  reason: Refusal,
  shop: Shop,
  plans: Plans,
  stock: Stock,
) -> Bool {
  match (reason, command) {
    (:no_fit, :cut(part)) => nothing_gives(stock, part)
    (:full, :cut(part)) => any label: Label, plan: Plan {
      stock.row(label) == plan.panel
        and plan.part == part
        and plan.layout.is_made_by(shop.blade)
        and stock.size() - 1 + plan.layout.cuts.count(cut => frees_usable_offcut(plan, cut, shop))
          > 10_000
    }
    (:full, :job(items)) => any job: Job {
      gives_all(job, items, shop, stock)
        and stock.size()
            - job.steps.count(step => step.source is :stocked(_))
            + job.loose_offcuts.count(offcut => shop.is_usable(offcut.panel))
          > 10_000
    }
    (:full, :add(_)) => stock.size() + 1 > 10_000
    (:no_such_panel, :mark(label, _) | :move(label, _) | :drop(label)) => stock.row(label) is none
    (_, :undo(plan_id)) => undo_may_be_refused(plan_id, reason, stock, plans)
    else => false
  }
}

// The limit is README.md's, and is written out so that a slip in the code's can't change it.
pub spec fn undo_may_be_refused(plan_id: Str, reason: Refusal, stock: Stock, plans: Plans) -> Bool {
  if RequestId.of(plan_id) is some(id) and plans.row(id) is some(plan) {
    if plan.is_too_late(stock) {
      reason is :too_late
    } else {
      reason is :full and stock.size() - plan.remainders.size + plan.taken.size > 10_000
    }
  } else {
    reason is :no_such_plan
  }
}

spec fn frees_usable_offcut(plan: Plan, cut: Cut, shop: Shop) -> Bool {
  cut.offcut is some(place) and shop.is_usable(plan.panel.piece(place))
}

// Whether the plan gives the part, and the stock has changed just as the racks will.
pub spec fn LabeledPlan.is_right(
  self,
  part: Part,
  shop: Shop,
  before: Stock,
  after: Stock,
) -> Bool {
  @plan.part == part
    and @plan.layout.is_made_by(shop.blade)
    and before.row(@label) == @plan.panel
    and after.row(@label) is none
    and @stocks_usable_offcuts(shop, after)
    and are_new_and_distinct(@new_labels, before)
    and @leaves_others_alone(before, after)
}

spec fn LabeledPlan.stocks_usable_offcuts(self, shop: Shop, after: Stock) -> Bool {
  @new_labels.size == @plan.layout.cuts.size and every i, cut in @plan.layout.cuts {
    if cut.offcut is some(place) and shop.is_usable(@plan.panel.piece(place)) {
      @new_labels[i] is some(label) and after.row(label) == @plan.panel.piece(place)
    } else {
      @new_labels[i] is none
    }
  }
}

spec fn are_new_and_distinct(labels: [Label?], before: Stock) -> Bool {
  every i in 0..labels.size {
    if labels[i] is some(label) {
      before.row(label) is none and every j in 0..i { labels[j] != label }
    }
  }
}

spec fn LabeledPlan.leaves_others_alone(self, before: Stock, after: Stock) -> Bool {
  every other: Label {
    if other != @label and not @new_labels.has(other) { after.row(other) == before.row(other) }
  }
}

spec fn nothing_gives(stock: Stock, part: Part) -> Bool {
  every label: Label {
    if stock.row(label) is some(panel) {
      every spot: Rect { not gives(panel, spot, part) }
    }
  }
}

// Whether the job gives every part, and the stock has changed just as the racks will.
pub spec fn LabeledJob.is_right(
  self,
  items: [Item],
  shop: Shop,
  before: Stock,
  after: Stock,
) -> Bool {
  gives_all(@job, items, shop, before)
    and are_new_and_distinct(@new_labels, before)
    and (every i, offcut in @job.loose_offcuts {
      if shop.is_usable(offcut.panel) {
        @new_labels[i] is some(label) and after.row(label) == offcut.panel
      } else {
        @new_labels[i] is none
      }
    })
    and every label: Label {
      if takes(@job.steps, :stocked(label)) {
        after.row(label) is none
      } else {
        @new_labels.has(label) or after.row(label) == before.row(label)
      }
    }
}

pub spec fn gives_all(job: Job, items: [Item], shop: Shop, stock: Stock) -> Bool {
  opaque

  cut_list.are_for(job.steps, items, shop, stock)
    and every i, item in items { count_for(job.steps, i) == item.count }
}

// Whether planning the items in turn leaves some of them short, by just these counts.
pub spec fn is_short_by(missing: [Int], items: [Item], shop: Shop, stock: Stock) -> Bool {
  missing.size == items.size and (any count in missing { count > 0 }) and any steps: List<Step> {
    cut_list.are_sound(steps, items, shop, stock) and every i, item in items {
      cut_list.had_its_turn(i, steps, items, stock, :usual)
        and missing[i] == item.count - count_for(steps, i)
    }
  }
}
