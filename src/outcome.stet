// What can come of a command, and which outcomes are right. The spec functions are what a terminal
// is promised, and commands.stet is proved to keep to them.
import ./cut_list { Item, max_parts }
import ./geometry { Rect }
import ./jobs { count_for, Job, Step, takes }
import ./panel { BlemishError, Label, Panel, Stock }
import ./part { gives, Part }
import ./planner { Plan, Shop }
import ./protocol { Command, RequestId }
import ./refusals { Refusal }
import ./sawing { Cut }
import ./state { undo_may_be_refused }
import ./undo { Plans, Remainder, SavedPlan, Taken }

// `label` is the panel to cut, and `new_labels` has an item for each of the plan's cuts, which is
// none unless its offcut is kept.
pub data LabeledPlan { label: Label, plan: Plan, new_labels: List<Label?> }
  where new_labels.size == plan.layout.cuts.size

// `new_labels` has an item for each of the job's loose offcuts, which is none unless it's kept.
pub data LabeledJob { job: Job, new_labels: List<Label?> }
  where job.steps.size <= max_parts and new_labels.size == job.loose_offcuts.size

// What a plan calls a piece: its number, or else the position of the step that it's held for.
pub type Tag = label(Label) | held(Size)

// Returns none unless the offcut of that step's cut is held or labeled.
pub fn LabeledJob.offcut_tag(self, index: Size, cut: Size) -> Tag? {
  // It's held for the one step that cuts it, or else has the number of the loose offcut that it is.
  claim if result is some(:held(later)) {
    index < later < @job.steps.size and @job.steps[later].source == :offcut(index, cut)
  }

  claim if result is some(:label(label)) {
    any i in 0..@new_labels.size {
      @new_labels[i] == label and @job.loose_offcuts[i].source == :offcut(index, cut)
    }
  }

  // An offcut is only shown as scrap if no step cuts it and it has no number.
  claim if result is none {
    not takes(@job.steps, :offcut(index, cut)) and every i, offcut in @job.loose_offcuts {
      if offcut.source == :offcut(index, cut) { @new_labels[i] is none }
    }
  }

  if @job.steps.find_where(step => step.source == :offcut(index, cut)) is some(later) {
    return :held(later)
  }

  at = try @job.loose_offcuts.find_where(offcut => offcut.source == :offcut(index, cut))
  :label(try @new_labels[at])
}

pub type Outcome =
  | planned(LabeledPlan)
  | accepted(LabeledJob)
  | short(List<Int>)       // This is how many parts each item of a cut list is missing.
  | stocked(Label, Panel)  // This is the panel as an ADD, a MARK or a MOVE left it.
  | dropped
  | taken_back(List<Label>)  // These are the panels that are back in stock.
  | refused(Refusal)
  | not_marked(BlemishError)

// Returns none unless it's an accepted CUT or JOB.
pub fn Outcome.saved_plan(self) -> SavedPlan? {
  claim (result is not none) == (self is :planned(_) | :accepted(_))
  claim every command: Command, shop: Shop, plans: Plans, before: Stock, after: Stock {
    if result is some(plan) and @is_right(command, shop, plans, before, after) {
      plan.records(before, after)
    }
  }

  match self {
    :planned(labeled) => labeled.saved()
    :accepted(labeled) => labeled.saved()
    else => none
  }
}

fn LabeledPlan.saved(self) -> SavedPlan {
  claim every part: Part, shop: Shop, before: Stock, after: Stock {
    if @is_right(part, shop, before, after) { result.records(before, after) }
  }

  var remainders = List<Remainder>()
  for index, cut in @plan.layout.cuts {
    invariant every remainder in remainders {
      remainder.origin == @label and any i in 0..index {
        @new_labels[i] == remainder.label and @plan.layout.cuts[i].offcut == remainder.place
      }
    }

    invariant every i in 0..index {
      if @new_labels[i] is some(done) {
        any remainder in remainders { remainder.label == done }
      }
    }

    label = @new_labels[index] else continue
    place = cut.offcut else panic("only an offcut gets a label")
    remainders.push(Remainder { label, origin: @label, place })
  }

  SavedPlan { taken: [Taken { label: @label, panel: @plan.panel }], remainders }
}

fn LabeledJob.saved(self) -> SavedPlan {
  claim every items: List<Item>, shop: Shop, before: Stock, after: Stock {
    if @is_right(items, shop, before, after) { result.records(before, after) }
  }

  taken = @job.steps.filter_map(step => {
    if step.source is :stocked(label) { Taken { label, panel: step.plan.panel } } else { none }
  })

  var remainders = List<Remainder>()
  for index, offcut in @job.loose_offcuts {
    invariant every remainder in remainders {
      any i in 0..index {
        @new_labels[i] == remainder.label and any fetched in taken {
          fetched.label == remainder.origin
            and fetched.panel.has_piece_at(remainder.place, @job.loose_offcuts[i].panel)
        }
      }
    }

    invariant every i in 0..index {
      if @new_labels[i] is some(done) {
        any remainder in remainders { remainder.label == done }
      }
    }

    label = @new_labels[index] else continue
    (origin, place) = @job.locate(offcut.source)
    remainders.push(Remainder { label, origin, place })
  }

  SavedPlan { taken, remainders }
}

// Whether the command may end like this, and take the stock from `before` to `after`.
pub spec fn Outcome.is_right(
  self,
  command: Command,
  shop: Shop,
  plans: Plans,
  before: Stock,
  after: Stock,
) -> Bool {
  opaque

  match self {
    :planned(labeled) => command is :cut(part) and labeled.is_right(part, shop, before, after)
    :accepted(labeled) => command is :job(items) and labeled.is_right(items, shop, before, after)
    :short(missing) => command is :job(items)
      and is_short_by(missing, items, shop, before)
      and identical(after, before)
    :stocked(label, panel) => asks_for(command, label, before.row(label), panel)
      and after.row(label) == panel
      and after.differs_only_at(before, label)
    :dropped => command is :drop(label)
      and before.row(label) is not none
      and after.row(label) is none
      and after.differs_only_at(before, label)
    :taken_back(labels) => command is :undo(plan_id)
      and RequestId.of(plan_id) is some(id)
      and plans.row(id) is some(plan)
      and plan.is_taken_back(before, after)
      and labels == plan.taken.map(taken => taken.label)
    :refused(reason) =>
      may_refuse(command, reason, shop, plans, before) and identical(after, before)
    :not_marked(reason) => command is :mark(label, blemish)
      and before.row(label) is some(panel)
      and panel.may_refuse(blemish, reason)
      and identical(after, before)
  }
}

// Whether the command asks for `panel` to be under this label, in place of `earlier`.
spec fn asks_for(command: Command, label: Label, earlier: Panel?, panel: Panel) -> Bool {
  match command {
    :add(added) => earlier is none and panel == added
    :mark(number, blemish) =>
      number == label and earlier is some(was) and panel.is_marked(was, blemish)
    :move(number, rack) => number == label
      and earlier is some(was)
      and panel == Panel { ..was, rack }
    :cut(_) | :job(_) | :drop(_) | :undo(_) => false
  }
}

// The limit is README.md's, and is written out so that a slip in the code's can't change it.
pub spec fn may_refuse(
  command: Command,
  reason: Refusal,
  shop: Shop,
  plans: Plans,
  stock: Stock,
) -> Bool {
  match (reason, command) {
    (:no_fit, :cut(part)) => nothing_gives(stock, part)
    (:full, :cut(part)) => any label: Label, plan: Plan {
      stock.row(label) == plan.panel
        and plan.part == part
        and plan.layout.is_made_by(shop.blade)
        and stock.size() - 1 + plan.layout.cuts.count(cut => frees_usable_offcut(plan, cut, shop))
          > 10_000
    }
    (:full, :job(items)) => any job: Job {
      gives_all(job, items, shop, stock)
        and stock.size()
            - job.steps.count(step => step.source is :stocked(_))
            + job.loose_offcuts.count(offcut => shop.is_usable(offcut.panel))
          > 10_000
    }
    (:full, :add(_)) => stock.size() + 1 > 10_000
    (:no_such_panel, :mark(label, _) | :move(label, _) | :drop(label)) => stock.row(label) is none
    (_, :undo(plan_id)) => undo_may_be_refused(plan_id, reason, stock, plans)
    else => false
  }
}

spec fn frees_usable_offcut(plan: Plan, cut: Cut, shop: Shop) -> Bool {
  cut.offcut is some(place) and shop.is_usable(plan.panel.piece(place))
}

// Whether the plan gives the part, and the stock has changed just as the racks will.
pub spec fn LabeledPlan.is_right(
  self,
  part: Part,
  shop: Shop,
  before: Stock,
  after: Stock,
) -> Bool {
  @plan.part == part
    and @plan.layout.is_made_by(shop.blade)
    and before.row(@label) == @plan.panel
    and after.row(@label) is none
    and @stocks_usable_offcuts(shop, after)
    and are_new_and_distinct(@new_labels, before)
    and @leaves_others_alone(before, after)
}

spec fn LabeledPlan.stocks_usable_offcuts(self, shop: Shop, after: Stock) -> Bool {
  @new_labels.size == @plan.layout.cuts.size and every i, cut in @plan.layout.cuts {
    if cut.offcut is some(place) and shop.is_usable(@plan.panel.piece(place)) {
      @new_labels[i] is some(label) and after.row(label) == @plan.panel.piece(place)
    } else {
      @new_labels[i] is none
    }
  }
}

spec fn are_new_and_distinct(labels: [Label?], before: Stock) -> Bool {
  every i in 0..labels.size {
    if labels[i] is some(label) {
      before.row(label) is none and every j in 0..i { labels[j] != label }
    }
  }
}

spec fn LabeledPlan.leaves_others_alone(self, before: Stock, after: Stock) -> Bool {
  every other: Label {
    if other != @label and not @new_labels.has(other) { after.row(other) == before.row(other) }
  }
}

spec fn nothing_gives(stock: Stock, part: Part) -> Bool {
  every label: Label {
    if stock.row(label) is some(panel) {
      every spot: Rect { not gives(panel, spot, part) }
    }
  }
}

// Whether the job gives every part, and the stock has changed just as the racks will.
pub spec fn LabeledJob.is_right(
  self,
  items: [Item],
  shop: Shop,
  before: Stock,
  after: Stock,
) -> Bool {
  gives_all(@job, items, shop, before)
    and are_new_and_distinct(@new_labels, before)
    and (every i, offcut in @job.loose_offcuts {
      if shop.is_usable(offcut.panel) {
        @new_labels[i] is some(label) and after.row(label) == offcut.panel
      } else {
        @new_labels[i] is none
      }
    })
    and every label: Label {
      if takes(@job.steps, :stocked(label)) {
        after.row(label) is none
      } else {
        @new_labels.has(label) or after.row(label) == before.row(label)
      }
    }
}

pub spec fn gives_all(job: Job, items: [Item], shop: Shop, stock: Stock) -> Bool {
  opaque

  cut_list.are_for(job.steps, items, shop, stock)
    and every i, item in items { count_for(job.steps, i) == item.count }
}

// Whether planning the items in turn leaves some of them short, by just these counts.
pub spec fn is_short_by(missing: [Int], items: [Item], shop: Shop, stock: Stock) -> Bool {
  missing.size == items.size and (any count in missing { count > 0 }) and any steps: List<Step> {
    cut_list.are_sound(steps, items, shop, stock) and every i, item in items {
      cut_list.had_its_turn(i, steps, items, stock, :usual)
        and missing[i] == item.count - count_for(steps, i)
    }
  }
}

// A job that's made of the planned steps, in any order, gives what they do.
pub proof fn grouping_keeps_every_part(
  planned: [Step],
  job: Job,
  items: [Item],
  shop: Shop,
  stock: Stock,
) {
  require cut_list.are_for(planned, items, shop, stock)
  require every step in job.steps {
    any original in planned { step.is_renumbered(original) }
  }

  require every i, item in items { count_for(job.steps, i) == item.count }
  claim gives_all(job, items, shop, stock)
}
