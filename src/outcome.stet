// What can come of a command, and which outcomes are right. The spec functions are what a terminal
// is promised, and commands.stet is proved to keep to them.
import server/store
import ./geometry { Rect }
import ./panel { Label, Panel }
import ./part { gives, Part }
import ./planner { Plan, Shop }

pub type Stock = store.Table<Label, Panel>

// `label` is the panel to cut, and `new_labels` has an item for each of the plan's cuts.
pub data Job { label: Label, plan: Plan, new_labels: List<Label?> }

// Whether the job gives the part, and the stock has changed just as the racks will.
pub spec fn Job.is_right(self, part: Part, shop: Shop, before: Stock, after: Stock) -> Bool {
  @plan.part == part
    and @plan.layout.is_made_by(shop.blade)
    and before.row(@label) == @plan.panel
    and after.row(@label) is none
    and @stocks_usable_offcuts(shop, after)
    and are_new_and_distinct(@new_labels, before)
    and @leaves_others_alone(before, after)
}

spec fn Job.stocks_usable_offcuts(self, shop: Shop, after: Stock) -> Bool {
  @new_labels.size == @plan.layout.cuts.size and every i, cut in @plan.layout.cuts {
    if cut.offcut is some(offcut) and shop.is_usable(@plan.panel.piece(offcut)) {
      @new_labels[i] is some(label) and after.row(label) == @plan.panel.piece(offcut)
    } else {
      @new_labels[i] is none
    }
  }
}

spec fn are_new_and_distinct(labels: [Label?], before: Stock) -> Bool {
  every i in 0..labels.size {
    if labels[i] is some(label) {
      before.row(label) is none and every j in 0..i { labels[j] != label }
    }
  }
}

spec fn Job.leaves_others_alone(self, before: Stock, after: Stock) -> Bool {
  every other: Label {
    if other != @label and not @new_labels.has(other) { after.row(other) == before.row(other) }
  }
}

pub spec fn nothing_gives(stock: Stock, part: Part) -> Bool {
  every label: Label {
    if stock.row(label) is some(panel) {
      every spot: Rect { not gives(panel, spot, part) }
    }
  }
}
