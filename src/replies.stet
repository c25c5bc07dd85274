// The text of each reply. README.md describes the protocol.
import ./geometry { Dimensions, Rect }
import ./outcome { LabeledPlan, Outcome }
import ./panel { Label, Panel }
import ./protocol { RequestId }
import ./sawing { Cut, Layout }

// Each line of `body` ends with a newline.
pub fn ok(id: RequestId, body: Str) -> Text { "OK {id}\n{body}" }

// `reason` is the name of a case.
pub fn refusal(id: RequestId, reason: Str) -> Text { "ERR {id} {reason}\n" }

pub fn to_command(id: RequestId, outcome: Outcome) -> Text {
  claim never panics

  match outcome {
    :planned(labeled) => ok(id, plan_lines(labeled))
    :stocked(label, panel) => ok(id, panel_lines(label, panel))
    :dropped => ok(id, "")
    :refused(reason) => refusal(id, reason.name)
    :not_marked(reason) => refusal(id, reason.name)
  }
}

pub fn panel_lines(label: Label, panel: Panel) -> Text {
  var lines = "panel {label_text(label, panel)}\n"
  for blemish in panel.blemishes { lines.add("blemish {rect_text(blemish)}\n") }
  lines
}

fn plan_lines(labeled: LabeledPlan) -> Text {
  LabeledPlan { label, plan, new_labels } = labeled
  layout = plan.layout
  var lines = "take {label_text(label, plan.panel)}\npart {rect_text(layout.rest)}\n"
  for index, cut in layout.cuts {
    lines.add("cut {cut.side.name} {rect_text(cut.kerf)} leaves {size_text(cut.rest.size())}\n")
    offcut = cut.offcut else continue
    if new_labels[index] is some(new_label) {
      lines.add(
        "keep {rect_text(offcut)}\nlabel {label_text(new_label, plan.panel.piece(offcut))}\n"
      )
    } else {
      lines.add("scrap {rect_text(offcut)}\n")
    }
  }

  Areas { panel, part, kept, scrap, kerf } = areas_of(layout, new_labels)
  "{lines}area {panel} part {part} keep {kept} scrap {scrap} kerf {kerf}\n"
}

data Areas { panel: Int, part: Int, kept: Int = 0, scrap: Int = 0, kerf: Int = 0 }

fn areas_of(layout: Layout, new_labels: [Label?]) -> Areas {
  claim result.panel == layout.whole.area() and result.part == layout.rest.area()
  claim result.part + result.kept + result.scrap + result.kerf == result.panel

  // The sum would hold even if an offcut were counted under the wrong word.
  claim result.kerf == layout.cuts.sum(cut => cut.kerf.area())
  claim result.kept == range_list(0, layout.cuts.size)
    .sum(i => labeled_area(layout.cuts[i], new_labels.get(i) else none))

  var areas = Areas { panel: layout.whole.area(), part: layout.rest.area() }
  for index, cut in layout.cuts {
    invariant areas.kept + areas.scrap + areas.kerf
      == layout.cuts[..index].sum(done => done.removed_area())

    areas.kerf += cut.kerf.area()
    offcut = cut.offcut else continue
    if new_labels[index] is none {
      areas.scrap += offcut.area()
    } else {
      areas.kept += offcut.area()
    }
  }

  areas
}

spec fn labeled_area(cut: Cut, label: Label?) -> Int {
  if label is not none and cut.offcut is some(offcut) { offcut.area() } else { 0 }
}

// What to write on a panel's label.
fn label_text(label: Label, panel: Panel) -> Text {
  grain = panel.grain?.name else "none"
  "{Int(label)} {panel.material} {size_text(panel.size)} {grain} {panel.rack}"
}

fn size_text(size: Dimensions) -> Text { "{size.length}x{size.width}" }

fn rect_text(rect: Rect) -> Text { "{size_text(rect.size())}@{rect.left},{rect.bottom}" }
