// The text of each reply. README.md describes the protocol.
import ./cut_list { max_parts }
import ./geometry { Dimensions, Rect }
import ./jobs { Job, Step, takes }
import ./outcome { LabeledJob, LabeledPlan, Outcome }
import ./panel { BlemishError, Label, Panel }
import ./planner { max_area, Plan }
import ./protocol { Mistake, RequestId }
import ./refusals { Refusal }
import ./sawing { Cut, Layout }

// Each line of `body` ends with a newline.
pub fn ok(id: RequestId, body: Str) -> Text { "OK {id}\n{body}" }

pub fn refusal(id: RequestId, reason: Refusal) -> Text { error_line(id, reason.name) }

pub fn malformed(id: RequestId, mistake: Mistake) -> Text { error_line(id, mistake.name) }

pub fn blemish_error(id: RequestId, reason: BlemishError) -> Text { error_line(id, reason.name) }

fn error_line(id: RequestId, name: Str) -> Text { "ERR {id} {name}\n" }

pub fn to_command(id: RequestId, outcome: Outcome) -> Text {
  claim never panics

  match outcome {
    :planned(labeled) => ok(id, cut_lines(labeled))
    :accepted(labeled) => ok(id, job_lines(labeled))
    :short(missing) => refusal(id, :short) + missing_lines(missing)
    :stocked(label, panel) => ok(id, panel_lines(label, panel))
    :dropped => ok(id, "")
    :taken_back(labels) => ok(id, "back {numbers_text(labels)}\n")
    :refused(reason) => refusal(id, reason)
    :not_marked(reason) => blemish_error(id, reason)
  }
}

// What STEP will say of each of an accepted job's steps.
pub fn steps_of(outcome: Outcome) -> List<Text> {
  claim never panics
  claim result.size == if outcome is :accepted(labeled) { labeled.job.steps.size } else { 0 }

  :accepted(labeled) = outcome else return []
  List.filled_by(labeled.job.steps.size, index => step_lines(labeled, index))
}

pub fn panel_lines(label: Label, panel: Panel) -> Text {
  var lines = "panel {label_text(:label(label), panel)}\n"
  for blemish in panel.blemishes { lines.add("blemish {rect_text(blemish)}\n") }
  lines
}

// What a plan calls a piece: its number, or else the position of the step that it's held for.
type Tag = label(Label) | held(Size)

fn cut_lines(labeled: LabeledPlan) -> Text {
  LabeledPlan { label, plan, new_labels } = labeled
  plan_lines(:label(label), plan, new_labels.map(new_label => Tag.label(try new_label)))
}

fn step_lines(labeled: LabeledJob, index: Size) -> Text {
  Step { item, source, plan, .. } = labeled.job.steps[index]
  taken: Tag = if source is :stocked(label) { :label(label) } else { :held(index) }
  tags = List.filled_by(plan.layout.cuts.size, cut => offcut_tag(labeled, index, cut))
  "step {index + 1} of {labeled.job.steps.size} item {item + 1}\n{plan_lines(taken, plan, tags)}"
}

// Returns none unless the offcut of that step's cut is held or labeled.
fn offcut_tag(labeled: LabeledJob, index: Size, cut: Size) -> Tag? {
  // It's held for the one step that cuts it, or else has the number of the loose offcut that it is.
  claim if result is some(:held(later)) {
    index < later < labeled.job.steps.size
      and labeled.job.steps[later].source == :offcut(index, cut)
  }

  claim if result is some(:label(label)) {
    any i in 0..labeled.new_labels.size {
      labeled.new_labels[i] == label and labeled.job.loose_offcuts[i].source == :offcut(index, cut)
    }
  }

  // An offcut is only shown as scrap if no step cuts it and it has no number.
  claim if result is none {
    not takes(labeled.job.steps, :offcut(index, cut))
      and every i, offcut in labeled.job.loose_offcuts {
        if offcut.source == :offcut(index, cut) { labeled.new_labels[i] is none }
      }
  }

  if labeled.job.steps.find_where(step => step.source == :offcut(index, cut)) is some(later) {
    return :held(later)
  }

  at = try labeled.job.loose_offcuts.find_where(offcut => offcut.source == :offcut(index, cut))
  :label(try labeled.new_labels[at])
}

// `tags` has an item for each cut, which is none unless its offcut is held or labeled.
fn plan_lines(taken: Tag, plan: Plan, tags: [Tag?]) -> Text {
  layout = plan.layout
  var lines = "take {label_text(taken, plan.panel)}\npart {rect_text(layout.rest)}\n"
  for index, cut in layout.cuts {
    lines.add("cut {cut.side.name} {rect_text(cut.kerf)} leaves {size_text(cut.rest.size())}\n")
    offcut = cut.offcut else continue
    if tags[index] is some(tag) {
      verb = if tag is :held(_) { "hold" } else { "label" }
      lines.add("keep {rect_text(offcut)}\n{verb} {label_text(tag, plan.panel.piece(offcut))}\n")
    } else {
      lines.add("scrap {rect_text(offcut)}\n")
    }
  }

  lines + areas_of(layout, tags).line()
}

fn job_lines(labeled: LabeledJob) -> Text {
  LabeledJob { job, new_labels } = labeled
  fetched = numbers_text(job.fetched())
  labels = new_labels.count(label => label is not none)
  "steps {job.steps.size} labels {labels}\nfetch {fetched}\n{job_areas(job, new_labels).line()}"
}

fn missing_lines(missing: [Int]) -> Text {
  var lines = ""
  for index, count in missing {
    if count > 0 { lines.add("item {index + 1} missing {count}\n") }
  }

  lines
}

data Areas { panel: Int, part: Int, kept: Int = 0, scrap: Int = 0, kerf: Int = 0 }

fn Areas.line(self) -> Text {
  "area {@panel} part {@part} keep {@kept} scrap {@scrap} kerf {@kerf}\n"
}

// A held offcut counts neither as a panel nor as kept. `new_labels` has an item for each loose one.
fn job_areas(job: Job, new_labels: [Label?]) -> Areas {
  proved require job.steps.size <= max_parts and new_labels.size == job.loose_offcuts.size
  claim result.part + result.kept + result.scrap + result.kerf == result.panel

  // The sum would hold even if an offcut were counted under the wrong word.
  claim result.panel
    == job.steps.sum(step => if step.source is :stocked(_) { step.plan.panel.area() } else { 0 })
  claim result.part == job.steps.sum(step => step.plan.layout.rest.area())
  claim result.kept == range_list(0, job.loose_offcuts.size)
    .sum(i => if new_labels[i] is none { 0 } else { job.loose_offcuts[i].panel.area() })
  claim result.kerf == job.steps.sum(step => step.plan.layout.cuts.sum(cut => cut.kerf.area()))

  var total = Areas { panel: 0, part: 0 }
  for done, step in job.steps {
    invariant total.panel - total.part - total.kerf
      == job.steps[..done].sum(earlier => earlier.offcut_area())
        - job.steps[..done].sum(earlier => earlier.held_area())
    invariant total.part == job.steps[..done].sum(earlier => earlier.plan.layout.rest.area())
    invariant total.kerf
      == job.steps[..done].sum(earlier => earlier.plan.layout.cuts.sum(cut => cut.kerf.area()))
    invariant 0 <= total.panel <= done * max_area
      and 0 <= total.part <= done * max_area
      and 0 <= total.kerf <= done * max_area

    if step.source is :stocked(_) { total.panel += step.plan.panel.area() }
    total.part += step.plan.layout.rest.area()
    total.kerf += kerf_area(step)
  }

  var kept = 0, scrap = 0
  for index, offcut in job.loose_offcuts {
    invariant kept >= 0
      and scrap >= 0
      and kept + scrap == job.loose_offcuts[..index].sum(earlier => earlier.panel.area())

    area = offcut.panel.area()
    if new_labels[index] is none { scrap += area } else { kept += area }
  }

  Areas { ..total, kept, scrap }
}

fn kerf_area(step: Step) -> Int {
  claim result == step.plan.layout.cuts.sum(cut => cut.kerf.area())
  claim step.plan.layout.rest.area() + result + step.offcut_area() == step.plan.panel.area()
  claim 0 <= result <= max_area

  cuts = step.plan.layout.cuts
  var total = 0
  for done, cut in cuts {
    invariant total + step.offcuts[..done].sum(offcut => offcut?.area() else 0)
      == cuts[..done].sum(earlier => earlier.removed_area())

    total += cut.kerf.area()
  }

  total
}

// `tags` has an item for each cut, which is none unless its offcut is held or labeled.
fn areas_of(layout: Layout, tags: [Tag?]) -> Areas {
  claim result.panel == layout.whole.area() and result.part == layout.rest.area()
  claim result.part + result.kept + result.scrap + result.kerf == result.panel

  // The sum would hold even if an offcut were counted under the wrong word.
  claim result.kerf == layout.cuts.sum(cut => cut.kerf.area())
  claim result.kept == range_list(0, layout.cuts.size)
    .sum(i => kept_area(layout.cuts[i], tags.get(i) is some(some(_))))

  var areas = Areas { panel: layout.whole.area(), part: layout.rest.area() }
  for index, cut in layout.cuts {
    invariant areas.kept + areas.scrap + areas.kerf
      == layout.cuts[..index].sum(done => done.removed_area())

    areas.kerf += cut.kerf.area()
    offcut = cut.offcut else continue
    if tags[index] is none { areas.scrap += offcut.area() } else { areas.kept += offcut.area() }
  }

  areas
}

spec fn kept_area(cut: Cut, is_kept: Bool) -> Int {
  if is_kept and cut.offcut is some(offcut) { offcut.area() } else { 0 }
}

// What to write on a panel's label.
fn label_text(tag: Tag, panel: Panel) -> Text {
  name = match tag {
    :label(label) => "{Int(label)}"
    :held(index) => "step-{index + 1}"
  }

  grain = panel.grain?.name else "none"
  "{name} {panel.material} {size_text(panel.size)} {grain} {panel.rack}"
}

fn numbers_text(labels: [Label]) -> Text { labels.map(label => "{Int(label)}").join(" ") }

fn size_text(size: Dimensions) -> Text { "{size.length}x{size.width}" }

fn rect_text(rect: Rect) -> Text { "{size_text(rect.size())}@{rect.left},{rect.bottom}" }
