// The text of each reply. README.md describes the protocol.
import ./geometry { Dimensions, Rect }
import ./panel { Label, Panel }
import ./protocol { RequestId }

// Each line of `body` ends with a newline.
pub fn ok(id: RequestId, body: Str) -> Text { "OK {id}\n{body}" }

// `reason` is the name of a case.
pub fn refusal(id: RequestId, reason: Str) -> Text { "ERR {id} {reason}\n" }

pub fn panel_lines(label: Label, panel: Panel) -> Text {
  var lines = "panel {label_text(label, panel)}\n"
  for blemish in panel.blemishes { lines.add("blemish {rect_text(blemish)}\n") }
  lines
}

// What to write on a panel's label.
fn label_text(label: Label, panel: Panel) -> Text {
  grain = panel.grain?.name else "none"
  "{Int(label)} {panel.material} {size_text(panel.size)} {grain} {panel.rack}"
}

fn size_text(size: Dimensions) -> Text { "{size.length}x{size.width}" }

fn rect_text(rect: Rect) -> Text { "{size_text(rect.size())}@{rect.left},{rect.bottom}" }
