// The shop, the panels and the terminal that the tests share.
import ./commands
import ./geometry { Dimensions, Length, Offset, Rect }
import ./panel { Grain, Panel }
import ./planner { Shop }
import ./protocol { Request }
import ./state { State }

// These are the default options.
pub const usual_shop = Shop { blade: 3, min_side: 100 }

pub fn rect(length: Length, width: Length, x: Offset, y: Offset) -> Rect {
  Dimensions { length, width }.at(x, y) else panic("it's too large")
}

pub fn oak(
  length: Length,
  width: Length,
  blemishes: [Rect] = [],
  grain: Grain? = :length,
) -> Panel {
  Panel { material: "oak", size: Dimensions { length, width }, grain, rack: "A", blemishes }
}

pub fn request_in(line: Str) -> Request {
  protocol.read_request(line) else panic("it isn't a request")
}

// Handles a well-formed request as talk.stet does, but without a disk.
pub fn send(edit state: State, line: Str, shop: Shop = usual_shop) -> Text {
  request = request_in(line)
  action = request.action() catch _ { panic("it's malformed") }
  match action {
    :show(label) => commands.show(state, request.id, label)
    :preview(items) => commands.preview(state, shop, request.id, items)
    :step(job_id, number) => commands.show_step(state, request.id, job_id, number)
    :command(command) => commands.answer_once(edit state, shop, request.id, request.text(), command)
  }
}
