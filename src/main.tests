// Runs the real main on a simulated network, disk and clock. The tests that do so are in scenes/,
// and these are the helpers that they share.
import io
import server/scenarios { program_is_running, send_sigterm, start, udp_connect_to, write_bytes }

const listen: List<Text> = ["--listen", "127.0.0.1:8090"]

pub fn with_server(options: List<Text> = [], scene: fn()) {
  scenarios.run(main, settings: listen + options, scene)
}

// Stops the server first, if it's running.
pub fn restart(options: List<Text> = []) { start(listen + options) }

// Sends a datagram from the named terminal. Returns the reply, which is empty if none came.
pub fn send(terminal: Str, request: [u8]) -> Text {
  udp_connect_to(terminal, 8090)
  write_bytes(terminal, request, 10s).bytes().utf8_lossy()
}

// Stops the server, and replaces one folder with a copy of another.
pub fn stop_and_copy(from: Path, to: Path) {
  if program_is_running() { send_sigterm() }
  io.remove_tree(to)
  io.make_private_folders(to)
  for entry in io.walk(from, _ => true) {
    copied = to.inside(entry.name) else panic("not a path")
    if entry.stat.kind is :folder {
      io.make_private_folders(copied)
    } else {
      io.copy_file(entry.path, copied)
    }
  }
}

// This only looks at the first four numbers.
pub fn labels_in_stock() -> List<Int> {
  [1, 2, 3, 4].filter(label => send("office", "SHOW s {label}").starts_with("OK "))
}

pub fn add_sheet(id: Str) -> Text { send("office", "ADD {id} oak 1200x800 length A") }

pub const cut_shelf = "CUT c oak 600x400 length"

// Either of these could give the shelf.
pub fn add_two_panels() {
  for id in ["a", "b"] {
    expect send("office", "ADD {id} oak 900x400 length A").starts_with("OK ")
  }
}

// `add_oak_and_acrylic` stocks the panels for this list, and a JOB with the id j gets this reply.
pub const mixed_list = "oak 600x400 length 1 pmma 500x300 any 1 oak 300x400 length 1"

pub const mixed_reply = """
  OK j
  steps 3 labels 2
  fetch 1 2
  area 730000 part 510000 keep 216100 scrap 0 kerf 3900

  """

pub fn add_oak_and_acrylic() {
  expect send("office", "ADD a oak 1200x400 length A").starts_with("OK ")
  expect send("office", "ADD b pmma 500x500 none B").starts_with("OK ")
}
