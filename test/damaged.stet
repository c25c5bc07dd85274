// Damages the file of saved replies and plans, which the store only writes after a long history.
import io
import net
import settings
import ./support/terminal { ask, start_server, stop_server }

const job_count = 2_499

fn job(number: Int) -> Text { "JOB j{number} oak 100x100 any 40" }

// Returns each job's reply.
fn make_history(socket: net.Socket) -> List<Text> {
  _ = ask(socket, "ADD a oak 2440x1220 length A", "OK ")
  List.filled_by(job_count, n => {
    reply = ask(socket, job(n), "OK ")
    _ = ask(socket, "UNDO u{n} j{n}", "OK ")
    reply
  })
}

// Returns whether the reply was `try_again`, which is the only other that's allowed.
fn is_put_off(socket: net.Socket, request: Text, expected: Str) -> Bool {
  id = request.words().get(1) else panic("no id")
  reply = ask(socket, request, "")
  if reply != expected and reply != "ERR {id} try_again\n" { panic("a wrong reply") }
  reply != expected
}

fn check_history(socket: net.Socket, replies: [Text], undo_prefix: Str) {
  var put_off = 0
  for n, reply in replies {
    undo = "{undo_prefix}{n}"
    if is_put_off(socket, "STEP s j{n} 1", "ERR s undone\n") { put_off += 1 }
    if is_put_off(socket, job(n), reply) { put_off += 1 }
    if is_put_off(socket, "UNDO {undo} j{n}", "ERR {undo} too_late\n") { put_off += 1 }
  }

  if not 0 < put_off < job_count { panic("the damage should put off just a few requests") }

  // No job was carried out again, or it would have taken the only panel.
  _ = ask(socket, "SHOW s 1", "OK s\npanel 1 oak 2440x1220 length A\n")
}

fn main() {
  port = settings.port("PORT") else panic("PORT isn't set")
  :ok(socket) = Udp.connect("127.0.0.1", port) else panic("no socket")
  first = start_server(port)
  replies = make_history(socket)
  stop_server(first)

  tables = io.walk("data/store", _ => true).filter(entry => entry.name.ends_with(".table"))
  table = tables.max_by(entry => entry.stat.size) else panic("the store wrote no table")
  sound = io.read(table.path)

  // The first of these is among the replies, and the second among the plans.
  for round, at in [sound.size / 2, sound.size - 60_000] {
    var damaged = copy sound
    damaged[at] ^= 1
    io.save(table.path, damaged)

    server = start_server(port)
    check_history(socket, replies, "v{round}-")
    stop_server(server)
  }
}
