// Checks that the built server answers its largest requests in time and in one datagram, with a
// full stock of the panels that are slowest to search, and that it remembers them after it's
// killed.
import exec
import net
import settings
import tasks
import ./support/terminal { ask, ask_all, start_server, stop_server }

const batch_size = 25

// Before the hard panels are added, `check_longest_reply` uses the numbers for a panel and its four
// remainders, and `check_largest_undo` those for forty such panels.
const first_hard_panel = (1 + 4) + 40 * (1 + 4) + 1

// The longest names, and a part in the middle of the largest panel, which leaves four remainders.
fn check_longest_reply(socket: net.Socket) {
  name = "n".repeat(40)
  knots = "1x1@1999,5000 1x1@8000,5000 1x1@5000,1999 1x1@5000,8000"
  _ = ask(socket, "ADD a {name} 10000x10000 length {name} {knots}", "OK ")
  plan = ask(socket, "CUT {name} {name} 6000x6000 length", "OK ")
  if plan.count("\nlabel ") != 4 { panic("there should be four remainders: {plan}") }
}

// Two parallel diagonals of blemishes leave the most clear areas.
fn add_hard_panels(socket: net.Socket, count: Int) {
  knots = List.filled_by(
    8,
    i => "9x9@{500 + i * 500},{5500 + i * 500} 9x9@{5500 + i * 500},{500 + i * 500}",
  )
  panel = "oak 10000x10000 none A {knots.join(" ")}"
  for first in 0..count by batch_size {
    replies = ask_all(socket, List.filled_by(batch_size, i => "ADD a{first + i} {panel}"))
    if not replies.all(reply => reply.starts_with("OK ")) { panic("a panel wasn't added") }
  }
}

// Forty different parts, of about this size.
fn cut_list(side: Int) -> Text {
  List.filled_by(40, i => "oak {side + i}x{side} any 1").join(" ")
}

// The server gives up on a cut list after thirty seconds, which forty whole searches would far
// exceed.
fn check_hard_jobs(socket: net.Socket, server: exec.Child) {
  // No panel has a place for these, so no search can settle.
  short = ask(socket, "TRY t {cut_list(9_000)}", "ERR t short\n")
  if short.count(" missing 1\n") != 40 { panic("every part should be missing: {short}") }

  // Each panel has few places for these, so setting it up is most of the work.
  _ = ask(socket, "TRY t {cut_list(5_000)}", "ERR t full\n")

  // This outlasts the ten seconds that other commands have, as it might on a slow machine.
  _ = tasks.all(
    () => ask(socket, "JOB many {cut_list(100)}", "OK many\nsteps 40 "),
    () => pause(server, 10s),
  )
}

// First gives the server a moment to begin its search.
fn pause(server: exec.Child, time: Duration) {
  _ = tasks.sleep(200ms)
  if Exec.signal(server, :stop, false) is not :done { panic("the server didn't pause") }
  _ = tasks.sleep(time)
  if Exec.signal(server, :cont, false) is not :done { panic("the server didn't resume") }
}

// The largest plan takes forty panels with sixteen blemishes each, and makes 160 labels.
fn check_largest_undo(socket: net.Socket) {
  knots = "1x1@1999,5000 1x1@8000,5000 1x1@5000,1999 1x1@5000,8000 ".repeat(4)
  numbers = List.filled_by(40, i => {
    added = ask(socket, "ADD e{i} elm 10000x10000 length A {knots}", "OK ")
    Text(added.words().get(3) else panic("no number"))
  })

  _ = ask(socket, "JOB elm elm 6000x6000 length 40", "OK elm\nsteps 40 labels 160\n")
  _ = ask(socket, "UNDO u elm", "OK u\nback {numbers.join(" ")}\n")
  for number in numbers { _ = ask(socket, "DROP d{number} {number}", "OK ") }
}

fn main() {
  port = settings.port("PORT") else panic("PORT isn't set")
  server = start_server(port)
  :ok(socket) = Udp.connect("127.0.0.1", port) else panic("no socket")

  check_longest_reply(socket)
  check_largest_undo(socket)
  add_hard_panels(socket, 9_975)
  _ = ask(socket, "CUT large oak 9000x9000 any", "ERR large no_fit\n")

  // The hard panels are all alike, so the one with the lowest number is cut.
  plan = ask(socket, "CUT small oak 100x90 any", "OK small\ntake {first_hard_panel} ")
  check_hard_jobs(socket, server)
  step = ask(socket, "STEP s many 40", "OK s\nstep 40 of 40 ")

  _ = exec.stop(server, :kill, 10s)
  restarted = start_server(port)
  _ = ask(socket, "CUT small oak 100x90 any", plan)
  _ = ask(socket, "SHOW s {first_hard_panel}", "ERR s no_such_panel\n")
  _ = ask(socket, "SHOW s {first_hard_panel + 1}", "OK s\n")
  _ = ask(socket, "STEP s many 40", step)
  _ = ask(socket, "UNDO v many", "OK v\nback ")
  _ = ask(socket, "UNDO w small", "OK w\nback {first_hard_panel}\n")
  stop_server(restarted)
}
