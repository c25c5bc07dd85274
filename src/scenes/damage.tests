// Requests whose saved replies or plans have been damaged.
import io
import sim
import tasks
import server/scenarios { checkpoint, program_is_running, wait }
import ../main { restart, send, stop_and_copy, with_server }

with scenarios

// Panel 2n + 1 is all of its material, and a CUT or a JOB swaps it for panel 2n + 2. A third of the
// plans are undone. Returns the requests and their replies.
fn make_plan(n: Int) -> List<(Text, Text)> {
  part = "m{n} 600x400 length"
  var requests: List<Text> = [
    "ADD a{n} m{n} 900x400 length A{" 1x1@0,0".repeat(16)}",
    if n % 2 == 0 { "JOB p{n} {part} 1" } else { "CUT p{n} {part}" },
  ]

  if n % 3 == 0 { requests.push("UNDO b{n} p{n}") }
  requests.push("STEP s p{n} 1")
  requests.map(request => (request, send("saw", request)))
}

// Asks again for all that was saved of a plan, and then tries to undo it. Returns the kinds of
// request that got `try_again`.
fn check_damaged_plan(n: Int, history: [(Text, Text)]) -> List<Text> {
  terminal = "saw-{n}"
  var put_off = List<Text>()
  for (request, first) in history {
    [verb, id, ..] = request.words().list()[..] else panic("no id")
    reply = send(terminal, request)
    if reply == "ERR {id} try_again\n" { put_off.push(verb) } else { expect reply == first }
  }

  was_undone = n % 3 == 0
  undo = send(terminal, "UNDO v{n} p{n}")
  if undo == "ERR v{n} try_again\n" {
    put_off.push(if was_undone { "late UNDO" } else { "new UNDO" })
  } else {
    expect undo == if was_undone { "ERR v{n} too_late\n" } else { "OK v{n}\nback {2 * n + 1}\n" }
  }

  stock =
    [2 * n + 1, 2 * n + 2].filter(label => send(terminal, "SHOW s {label}").starts_with("OK "))
  expect stock == [if was_undone or undo.starts_with("OK ") { 2 * n + 1 } else { 2 * n + 2 }]
  put_off
}

// Restores the backup, with one bit flipped that many twentieths of the way through its table.
fn restore_damaged(twentieths: Int) {
  stop_and_copy("backup", "data")
  table = io.walk("data", _ => true).first_where(entry => entry.name.ends_with(".table"))
    else panic("the store wrote no table")
  var bytes = io.read(table.path)
  bytes[bytes.size * twentieths / 20] ^= 1
  io.save(table.path, bytes)
}

test "wherever the saved rows are damaged, a request gets its right reply or changes nothing" {
  set_time_limit(120s)
  sim.allow_panics(1_000)  // A task that reads a damaged row is stopped.
  with_server(() => {
    histories = List.filled_by(24, n => make_plan(n))

    // Within a day, the store moves the rows from its log to a table.
    wait(24h, jumps: 10)
    stop_and_copy("data", "backup")

    var put_off = Set<Text>()
    for twentieths in 0..20 {
      restore_damaged(twentieths)
      since = checkpoint()
      restart()
      if program_is_running() {
        kinds = tasks.map_index(histories.size, n => check_damaged_plan(n, histories[n]))
        for found in kinds { put_off.extend(found) }
      } else {
        // The store reads a few rows as it opens, and has found the damage.
        expect since.exit_codes() == [4]
      }
    }

    expect put_off == Set.of<Text>(["ADD", "CUT", "JOB", "STEP", "UNDO", "late UNDO", "new UNDO"])
  })
}
