// These tests run the real main on a simulated network, disk and clock.
import io
import random
import sim
import tasks
import server/scenarios {
  checkpoint, power_loss, program_is_running, run_command, send_sigterm, set_disk_fault, start,
  udp_connect_to, wait, write_bytes,
}

with scenarios

fn with_server(scene: fn()) {
  scenarios.run(main, settings: ["--listen", "127.0.0.1:8090"], scene)
}

// Sends a datagram from the named terminal. Returns the reply, which is empty if none came.
fn send(terminal: Str, request: [u8]) -> Text {
  udp_connect_to(terminal, 8090)
  write_bytes(terminal, request, 10s).bytes().utf8_lossy()
}

test "each panel gets the next number, even after a power failure" {
  with_server(() => {
    expect send("saw", "ADD a1 birch-18 1200x800 length A3\n")
      == "OK a1\npanel 1 birch-18 1200x800 length A3\n"
    power_loss()
    start([])
    expect send("saw", "add a2 Acrylic-5 500X900 NONE B1")
      == "OK a2\npanel 2 acrylic-5 500x900 none B1\n"
  })
}

test "a malformed request is told why, and anything else gets no reply" {
  with_server(() => {
    expect send("saw", "ADD a1 birch-18 0x800 length A3") == "ERR a1 bad_size\n"
    for datagram in ["ERR a1 bad_size\n", "OK a1\n", "ADD", "ADD a:1 birch 1x1 none A", "\0"] {
      expect send("saw", datagram) == ""
    }

    expect send("saw", "ADD a1 birch-18 9x9 length A3{" ".repeat(1_400)}") == ""
  })
}

test "a malformed request doesn't use up its id" {
  with_server(() => {
    expect send("saw", "ADD a oak 5x0 none B") == "ERR a bad_size\n"
    expect send("saw", "ADD a oak 5x5 none B") == "OK a\npanel 1 oak 5x5 none B\n"
  })
}

test "a shutdown answers a request that has begun" {
  with_server(() => {
    since = checkpoint()
    set_disk_fault(:slow(1s))
    (reply, _) = tasks.all(
      () => send("saw", "ADD a1 birch-18 1200x800 length A3"),
      () => {
        wait(100ms)
        send_sigterm()
      },
    )
    expect reply.starts_with("OK a1\n") and since.exit_codes() == [0]
  })
}

test "a retransmission gets the first reply, from any address and after a power failure" {
  with_server(() => {
    first = send("saw", "ADD a1 birch-18 1200x800 length A3")
    expect first == "OK a1\npanel 1 birch-18 1200x800 length A3\n"
    expect send("saw", "ADD a1 birch-18 1200x800 length A3") == first
    power_loss()
    start([])
    expect send("rebooted", "ADD  a1 birch-18 1200x800 length A3\r\n") == first
    expect send("saw", "ADD a2 oak 5x5 none B").starts_with("OK a2\npanel 2 ")
  })
}

test "an id can't be used for a different request" {
  with_server(() => {
    first = send("saw", "ADD a1 oak 5x5 none B")
    expect send("saw", "ADD a1 oak 5x6 none B") == "ERR a1 id_reused\n"
    expect send("saw", "ADD a1 oak 5x5 none B") == first
  })
}

test "with a full disk, a repeat is still answered and a new request can be tried again" {
  with_server(() => {
    first = send("saw", "ADD a1 oak 5x5 none B")
    set_disk_fault(:full)
    expect send("saw", "ADD a2 oak 6x6 none B") == "ERR a2 try_again\n"
    expect send("saw", "ADD a1 oak 5x5 none B") == first
    set_disk_fault(:ok)
    expect send("saw", "ADD a2 oak 6x6 none B") == "OK a2\npanel 2 oak 6x6 none B\n"
  })
}

test "a panel is shown with its blemishes, which have to be on it" {
  with_server(() => {
    lines = "panel 1 oak 900x600 width B\nblemish 30x20@870,580\nblemish 5x600@0,0\n"
    expect send("saw", "ADD a1 oak 900x600 width B 30x20@870,580 5x600@0,0") == "OK a1\n{lines}"
    expect send("saw", "SHOW s 1") == "OK s\n{lines}"
    expect send("saw", "ADD a2 oak 900x600 width B 30x20@871,580") == "ERR a2 blemish_outside\n"
    expect send("saw", "ADD a3 oak 900x600 width B{" 1x1@0,0".repeat(17)}")
      == "ERR a3 too_many_blemishes\n"
    expect send("saw", "SHOW s 2") == "ERR s no_such_panel\n"
  })
}

test "the options set the blade's width and the smallest remainder" {
  scenarios.run(
    main,
    settings: ["--listen", "127.0.0.1:8090", "--blade", "5", "--min-side", "40"],
    () => {
      _ = send("saw", "ADD a oak 145x100 none B")
      expect send("saw", "CUT b oak 100x100 any").contains("\nkeep 40x100@105,0\n")
    },
  )
}

const cut_shelf = "CUT c oak 600x400 length"

// Either of these could give the shelf.
fn add_two_panels() {
  for id in ["a", "b"] {
    expect send("office", "ADD {id} oak 900x400 length A").starts_with("OK ")
  }
}

const shelf_plan = """
  OK c
  take 1 oak 900x400 length A
  part 600x400@0,0
  cut right 3x400@600,0 leaves 600x400
  keep 297x400@603,0
  label 3 oak 297x400 length A
  area 360000 part 240000 keep 118800 scrap 0 kerf 1200

  """

fn labels_in_stock() -> List<Int> {
  [1, 2, 3, 4].filter(label => send("office", "SHOW s {label}").starts_with("OK "))
}

test "copies of a request that arrive together use one panel" {
  with_server(() => {
    add_two_panels()
    replies = simulate(only: [], () => tasks.map_index(3, i => send("saw-{i}", cut_shelf)))
    expect replies.all(reply => reply == shelf_plan)
    expect labels_in_stock() == [2, 3]
  })
}

test "saws that ask at once are never sent to the same panel" {
  with_server(() => {
    add_two_panels()
    replies = simulate(
      only: [],
      () => tasks.map_index(3, i => send("saw-{i}", "CUT {i} oak 600x400 length")),
    )
    expect replies.count(reply => reply.contains("\ntake 1 ")) == 1
    expect replies.count(reply => reply.contains("\ntake 2 ")) == 1
    expect replies.count(reply => reply.ends_with(" no_fit\n")) == 1
    expect labels_in_stock() == [3, 4]
  })
}

test "a MARK that races a CUT is either refused, or kept off the part" {
  with_server(() => {
    _ = send("office", "ADD a oak 900x400 length A")
    (plan, mark) = simulate(
      only: [],
      () => tasks.all(() => send("saw", cut_shelf), () => send("office", "MARK m 1 9x9@10,10")),
    )

    remainder = send("office", "SHOW s 2")
    if mark == "ERR m no_such_panel\n" {
      expect plan.contains("\npart 600x400@0,0\n")
      expect remainder == "OK s\npanel 2 oak 297x400 length A\n"
    } else {
      expect mark == "OK m\npanel 1 oak 900x400 length A\nblemish 9x9@10,10\n"
      expect plan.contains("\npart 600x400@300,0\n")
      expect remainder == "OK s\npanel 2 oak 297x400 length A\nblemish 9x9@10,10\n"
    }
  })
}

test "of different requests that race with one id, just one is carried out" {
  with_server(() => {
    add_two_panels()
    replies = simulate(only: [], () => tasks.map_index(2, i => send("saw-{i}", "DROP d {i + 1}")))
    expect replies.sorted() == ["ERR d id_reused\n", "OK d\n"]
    expect labels_in_stock() == [if replies[0] == "OK d\n" { 2 } else { 1 }]
  })
}

test "a copy of a request isn't answered before the first is on disk" {
  with_server(() => {
    add_two_panels()
    set_disk_fault(:slow(3s))
    udp_connect_to("saw", 8090)
    for _ in 0..2 {
      expect write_bytes("saw", cut_shelf, 500ms).bytes().is_empty()
    }

    expect send("saw", "") == shelf_plan
  })
}

test "a plan is repeated as it was, even if the blade has been changed since" {
  with_server(() => {
    add_two_panels()
    expect send("saw", cut_shelf) == shelf_plan
    send_sigterm()
    start(["--listen", "127.0.0.1:8090", "--blade", "5"])
    expect send("saw", cut_shelf) == shelf_plan
    expect send("saw", "CUT d oak 600x400 length").contains("\ncut right 5x400@600,0 ")
  })
}

// This runs many times, with a crash, a power loss or a disk fault at each write in turn. The
// network may repeat a datagram too, which leaves a spare reply, so that terminal isn't used again.
test "whatever fails, a plan that was sent is kept, and asking again uses one panel" {
  with_server(() => {
    add_two_panels()
    reply = simulate(() => send("unlucky", cut_shelf))
    expect reply == shelf_plan or reply == "" or reply == "ERR c try_again\n"

    stock = labels_in_stock()
    expect stock == [2, 3] or (stock == [1, 2] and reply != shelf_plan)
    expect send("saw", cut_shelf) == shelf_plan

    power_loss()
    start([])
    expect labels_in_stock() == [2, 3]
    expect send("saw", cut_shelf) == shelf_plan
  })
}

test "whatever fails, a blemish that was acknowledged is kept, and is recorded once" {
  with_server(() => {
    _ = send("office", "ADD a oak 900x400 length A")
    (mark, marked) = ("MARK m 1 9x9@10,10", "panel 1 oak 900x400 length A\nblemish 9x9@10,10\n")
    reply = simulate(() => send("unlucky", mark))
    expect reply == "OK m\n{marked}" or reply == "" or reply == "ERR m try_again\n"

    power_loss()
    start([])
    if reply.starts_with("OK ") { expect send("office", "SHOW s 1") == "OK s\n{marked}" }
    expect send("office", mark) == "OK m\n{marked}"
    expect send("office", "SHOW s 1") == "OK s\n{marked}"
  })
}

test "a MARK that the network repeats during a short write is answered twice and recorded once" {
  with_server(() => {
    _ = send("office", "ADD a oak 900x400 length A")
    marked = "panel 1 oak 900x400 length A\nblemish 9x9@10,10\n"
    reply = simulate(
      replay: "cut_short(file_write, 1), repeated(datagram, 1)",
      () => send("unlucky", "MARK m 1 9x9@10,10"),
    )
    expect reply == "OK m\n{marked}" and send("unlucky", "") == reply

    power_loss()
    start([])
    expect send("office", "SHOW s 1") == "OK s\n{marked}"
  })
}

// Stops the server first, if it's running.
fn restart(options: List<Text> = []) {
  listen: List<Text> = ["--listen", "127.0.0.1:8090"]
  start(listen + options)
}

// Stops the server, and replaces one folder with a copy of another.
fn stop_and_copy(from: Path, to: Path) {
  if program_is_running() { send_sigterm() }
  io.remove_tree(to)
  io.make_private_folders(to)
  for entry in io.walk(from, _ => true) {
    copied = to.inside(entry.name) else panic("not a path")
    if entry.stat.kind is :folder {
      io.make_private_folders(copied)
    } else {
      io.copy_file(entry.path, copied)
    }
  }
}

test "after a restore, the numbers carry on from --next-label" {
  with_server(() => {
    first = send("office", "ADD a oak 1200x800 length A")
    stop_and_copy("data", "backup")
    restart()
    expect send("office", "ADD b ash 900x400 length A") == "OK b\npanel 2 ash 900x400 length A\n"

    stop_and_copy("backup", "data")
    restart(["--next-label", "500"])
    expect send("office", "ADD c acrylic 900x400 none A")
      == "OK c\npanel 500 acrylic 900x400 none A\n"
    expect send("office", "SHOW s 1") == "OK s\npanel 1 oak 1200x800 length A\n"
    for skipped in [2, 499] {
      expect send("office", "SHOW s {skipped}") == "ERR s no_such_panel\n"
    }

    expect send("office", "ADD a oak 1200x800 length A") == first
  })
}

// Adds a panel and cuts a part from it. Returns the panel's number, and then its two remainders'.
fn add_and_cut(name: Str) -> List<Int> {
  added = send("office", "ADD add-{name} {name} 1200x800 length A")
  plan = send("saw", "CUT cut-{name} {name} 600x400 length")
  (added + plan).lines().filter_map(line => {
    ["panel" | "label", number, ..] = line.words().list()[..] else return none
    number.to_int()
  })
}

test "no number is handed out twice, through any mix of restarts, backups and restores" (
  seed: u32,
) {
  set_time_limit(120s)
  with_server(() => {
    var rng = random.new(seed), due = 1
    stop_and_copy("data", "backup")
    for round in 0..6 {
      // Only a restore needs a number above all that were handed out. Otherwise, any will do.
      var next: Int? = if rng.below(2) == 0 { 1 + rng.below(due + 3) } else { none }
      match rng.below(4) {
        0 => stop_and_copy("data", "backup")
        1 => {
          stop_and_copy("backup", "data")
          next = due + rng.below(3)
        }
        2 => power_loss()
        else => {}
      }

      if next is some(number) {
        restart(["--next-label", "{number}"])
        due = max(due, number)
      } else {
        restart()
      }

      if rng.below(2) == 0 {
        expect add_and_cut("ply-{round}") == [due, due + 1, due + 2]
        due += 3
      }
    }
  })
}

fn add_sheet(id: Str) -> Text { send("office", "ADD {id} oak 1200x800 length A") }

test "a skip survives a power cut, and repeating the option does no harm" {
  with_server(() => {
    restart(["--next-label", "500"])
    power_loss()
    restart()
    expect add_and_cut("oak") == [500, 501, 502]

    restart(["--next-label", "500"])
    expect add_sheet("a").starts_with("OK a\npanel 503 ")
    restart(["--next-label", "503"])
    expect add_sheet("b").starts_with("OK b\npanel 504 ")
  })
}

test "a bad --next-label exits with 2, and changes nothing" {
  with_server(() => {
    send_sigterm()
    for value in ["0", "1000000001", "ten", "-5", "2.5", "1e3", "99999999999999999999", "''", ""] {
      expect run_command("--listen 127.0.0.1:8090 --next-label {value}").exit_code == 2
    }

    expect run_command("--listen 127.0.0.1:8090 --next-label 500 --blade 0").exit_code == 2
    restart()
    expect add_sheet("a").starts_with("OK a\npanel 1 ")
  })
}

test "the numbers count on past the highest --next-label" {
  with_server(() => {
    restart(["--next-label", "1000000000"])
    expect add_sheet("a").starts_with("OK a\npanel 1000000000 ")
    expect add_sheet("b").starts_with("OK b\npanel 1000000001 ")
    expect send("office", "SHOW s 1000000001").starts_with("OK s\npanel 1000000001 ")
  })
}

test "if --next-label is given twice, the higher one counts" {
  with_server(() => {
    restart(["--next-label", "900", "--next-label", "500"])
    expect add_sheet("a").starts_with("OK a\npanel 900 ")
  })
}

test "the server doesn't start if it can't save the skip" {
  fault: scenarios.DiskFault = each(:full, :error)
  with_server(() => {
    send_sigterm()
    set_disk_fault(fault)
    refused = run_command("--listen 127.0.0.1:8090 --next-label 500")
    expect refused.exit_code == 1 and refused.stdout == ""

    // The next start mustn't rely on what that one wrote but couldn't sync.
    set_disk_fault(:ok)
    restart(["--next-label", "500"])
    power_loss()
    restart()
    expect add_sheet("a").starts_with("OK a\npanel 500 ")
  })
}

test "a skip that's already saved doesn't keep the server from starting on a full disk" {
  with_server(() => {
    restart(["--next-label", "500"])
    first = add_sheet("a")
    send_sigterm()
    set_disk_fault(:full)
    restart(["--next-label", "500"])
    expect add_sheet("a") == first
  })
}

test "whatever fails during a start, the skip is kept once the server has said that it's listening" {
  with_server(() => {
    send_sigterm()
    since = checkpoint()
    simulate(() => restart(["--next-label", "500"]))
    expect since.output().contains("listening on ")

    power_loss()
    restart()
    expect add_sheet("a").starts_with("OK a\npanel 500 ")
  })
}

fn read_steps(job_id: Str, count: Int) -> List<Text> {
  List.filled_by(count, i => send("saw", "STEP s {job_id} {i + 1}"))
}

test "a job and its steps read the same after the stock, the power and the blade have changed" {
  with_server(() => {
    _ = send("office", "ADD a oak 1200x400 length A")
    job = "JOB j oak 300x400 length 1 oak 600x400 length 1"
    reply = send("saw", job)
    steps = read_steps("j", 2)
    expect reply.starts_with("OK j\n") and steps[1].contains("\nlabel 2 oak 294x400 length A\n")

    expect send("office", "MOVE m 2 B").starts_with("OK ")
    expect send("office", "DROP d 2") == "OK d\n"
    power_loss()
    restart(["--blade", "5"])
    expect send("saw", job) == reply and read_steps("j", 2) == steps
    expect labels_in_stock() == []
    expect send("saw", "STEP s j 0") == "ERR s no_such_step\n"
    expect send("saw", "STEP s j 3") == "ERR s no_such_step\n"
    expect send("saw", "STEP s a 1") == "ERR s no_such_job\n"
    expect send("saw", "JOB j oak 300x400 length 1") == "ERR j id_reused\n"
  })
}

const mixed_list = "oak 600x400 length 1 pmma 500x300 any 1 oak 300x400 length 1"

const mixed_reply = """
  OK j
  steps 3 labels 2
  fetch 1 2
  area 730000 part 510000 keep 216100 scrap 0 kerf 3900

  """

fn add_oak_and_acrylic() {
  expect send("office", "ADD a oak 1200x400 length A").starts_with("OK ")
  expect send("office", "ADD b pmma 500x500 none B").starts_with("OK ")
}

test "a TRY gives a JOB's reply, but uses no panel, number or id" {
  with_server(() => {
    add_oak_and_acrylic()
    expect send("saw", "TRY j {mixed_list}") == mixed_reply
    expect send("saw", "TRY j oak 600x400 length 2") == "ERR j short\nitem 1 missing 1\n"
    expect send("saw", "TRY j oak 600x400 length 0") == "ERR j bad_count\n"
    expect labels_in_stock() == [1, 2]
    expect send("saw", "STEP s j 1") == "ERR s no_such_job\n"

    expect send("saw", "JOB j {mixed_list}") == mixed_reply
    steps = read_steps("j", 3)
    expect steps.map(step => Text(step.lines()[1]))
      == ["step 1 of 3 item 1", "step 2 of 3 item 3", "step 3 of 3 item 2"]
    expect steps[1].contains("\nlabel 3 oak 294x400 length A\n")
    expect steps[2].contains("\nlabel 4 pmma 500x197 none B\n")
  })
}

test "nothing of a TRY is saved along with a later change" {
  with_server(() => {
    add_oak_and_acrylic()
    expect send("saw", "TRY j {mixed_list}") == mixed_reply
    expect add_sheet("c").starts_with("OK c\npanel 3 ")
    power_loss()
    restart()
    expect labels_in_stock() == [1, 2, 3]
  })
}

test "whatever fails, a job is kept whole or not at all, and asking again uses its panels once" {
  set_time_limit(120s)
  with_server(() => {
    add_oak_and_acrylic()
    reply = simulate(() => send("unlucky", "JOB j {mixed_list}"))
    expect reply == mixed_reply or reply == "" or reply == "ERR j try_again\n"

    power_loss()
    restart()
    if labels_in_stock() == [3, 4] {
      expect read_steps("j", 3).all(step => step.starts_with("OK "))
    } else {
      expect labels_in_stock() == [1, 2] and reply != mixed_reply
      expect send("saw", "STEP s j 1") == "ERR s no_such_job\n"
    }

    expect send("saw", "JOB j {mixed_list}") == mixed_reply
    expect labels_in_stock() == [3, 4]
    expect add_sheet("c").starts_with("OK c\npanel 5 ")
  })
}

test "a job isn't shown to a STEP or a TRY before it's on disk" {
  with_server(() => {
    add_oak_and_acrylic()
    set_disk_fault(:slow(3s))
    udp_connect_to("saw", 8090)
    expect write_bytes("saw", "JOB j {mixed_list}", 500ms).bytes().is_empty()
    expect send("office", "STEP s j 1") == "ERR s no_such_job\n"
    expect send("office", "TRY j {mixed_list}") == mixed_reply
    expect send("saw", "") == mixed_reply
  })
}

test "of jobs that race for the same panels, one gets them all and the other gets none" {
  with_server(() => {
    add_oak_and_acrylic()
    replies = simulate(
      only: [],
      () => tasks.map_index(4, i => send("saw-{i}", "JOB {["j", "k"][i % 2]} {mixed_list}")),
    )

    (winner, loser) = if replies[0].starts_with("OK ") { ("j", "k") } else { ("k", "j") }
    accepted = mixed_reply.replace("OK j", "OK {winner}")
    refused = "ERR {loser} short\nitem 1 missing 1\nitem 2 missing 1\nitem 3 missing 1\n"
    expect replies.sorted() == [refused, refused, accepted, accepted]
    expect labels_in_stock() == [3, 4]
  })
}

test "an undone CUT's panel is back for good, and can be marked and cut again" {
  with_server(() => {
    _ = send("office", "ADD a oak 1200x400 length A 20x20@1100,100")
    plan = send("saw", "CUT c oak 400x400 length")
    expect plan.contains("\ntake 1 ") and plan.contains("\nlabel 2 ")
    expect send("saw", "UNDO u c") == "OK u\nback 1\n"
    expect send("saw", "SHOW s 1")
      == "OK s\npanel 1 oak 1200x400 length A\nblemish 20x20@1100,100\n"
    expect send("saw", "SHOW s 2") == "ERR s no_such_panel\n"

    power_loss()
    restart()
    expect send("saw", "UNDO u c") == "OK u\nback 1\n"
    expect send("saw", "UNDO v c") == "ERR v too_late\n"
    expect send("saw", "UNDO u d") == "ERR u id_reused\n"
    expect send("saw", "CUT c oak 400x400 length") == plan and labels_in_stock() == [1]
    _ = send("office", "MARK m 1 20x20@100,100")
    expect send("saw", "CUT d oak 400x400 length")
      .starts_with("OK d\ntake 1 oak 1200x400 length A\npart 400x400@120,0\n")
  })
}

test "an undone job's steps aren't shown, even after a restart" {
  with_server(() => {
    _ = send("office", "ADD a oak 1200x400 length A")
    reply = send("saw", "JOB j oak 600x400 length 1")
    expect send("saw", "STEP s j 1").starts_with("OK s\n")
    expect send("saw", "UNDO u j") == "OK u\nback 1\n"

    for _ in 0..2 {
      for number in ["0", "1", "9", "99999999999999999999"] {
        expect send("saw", "STEP s j {number}") == "ERR s undone\n"
      }

      expect send("saw", "STEP s j -1") == "ERR s bad_arguments\n"
      expect send("saw", "JOB j oak 600x400 length 1") == reply and labels_in_stock() == [1]
      restart()
    }

    expect send("saw", "CUT c oak 1000x400 length").starts_with("OK c\ntake 1 ")
    expect send("saw", "STEP s j 1") == "ERR s undone\n"
  })
}

test "a job's steps read as before if its UNDO is too late" {
  with_server(() => {
    _ = send("office", "ADD a oak 1200x400 length A")
    _ = send("saw", "JOB j oak 600x400 length 1")
    step = send("saw", "STEP s j 1")
    expect step.starts_with("OK s\n") and send("office", "DROP d 2") == "OK d\n"
    expect send("saw", "UNDO u j") == "ERR u too_late\n"
    expect send("saw", "STEP s j 1") == step
  })
}

test "a job's panels go back to their racks, after a move and a change of options" {
  with_server(() => {
    _ = send("office", "ADD a pmma 500x500 none B")
    _ = send("office", "ADD b oak 1200x400 length A")
    expect send("saw", "JOB j {mixed_list}").contains("\nfetch 2 1\n")
    expect labels_in_stock() == [3, 4] and send("office", "MOVE m 3 C").starts_with("OK ")

    restart(each(["--blade", "5"], ["--next-label", "500"]))
    expect send("saw", "UNDO u j") == "OK u\nback 2 1\n"
    expect send("saw", "SHOW s 1") == "OK s\npanel 1 pmma 500x500 none B\n"
    expect send("saw", "SHOW s 2") == "OK s\npanel 2 oak 1200x400 length A\n"
    expect labels_in_stock() == [1, 2]
  })
}

test "whatever fails, an UNDO is kept whole or not at all, and asking again finishes it" {
  set_time_limit(120s)
  with_server(() => {
    add_oak_and_acrylic()
    expect send("saw", "JOB j {mixed_list}") == mixed_reply
    undone = "OK u\nback 1 2\n"
    reply = simulate(() => send("unlucky", "UNDO u j"))
    expect reply == undone or reply == "" or reply == "ERR u try_again\n"

    power_loss()
    restart()
    stock = labels_in_stock()
    expect stock == [1, 2] or (stock == [3, 4] and reply != undone)
    expect send("saw", "UNDO u j") == undone
    expect send("saw", "UNDO v j") == "ERR v too_late\n"
    expect labels_in_stock() == [1, 2]
  })
}

// Cuts the shelf from panel 1, which makes label 2. Returns the replies to an UNDO and its rival.
fn race_undo_with(rival: Str) -> (Text, Text) {
  _ = send("office", "ADD a oak 900x400 length A")
  _ = send("saw", cut_shelf)
  simulate(only: [], () => tasks.all(() => send("saw", "UNDO u c"), () => send("office", rival)))
}

test "of two UNDOs that race for one plan, just one takes it back" {
  with_server(() => {
    (first, second) = race_undo_with("UNDO v c")
    expect (first == "OK u\nback 1\n" and second == "ERR v too_late\n")
      or (first == "ERR u too_late\n" and second == "OK v\nback 1\n")
    expect labels_in_stock() == [1]
  })
}

test "a CUT that races an UNDO takes the panel or its remainder, and never leaves both" {
  with_server(() => {
    (undo, plan) = race_undo_with("CUT d oak 100x400 length")
    expect (undo == "OK u\nback 1\n" and plan.starts_with("OK d\ntake 1 "))
      or (undo == "ERR u too_late\n" and plan.starts_with("OK d\ntake 2 "))
    expect labels_in_stock() == [3]
  })
}

test "a MARK that races an UNDO is either refused, or kept on the panel" {
  with_server(() => {
    (undo, mark) = race_undo_with("MARK m 2 9x9@10,10")
    blemish = if mark == "ERR m no_such_panel\n" { "" } else { "blemish 9x9@613,10\n" }
    expect undo == "OK u\nback 1\n"
    expect send("saw", "SHOW s 1") == "OK s\npanel 1 oak 900x400 length A\n{blemish}"
  })
}

// Panel 2n + 1 is all of its material, and a CUT or a JOB swaps it for panel 2n + 2. A third of the
// plans are undone. Returns the requests and their replies.
fn make_plan(n: Int) -> List<(Text, Text)> {
  part = "m{n} 600x400 length"
  var requests: List<Text> = [
    "ADD a{n} m{n} 900x400 length A{" 1x1@0,0".repeat(16)}",
    if n % 2 == 0 { "JOB p{n} {part} 1" } else { "CUT p{n} {part}" },
  ]

  if n % 3 == 0 { requests.push("UNDO b{n} p{n}") }
  requests.push("STEP s p{n} 1")
  requests.map(request => (request, send("saw", request)))
}

// Asks again for all that was saved of a plan, and then tries to undo it. Returns the kinds of
// request that got `try_again`.
fn check_damaged_plan(n: Int, history: [(Text, Text)]) -> List<Text> {
  terminal = "saw-{n}"
  var put_off = List<Text>()
  for (request, first) in history {
    [verb, id, ..] = request.words().list()[..] else panic("no id")
    reply = send(terminal, request)
    if reply == "ERR {id} try_again\n" { put_off.push(verb) } else { expect reply == first }
  }

  was_undone = n % 3 == 0
  undo = send(terminal, "UNDO v{n} p{n}")
  if undo == "ERR v{n} try_again\n" {
    put_off.push(if was_undone { "late UNDO" } else { "new UNDO" })
  } else {
    expect undo == if was_undone { "ERR v{n} too_late\n" } else { "OK v{n}\nback {2 * n + 1}\n" }
  }

  stock =
    [2 * n + 1, 2 * n + 2].filter(label => send(terminal, "SHOW s {label}").starts_with("OK "))
  expect stock == [if was_undone or undo.starts_with("OK ") { 2 * n + 1 } else { 2 * n + 2 }]
  put_off
}

// Restores the backup, with one bit flipped that many twentieths of the way through its table.
fn restore_damaged(twentieths: Int) {
  stop_and_copy("backup", "data")
  table = io.walk("data", _ => true).first_where(entry => entry.name.ends_with(".table"))
    else panic("the store wrote no table")
  var bytes = io.read(table.path)
  bytes[bytes.size * twentieths / 20] ^= 1
  io.save(table.path, bytes)
}

test "wherever the saved rows are damaged, a request gets its right reply or changes nothing" {
  set_time_limit(120s)
  sim.allow_panics(1_000)  // A task that reads a damaged row is stopped.
  with_server(() => {
    histories = List.filled_by(24, n => make_plan(n))

    // Within a day, the store moves the rows from its log to a table.
    wait(24h, jumps: 10)
    stop_and_copy("data", "backup")

    var put_off = Set<Text>()
    for twentieths in 0..20 {
      restore_damaged(twentieths)
      since = checkpoint()
      restart()
      if program_is_running() {
        kinds = tasks.map_index(histories.size, n => check_damaged_plan(n, histories[n]))
        for found in kinds { put_off.extend(found) }
      } else {
        // The store reads a few rows as it opens, and has found the damage.
        expect since.exit_codes() == [4]
      }
    }

    expect put_off == Set.of<Text>(["ADD", "CUT", "JOB", "STEP", "UNDO", "late UNDO", "new UNDO"])
  })
}
