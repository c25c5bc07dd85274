// Taking back a plan.
import tasks
import server/scenarios { power_loss }
import ../main {
  add_oak_and_acrylic, cut_shelf, labels_in_stock, mixed_list, mixed_reply, restart, send,
  with_server,
}

with scenarios

// Cuts the shelf from panel 1, which makes label 2. Returns the replies to an UNDO and its rival.
fn race_undo_with(rival: Str) -> (Text, Text) {
  _ = send("office", "ADD a oak 900x400 length A")
  _ = send("saw", cut_shelf)
  simulate(only: [], () => tasks.all(() => send("saw", "UNDO u c"), () => send("office", rival)))
}

test "an undone CUT's panel is back for good, and can be marked and cut again" {
  with_server(() => {
    _ = send("office", "ADD a oak 1200x400 length A 20x20@1100,100")
    plan = send("saw", "CUT c oak 400x400 length")
    expect plan.contains("\ntake 1 ") and plan.contains("\nlabel 2 ")
    expect send("saw", "UNDO u c") == "OK u\nback 1\n"
    expect send("saw", "SHOW s 1")
      == "OK s\npanel 1 oak 1200x400 length A\nblemish 20x20@1100,100\n"
    expect send("saw", "SHOW s 2") == "ERR s no_such_panel\n"

    power_loss()
    restart()
    expect send("saw", "UNDO u c") == "OK u\nback 1\n"
    expect send("saw", "UNDO v c") == "ERR v too_late\n"
    expect send("saw", "UNDO u d") == "ERR u id_reused\n"
    expect send("saw", "CUT c oak 400x400 length") == plan and labels_in_stock() == [1]
    _ = send("office", "MARK m 1 20x20@100,100")
    expect send("saw", "CUT d oak 400x400 length")
      .starts_with("OK d\ntake 1 oak 1200x400 length A\npart 400x400@120,0\n")
  })
}

test "a job's panels go back to their racks, after a move and a change of options" {
  with_server(() => {
    _ = send("office", "ADD a pmma 500x500 none B")
    _ = send("office", "ADD b oak 1200x400 length A")
    expect send("saw", "JOB j {mixed_list}").contains("\nfetch 2 1\n")
    expect labels_in_stock() == [3, 4] and send("office", "MOVE m 3 C").starts_with("OK ")

    restart(each(["--blade", "5"], ["--next-label", "500"]))
    expect send("saw", "UNDO u j") == "OK u\nback 2 1\n"
    expect send("saw", "SHOW s 1") == "OK s\npanel 1 pmma 500x500 none B\n"
    expect send("saw", "SHOW s 2") == "OK s\npanel 2 oak 1200x400 length A\n"
    expect labels_in_stock() == [1, 2]
  })
}

test "an undone job's steps aren't shown, even after a restart" {
  with_server(() => {
    _ = send("office", "ADD a oak 1200x400 length A")
    reply = send("saw", "JOB j oak 600x400 length 1")
    expect send("saw", "STEP s j 1").starts_with("OK s\n")
    expect send("saw", "UNDO u j") == "OK u\nback 1\n"

    for _ in 0..2 {
      for number in ["0", "1", "9", "99999999999999999999"] {
        expect send("saw", "STEP s j {number}") == "ERR s undone\n"
      }

      expect send("saw", "STEP s j -1") == "ERR s bad_arguments\n"
      expect send("saw", "JOB j oak 600x400 length 1") == reply and labels_in_stock() == [1]
      restart()
    }

    expect send("saw", "CUT c oak 1000x400 length").starts_with("OK c\ntake 1 ")
    expect send("saw", "STEP s j 1") == "ERR s undone\n"
  })
}

test "a job's steps read as before if its UNDO is too late" {
  with_server(() => {
    _ = send("office", "ADD a oak 1200x400 length A")
    _ = send("saw", "JOB j oak 600x400 length 1")
    step = send("saw", "STEP s j 1")
    expect step.starts_with("OK s\n") and send("office", "DROP d 2") == "OK d\n"
    expect send("saw", "UNDO u j") == "ERR u too_late\n"
    expect send("saw", "STEP s j 1") == step
  })
}

test "of two UNDOs that race for one plan, just one takes it back" {
  with_server(() => {
    (first, second) = race_undo_with("UNDO v c")
    expect (first == "OK u\nback 1\n" and second == "ERR v too_late\n")
      or (first == "ERR u too_late\n" and second == "OK v\nback 1\n")
    expect labels_in_stock() == [1]
  })
}

test "a CUT that races an UNDO takes the panel or its remainder, and never leaves both" {
  with_server(() => {
    (undo, plan) = race_undo_with("CUT d oak 100x400 length")
    expect (undo == "OK u\nback 1\n" and plan.starts_with("OK d\ntake 1 "))
      or (undo == "ERR u too_late\n" and plan.starts_with("OK d\ntake 2 "))
    expect labels_in_stock() == [3]
  })
}

test "a MARK that races an UNDO is either refused, or kept on the panel" {
  with_server(() => {
    (undo, mark) = race_undo_with("MARK m 2 9x9@10,10")
    blemish = if mark == "ERR m no_such_panel\n" { "" } else { "blemish 9x9@613,10\n" }
    expect undo == "OK u\nback 1\n"
    expect send("saw", "SHOW s 1") == "OK s\npanel 1 oak 900x400 length A\n{blemish}"
  })
}

test "whatever fails, an UNDO is kept whole or not at all, and asking again finishes it" {
  set_time_limit(120s)
  with_server(() => {
    add_oak_and_acrylic()
    expect send("saw", "JOB j {mixed_list}") == mixed_reply
    undone = "OK u\nback 1 2\n"
    reply = simulate(() => send("unlucky", "UNDO u j"))
    expect reply == undone or reply == "" or reply == "ERR u try_again\n"

    power_loss()
    restart()
    stock = labels_in_stock()
    expect stock == [1, 2] or (stock == [3, 4] and reply != undone)
    expect send("saw", "UNDO u j") == undone
    expect send("saw", "UNDO v j") == "ERR v too_late\n"
    expect labels_in_stock() == [1, 2]
  })
}
