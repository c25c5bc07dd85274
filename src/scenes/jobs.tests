// JOB, TRY and STEP.
import tasks
import server/scenarios { power_loss, set_disk_fault, udp_connect_to, write_bytes }
import ../main {
  add_oak_and_acrylic, add_sheet, labels_in_stock, mixed_list, mixed_reply, restart, send,
  with_server,
}

with scenarios

fn read_steps(job_id: Str, count: Int) -> List<Text> {
  List.filled_by(count, i => send("saw", "STEP s {job_id} {i + 1}"))
}

test "a TRY gives a JOB's reply, but uses no panel, number or id" {
  with_server(() => {
    add_oak_and_acrylic()
    expect send("saw", "TRY j {mixed_list}") == mixed_reply
    expect send("saw", "TRY j oak 600x400 length 2") == "ERR j short\nitem 1 missing 1\n"
    expect send("saw", "TRY j oak 600x400 length 0") == "ERR j bad_count\n"
    expect labels_in_stock() == [1, 2]
    expect send("saw", "STEP s j 1") == "ERR s no_such_job\n"

    expect send("saw", "JOB j {mixed_list}") == mixed_reply
    steps = read_steps("j", 3)
    expect steps.map(step => Text(step.lines()[1]))
      == ["step 1 of 3 item 1", "step 2 of 3 item 3", "step 3 of 3 item 2"]
    expect steps[1].contains("\nlabel 3 oak 294x400 length A\n")
    expect steps[2].contains("\nlabel 4 pmma 500x197 none B\n")
  })
}

test "nothing of a TRY is saved along with a later change" {
  with_server(() => {
    add_oak_and_acrylic()
    expect send("saw", "TRY j {mixed_list}") == mixed_reply
    expect add_sheet("c").starts_with("OK c\npanel 3 ")
    power_loss()
    restart()
    expect labels_in_stock() == [1, 2, 3]
  })
}

test "a job and its steps read the same after the stock, the power and the blade have changed" {
  with_server(() => {
    _ = send("office", "ADD a oak 1200x400 length A")
    job = "JOB j oak 300x400 length 1 oak 600x400 length 1"
    reply = send("saw", job)
    steps = read_steps("j", 2)
    expect reply.starts_with("OK j\n") and steps[1].contains("\nlabel 2 oak 294x400 length A\n")

    expect send("office", "MOVE m 2 B").starts_with("OK ")
    expect send("office", "DROP d 2") == "OK d\n"
    power_loss()
    restart(["--blade", "5"])
    expect send("saw", job) == reply and read_steps("j", 2) == steps
    expect labels_in_stock() == []
    expect send("saw", "STEP s j 0") == "ERR s no_such_step\n"
    expect send("saw", "STEP s j 3") == "ERR s no_such_step\n"
    expect send("saw", "STEP s a 1") == "ERR s no_such_job\n"
    expect send("saw", "JOB j oak 300x400 length 1") == "ERR j id_reused\n"
  })
}

test "a job isn't shown to a STEP or a TRY before it's on disk" {
  with_server(() => {
    add_oak_and_acrylic()
    set_disk_fault(:slow(3s))
    udp_connect_to("saw", 8090)
    expect write_bytes("saw", "JOB j {mixed_list}", 500ms).bytes().is_empty()
    expect send("office", "STEP s j 1") == "ERR s no_such_job\n"
    expect send("office", "TRY j {mixed_list}") == mixed_reply
    expect send("saw", "") == mixed_reply
  })
}

test "of jobs that race for the same panels, one gets them all and the other gets none" {
  with_server(() => {
    add_oak_and_acrylic()
    replies = simulate(
      only: [],
      () => tasks.map_index(4, i => send("saw-{i}", "JOB {["j", "k"][i % 2]} {mixed_list}")),
    )

    (winner, loser) = if replies[0].starts_with("OK ") { ("j", "k") } else { ("k", "j") }
    accepted = mixed_reply.replace("OK j", "OK {winner}")
    refused = "ERR {loser} short\nitem 1 missing 1\nitem 2 missing 1\nitem 3 missing 1\n"
    expect replies.sorted() == [refused, refused, accepted, accepted]
    expect labels_in_stock() == [3, 4]
  })
}

test "whatever fails, a job is kept whole or not at all, and asking again uses its panels once" {
  set_time_limit(120s)
  with_server(() => {
    add_oak_and_acrylic()
    reply = simulate(() => send("unlucky", "JOB j {mixed_list}"))
    expect reply == mixed_reply or reply == "" or reply == "ERR j try_again\n"

    power_loss()
    restart()
    if labels_in_stock() == [3, 4] {
      expect read_steps("j", 3).all(step => step.starts_with("OK "))
    } else {
      expect labels_in_stock() == [1, 2] and reply != mixed_reply
      expect send("saw", "STEP s j 1") == "ERR s no_such_job\n"
    }

    expect send("saw", "JOB j {mixed_list}") == mixed_reply
    expect labels_in_stock() == [3, 4]
    expect add_sheet("c").starts_with("OK c\npanel 5 ")
  })
}
