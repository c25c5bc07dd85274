// A request that's sent again gets its first reply, and is carried out once.
import tasks
import server/scenarios { power_loss, send_sigterm, set_disk_fault, udp_connect_to, write_bytes }
import ../main { add_two_panels, cut_shelf, labels_in_stock, restart, send, with_server }

with scenarios

const shelf_plan = """
  OK c
  take 1 oak 900x400 length A
  part 600x400@0,0
  cut right 3x400@600,0 leaves 600x400
  keep 297x400@603,0
  label 3 oak 297x400 length A
  area 360000 part 240000 keep 118800 scrap 0 kerf 1200

  """

test "a retransmission gets the first reply, from any address and after a power failure" {
  with_server(() => {
    first = send("saw", "ADD a1 birch-18 1200x800 length A3")
    expect first == "OK a1\npanel 1 birch-18 1200x800 length A3\n"
    expect send("saw", "ADD a1 birch-18 1200x800 length A3") == first
    power_loss()
    restart()
    expect send("rebooted", "ADD  a1 birch-18 1200x800 length A3\r\n") == first
    expect send("saw", "ADD a2 oak 5x5 none B").starts_with("OK a2\npanel 2 ")
  })
}

test "a plan is repeated as it was, even if the blade has been changed since" {
  with_server(() => {
    add_two_panels()
    expect send("saw", cut_shelf) == shelf_plan
    send_sigterm()
    restart(["--blade", "5"])
    expect send("saw", cut_shelf) == shelf_plan
    expect send("saw", "CUT d oak 600x400 length").contains("\ncut right 5x400@600,0 ")
  })
}

test "copies of a request that arrive together use one panel" {
  with_server(() => {
    add_two_panels()
    replies = simulate(only: [], () => tasks.map_index(3, i => send("saw-{i}", cut_shelf)))
    expect replies.all(reply => reply == shelf_plan)
    expect labels_in_stock() == [2, 3]
  })
}

test "a copy of a request isn't answered before the first is on disk" {
  with_server(() => {
    add_two_panels()
    set_disk_fault(:slow(3s))
    udp_connect_to("saw", 8090)
    for _ in 0..2 {
      expect write_bytes("saw", cut_shelf, 500ms).bytes().is_empty()
    }

    expect send("saw", "") == shelf_plan
  })
}

test "with a full disk, a repeat is still answered and a new request can be tried again" {
  with_server(() => {
    first = send("saw", "ADD a1 oak 5x5 none B")
    set_disk_fault(:full)
    expect send("saw", "ADD a2 oak 6x6 none B") == "ERR a2 try_again\n"
    expect send("saw", "ADD a1 oak 5x5 none B") == first
    set_disk_fault(:ok)
    expect send("saw", "ADD a2 oak 6x6 none B") == "OK a2\npanel 2 oak 6x6 none B\n"
  })
}

// This runs many times, with a crash, a power loss or a disk fault at each write in turn. The
// network may repeat a datagram too, which leaves a spare reply, so that terminal isn't used again.
test "whatever fails, a plan that was sent is kept, and asking again uses one panel" {
  with_server(() => {
    add_two_panels()
    reply = simulate(() => send("unlucky", cut_shelf))
    expect reply == shelf_plan or reply == "" or reply == "ERR c try_again\n"

    stock = labels_in_stock()
    expect stock == [2, 3] or (stock == [1, 2] and reply != shelf_plan)
    expect send("saw", cut_shelf) == shelf_plan

    power_loss()
    restart()
    expect labels_in_stock() == [2, 3]
    expect send("saw", cut_shelf) == shelf_plan
  })
}

test "whatever fails, a blemish that was acknowledged is kept, and is recorded once" {
  with_server(() => {
    _ = send("office", "ADD a oak 900x400 length A")
    (mark, marked) = ("MARK m 1 9x9@10,10", "panel 1 oak 900x400 length A\nblemish 9x9@10,10\n")
    reply = simulate(() => send("unlucky", mark))
    expect reply == "OK m\n{marked}" or reply == "" or reply == "ERR m try_again\n"

    power_loss()
    restart()
    if reply.starts_with("OK ") { expect send("office", "SHOW s 1") == "OK s\n{marked}" }
    expect send("office", mark) == "OK m\n{marked}"
    expect send("office", "SHOW s 1") == "OK s\n{marked}"
  })
}

test "a MARK that the network repeats during a short write is answered twice and recorded once" {
  with_server(() => {
    _ = send("office", "ADD a oak 900x400 length A")
    marked = "panel 1 oak 900x400 length A\nblemish 9x9@10,10\n"
    reply = simulate(
      replay: "cut_short(file_write, 1), repeated(datagram, 1)",
      () => send("unlucky", "MARK m 1 9x9@10,10"),
    )
    expect reply == "OK m\n{marked}" and send("unlucky", "") == reply

    power_loss()
    restart()
    expect send("office", "SHOW s 1") == "OK s\n{marked}"
  })
}
