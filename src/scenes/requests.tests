// Which datagrams are answered, and what uses up an id.
import tasks
import server/scenarios
import ../main { add_two_panels, labels_in_stock, send, with_server }

with scenarios

test "a malformed request is told why, and anything else gets no reply" {
  with_server(() => {
    expect send("saw", "ADD a1 birch-18 0x800 length A3") == "ERR a1 bad_size\n"
    for datagram in ["ERR a1 bad_size\n", "OK a1\n", "ADD", "ADD a:1 birch 1x1 none A", "\0"] {
      expect send("saw", datagram) == ""
    }

    expect send("saw", "ADD a1 birch-18 9x9 length A3{" ".repeat(1_400)}") == ""
  })
}

test "a request may have 1,400 bytes, and a number may have leading zeros" {
  with_server(() => {
    _ = send("office", "ADD a oak 1200x400 length A")
    shown = "OK s\npanel 1 oak 1200x400 length A\n"
    expect send("saw", "SHOW s 1".pad_end(1_400)) == shown
    expect send("saw", "SHOW s 1".pad_end(1_401)) == ""
    expect send("saw", "SHOW s 001") == shown
    expect send("saw", "SHOW s 0") == "ERR s no_such_panel\n"
  })
}

test "a malformed request doesn't use up its id" {
  with_server(() => {
    expect send("saw", "ADD a oak 5x0 none B") == "ERR a bad_size\n"
    expect send("saw", "ADD a oak 5x5 none B") == "OK a\npanel 1 oak 5x5 none B\n"
  })
}

test "a blemish that's refused uses up a MARK's id, but not an ADD's" {
  with_server(() => {
    expect send("saw", "ADD b oak 900x600 length A 30x20@871,580") == "ERR b blemish_outside\n"
    expect send("saw", "ADD b oak 900x600 length A") == "OK b\npanel 1 oak 900x600 length A\n"
    expect send("saw", "MARK m 1 30x20@871,580") == "ERR m blemish_outside\n"
    expect send("saw", "MARK m 1 30x20@870,580") == "ERR m id_reused\n"
  })
}

test "a repeat may change the case of its verb, but not of its arguments" {
  with_server(() => {
    added = "OK b\npanel 1 oak 1200x400 length A\n"
    expect send("saw", "ADD b OAK 1200X400 LENGTH A") == added
    expect send("saw", "add b OAK 1200X400 LENGTH A") == added
    expect send("saw", "ADD b oak 1200X400 LENGTH A") == "ERR b id_reused\n"
  })
}

test "an id can't be used for a different request" {
  with_server(() => {
    first = send("saw", "ADD a1 oak 5x5 none B")
    expect send("saw", "ADD a1 oak 5x6 none B") == "ERR a1 id_reused\n"
    expect send("saw", "ADD a1 oak 5x5 none B") == first
  })
}

test "of different requests that race with one id, just one is carried out" {
  with_server(() => {
    add_two_panels()
    replies = simulate(only: [], () => tasks.map_index(2, i => send("saw-{i}", "DROP d {i + 1}")))
    expect replies.sorted() == ["ERR d id_reused\n", "OK d\n"]
    expect labels_in_stock() == [if replies[0] == "OK d\n" { 2 } else { 1 }]
  })
}

test "a panel is shown with its blemishes, which have to be on it" {
  with_server(() => {
    lines = "panel 1 oak 900x600 width B\nblemish 30x20@870,580\nblemish 5x600@0,0\n"
    expect send("saw", "ADD a1 oak 900x600 width B 30x20@870,580 5x600@0,0") == "OK a1\n{lines}"
    expect send("saw", "SHOW s 1") == "OK s\n{lines}"
    expect send("saw", "ADD a2 oak 900x600 width B 30x20@871,580") == "ERR a2 blemish_outside\n"
    expect send("saw", "ADD a3 oak 900x600 width B{" 1x1@0,0".repeat(17)}")
      == "ERR a3 too_many_blemishes\n"
    expect send("saw", "SHOW s 2") == "ERR s no_such_panel\n"
  })
}
