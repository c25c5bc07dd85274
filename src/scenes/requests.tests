// Which datagrams are answered, and what uses up an id.
import tasks
import server/scenarios
import ../main { add_two_panels, labels_in_stock, send, with_server }

with scenarios

test "a malformed request is told why, and anything else gets no reply" {
  with_server(() => {
    expect send("saw", "ADD a1 birch-18 0x800 length A3") == "ERR a1 bad_size\n"
    for datagram in ["ERR a1 bad_size\n", "OK a1\n", "ADD", "ADD a:1 birch 1x1 none A", "\0"] {
      expect send("saw", datagram) == ""
    }

    expect send("saw", "ADD a1 birch-18 9x9 length A3{" ".repeat(1_400)}") == ""
  })
}

test "a malformed request doesn't use up its id" {
  with_server(() => {
    expect send("saw", "ADD a oak 5x0 none B") == "ERR a bad_size\n"
    expect send("saw", "ADD a oak 5x5 none B") == "OK a\npanel 1 oak 5x5 none B\n"
  })
}

test "an id can't be used for a different request" {
  with_server(() => {
    first = send("saw", "ADD a1 oak 5x5 none B")
    expect send("saw", "ADD a1 oak 5x6 none B") == "ERR a1 id_reused\n"
    expect send("saw", "ADD a1 oak 5x5 none B") == first
  })
}

test "of different requests that race with one id, just one is carried out" {
  with_server(() => {
    add_two_panels()
    replies = simulate(only: [], () => tasks.map_index(2, i => send("saw-{i}", "DROP d {i + 1}")))
    expect replies.sorted() == ["ERR d id_reused\n", "OK d\n"]
    expect labels_in_stock() == [if replies[0] == "OK d\n" { 2 } else { 1 }]
  })
}

test "a panel is shown with its blemishes, which have to be on it" {
  with_server(() => {
    lines = "panel 1 oak 900x600 width B\nblemish 30x20@870,580\nblemish 5x600@0,0\n"
    expect send("saw", "ADD a1 oak 900x600 width B 30x20@870,580 5x600@0,0") == "OK a1\n{lines}"
    expect send("saw", "SHOW s 1") == "OK s\n{lines}"
    expect send("saw", "ADD a2 oak 900x600 width B 30x20@871,580") == "ERR a2 blemish_outside\n"
    expect send("saw", "ADD a3 oak 900x600 width B{" 1x1@0,0".repeat(17)}")
      == "ERR a3 too_many_blemishes\n"
    expect send("saw", "SHOW s 2") == "ERR s no_such_panel\n"
  })
}
