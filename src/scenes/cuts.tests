// CUTs that race with other requests.
import tasks
import server/scenarios
import ../main { add_two_panels, cut_shelf, labels_in_stock, send, with_server }

with scenarios

test "saws that ask at once are never sent to the same panel" {
  with_server(() => {
    add_two_panels()
    replies = simulate(
      only: [],
      () => tasks.map_index(3, i => send("saw-{i}", "CUT {i} oak 600x400 length")),
    )
    expect replies.count(reply => reply.contains("\ntake 1 ")) == 1
    expect replies.count(reply => reply.contains("\ntake 2 ")) == 1
    expect replies.count(reply => reply.ends_with(" no_fit\n")) == 1
    expect labels_in_stock() == [3, 4]
  })
}

test "a MARK that races a CUT is either refused, or kept off the part" {
  with_server(() => {
    _ = send("office", "ADD a oak 900x400 length A")
    (plan, mark) = simulate(
      only: [],
      () => tasks.all(() => send("saw", cut_shelf), () => send("office", "MARK m 1 9x9@10,10")),
    )

    remainder = send("office", "SHOW s 2")
    if mark == "ERR m no_such_panel\n" {
      expect plan.contains("\npart 600x400@0,0\n")
      expect remainder == "OK s\npanel 2 oak 297x400 length A\n"
    } else {
      expect mark == "OK m\npanel 1 oak 900x400 length A\nblemish 9x9@10,10\n"
      expect plan.contains("\npart 600x400@300,0\n")
      expect remainder == "OK s\npanel 2 oak 297x400 length A\nblemish 9x9@10,10\n"
    }
  })
}
