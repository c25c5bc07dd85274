// Handles a request as talk.stet does, but without a disk.
fn send(edit state: State, line: Str) -> Text {
  request = protocol.read_request(line) else panic("it isn't a request")
  action = request.action() catch _ { panic("it's malformed") }
  match action {
    :show(label) => show(state, request.id, label)
    :command(command) => answer_once(edit state, request.id, request.text(), command)
  }
}

test "a panel can be marked and moved" {
  var state = State.new()
  _ = send(edit state, "ADD a oak 900x600 width B")
  expect send(edit state, "MARK b 1 9x9@0,592") == "ERR b blemish_outside\n"
  expect send(edit state, "MARK c 1 9x9@0,591")
    == "OK c\npanel 1 oak 900x600 width B\nblemish 9x9@0,591\n"
  expect send(edit state, "MOVE d 1 C2")
    == "OK d\npanel 1 oak 900x600 width C2\nblemish 9x9@0,591\n"
  expect send(edit state, "SHOW e 1") == "OK e\npanel 1 oak 900x600 width C2\nblemish 9x9@0,591\n"
}

test "a dropped panel is gone, and its number isn't issued again" {
  var state = State.new()
  _ = send(edit state, "ADD a oak 900x600 width B")
  expect send(edit state, "DROP b 1") == "OK b\n"
  expect send(edit state, "ADD c oak 900x600 width B").starts_with("OK c\npanel 2 ")
  expect send(edit state, each("SHOW d 1", "DROP d 1", "MOVE d 1 A", "MARK d 1 1x1@0,0"))
    == "ERR d no_such_panel\n"
}

test "a late copy of a refused request is still refused" {
  var state = State.new()
  expect send(edit state, "DROP a 1") == "ERR a no_such_panel\n"
  _ = send(edit state, "ADD b oak 900x600 width B")
  expect send(edit state, "DROP a 1") == "ERR a no_such_panel\n"
  expect state.panels.size() == 1
}
