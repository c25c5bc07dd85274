fn mistake_in(line: Str) -> Mistake? {
  request = read_request(line) else panic("it isn't a request")
  _ = request.action() catch Mistake(mistake) { return mistake }
  none
}

test "each bad argument is named" {
  expect mistake_in("ADD 1 birch 10000x1 width A1") is none
  expect mistake_in(each("ADD 1", "ADD 1 birch 5x5 width")) == :bad_arguments
  expect mistake_in("ADD 1 {each("björk", "b".repeat(41))} 5x5 width A1") == :bad_material
  expect mistake_in("ADD 1 birch 5x5 any A1") == :bad_grain
  expect mistake_in("ADD 1 birch 5x5 width A:1") == :bad_rack
  expect mistake_in("SHOW 1 {each("x", "-1", "99999999999999999999")}") == :bad_label
}

test "a size is two whole numbers in range" {
  size = each("5", "5x", "x5", "0x5", "5x10001", "-5x5", "5.5x5", "5x5x5", "99999999999999999999x5")
  expect mistake_in("ADD 1 birch {size} width A1") == :bad_size
}

test "a blemish is a size at a corner" {
  expect mistake_in("ADD 1 birch 50x50 width A1 50x1@0,49") is none
  blemish = each("5x5", "5x5@", "5x5@1", "0x5@1,1", "5x5@-1,1", "5x5@1,10001", "10000x1@1,1")
  expect mistake_in("ADD 1 birch 50x50 width A1 {blemish}") == :bad_blemish
}

test "no datagram causes a panic" (verb: Verb, rest: List<u8>) {
  _ = read_request(rest)
  request = read_request(concat(["{verb.name} 1 ", rest])) else panic("it begins as a request")
  _ = request.action() catch _ { return }
}
