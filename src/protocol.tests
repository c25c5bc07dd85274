import ./fixtures { request_in }

fn mistake_in(line: Str) -> Mistake? {
  _ = request_in(line).action() catch Mistake(mistake) { return mistake }
  none
}

test "each bad argument is named" {
  expect mistake_in("ADD 1 birch 10000x1 width A1") is none
  expect mistake_in(each("ADD 1", "ADD 1 birch 5x5 width")) == :bad_arguments
  expect mistake_in("ADD 1 {each("björk", "b".repeat(41))} 5x5 width A1") == :bad_material
  expect mistake_in("ADD 1 birch 5x5 any A1") == :bad_grain
  expect mistake_in("ADD 1 birch 5x5 width A:1") == :bad_rack
  expect mistake_in("SHOW 1 {each("x", "-1", "99999999999999999999")}") == :bad_label
}

test "a size is two whole numbers in range" {
  size = each("5", "5x", "x5", "0x5", "5x10001", "-5x5", "5.5x5", "5x5x5", "99999999999999999999x5")
  expect mistake_in("ADD 1 birch {size} width A1") == :bad_size
}

test "a blemish is a size at a corner" {
  expect mistake_in("ADD 1 birch 50x50 width A1 50x1@0,49") is none
  blemish = each("5x5", "5x5@", "5x5@1", "0x5@1,1", "5x5@-1,1", "5x5@1,10001", "10000x1@1,1")
  expect mistake_in("ADD 1 birch 50x50 width A1 {blemish}") == :bad_blemish
}

test "no datagram causes a panic" (verb: Verb, rest: List<u8>) {
  _ = read_request(rest)
  request = read_request(concat(["{verb.name} 1 ", rest])) else panic("it begins as a request")
  _ = request.action() catch _ { return }
}

// The proofs start from the Command, so it's up to these tests that it's the one that was meant.
fn command_in(line: Str) -> Command? {
  if request_in(line).action() is :command(command) { command } else { none }
}

fn size_word(size: Dimensions) -> Text { "{size.length}x{size.width}" }

fn grain_word(grain: Grain?, word_for_none: Str) -> Text {
  match grain {
    some(:length) => "length"
    some(:width) => "width"
    none => word_for_none
  }
}

fn blemish_word(rect: Rect) -> Text {
  "{rect.right - rect.left}x{rect.top - rect.bottom}@{rect.left},{rect.bottom}"
}

test "a CUT is read as it was written" (size: Dimensions, grain: Grain?) {
  expect command_in("CUT c Birch-18 {size_word(size)} {grain_word(grain, "any")}")
    == :cut(Part { material: "birch-18", size, grain })
}

test "an ADD is read with every blemish" (size: Dimensions, grain: Grain?, rects: [Rect; 16]) {
  blemishes = rects.filter_map(rect => rect.intersection(size.outline()))
  marks = blemishes.map(blemish_word).join(" ")
  expect command_in("ADD a oak {size_word(size)} {grain_word(grain, "none")} Top.a {marks}")
    == :add(Panel { material: "oak", size, grain, rack: "Top.a", blemishes })
}

test "a MARK, a MOVE and a DROP are read as they were written" (number: u32, blemish: Rect) {
  label = Label(number)
  expect command_in("MARK m {number} {blemish_word(blemish)}") == :mark(label, blemish)
  expect command_in("MOVE m {number} Top.a") == :move(label, "Top.a")
  expect command_in("DROP d {number}") == :drop(label)
}

// Receipts hold this text for good, so if it changed, a late repeat would get `id_reused`.
test "a request's text ignores its spacing and the case of its verb, and nothing else" {
  request = request_in(each("move Saw-1 1 1a", " MOVE\tSaw-1  1 1a\r\n"))
  expect request.id == "Saw-1" and request.text() == "move 1 1a"
  expect request_in(each("MOVE Saw-1 11 a", "MOVE Saw-1 1 1A", "MARK Saw-1 1 1a")).text()
    != request.text()
}

test "a JOB is read as it was written" (size: Dimensions, grain: Grain?) {
  item = "{size_word(size)} {grain_word(grain, "any")}"
  expect command_in("JOB j Oak {item} 39 ash {item} 1") == :job([
    Item { part: Part { material: "oak", size, grain }, count: 39 },
    Item { part: Part { material: "ash", size, grain }, count: 1 },
  ])
}

test "a cut list needs whole items, whose counts total from 1 to 40" {
  count = each("0", "41", "-1", "+1", "1.5", "two", "99999999999999999999")
  expect mistake_in("JOB j oak 100x100 length {count}") == :bad_count
  expect mistake_in("JOB j oak 100x100 length 1 oak 1x1 any {count}") == :bad_count
  expect mistake_in("JOB j oak 100x100 length 40 oak 1x1 any 1") == :bad_count
  expect mistake_in("JOB j{" oak 1x1 any 1".repeat(41)}") == :bad_count
  expect mistake_in("JOB j{" oak 1x1 any 1".repeat(40)}") is none
  expect mistake_in("JOB j") == :bad_arguments
  expect mistake_in("JOB j oak 100x100 length") == :bad_arguments
  expect mistake_in("JOB j oak 0x100 length 1 oak") == :bad_arguments
}

test "an item's part has a CUT's mistakes, and the first one is named" {
  expect mistake_in("JOB j oak 100x100 none 1") == :bad_grain
  expect mistake_in("JOB j oak 1x1 any 1 björk 0x1 any 1") == :bad_material
  expect mistake_in("JOB j oak 1x1 any 40 oak 1x1 any 1 oak 0x1 none 0") == :bad_size
}

test "a STEP needs a job's id and a whole number" {
  expect mistake_in("STEP s {each("", "j", "j 1 2", "j -1", "j +1", "j 1.0", "j one")}")
    == :bad_arguments
}

test "an UNDO needs just one word, which is read as it was written" {
  expect command_in("undo u Saw-1") == :undo("Saw-1")
  expect mistake_in(each("UNDO u", "UNDO u a n")) == :bad_arguments
}
