import ./fixtures { oak, send }
import ./undo

// Adds copies of the panel in ash, until the stock has its 10,000.
fn fill_with_ash(edit state: State, like: Panel) {
  filler = Panel { ..like, material: "ash" }
  for _ in state.panels.size()..10_000 { _ = state.add_panel(filler) }
}

test "a panel can be marked and moved" {
  var state = State.new()
  _ = send(edit state, "ADD a oak 900x600 width B")
  expect send(edit state, "MARK b 1 9x9@0,592") == "ERR b blemish_outside\n"
  expect send(edit state, "MARK c 1 9x9@0,591")
    == "OK c\npanel 1 oak 900x600 width B\nblemish 9x9@0,591\n"
  expect send(edit state, "MOVE d 1 C2")
    == "OK d\npanel 1 oak 900x600 width C2\nblemish 9x9@0,591\n"
  expect send(edit state, "SHOW e 1") == "OK e\npanel 1 oak 900x600 width C2\nblemish 9x9@0,591\n"
}

test "a panel keeps each of its marks, and has room for sixteen" {
  var state = State.new(), lines = "panel 1 oak 900x600 width B\n"
  _ = send(edit state, "ADD a oak 900x600 width B")
  for i in 0..16 {
    lines.add("blemish 1x1@{i},0\n")
    expect send(edit state, "MARK m{i} 1 1x1@{i},0") == "OK m{i}\n{lines}"
  }

  expect send(edit state, "MARK b 1 1x1@16,0") == "ERR b too_many_blemishes\n"
  expect send(edit state, "SHOW c 1") == "OK c\n{lines}"
}

test "a dropped panel is gone, and its number isn't issued again" {
  var state = State.new()
  _ = send(edit state, "ADD a oak 900x600 width B")
  expect send(edit state, "DROP b 1") == "OK b\n"
  expect send(edit state, "ADD c oak 900x600 width B").starts_with("OK c\npanel 2 ")
  expect send(edit state, each("SHOW d 1", "DROP d 1", "MOVE d 1 A", "MARK d 1 1x1@0,0"))
    == "ERR d no_such_panel\n"
}

test "a late copy of a refused request is still refused" {
  var state = State.new()
  expect send(edit state, "DROP a 1") == "ERR a no_such_panel\n"
  _ = send(edit state, "ADD b oak 900x600 width B")
  expect send(edit state, "DROP a 1") == "ERR a no_such_panel\n"
  expect state.panels.size() == 1
}

test "a plan gives the rack, the cuts and the new labels, and the stock follows it" {
  var state = State.new()
  _ = send(edit state, "ADD a birch-18 1200x800 length A3 40x40@100,20 20x20@1170,700")
  expect send(edit state, "CUT b birch-18 600x700 length") == """
    OK b
    take 1 birch-18 1200x800 length A3
    part 600x700@0,100
    cut right 3x800@600,0 leaves 600x800
    keep 597x800@603,0
    label 2 birch-18 597x800 length A3
    cut bottom 600x3@0,97 leaves 600x700
    scrap 600x97@0,0
    area 960000 part 420000 keep 477600 scrap 58200 kerf 4200

    """
  expect send(edit state, "SHOW c 1") == "ERR c no_such_panel\n"
  expect send(edit state, "SHOW c 2")
    == "OK c\npanel 2 birch-18 597x800 length A3\nblemish 20x20@567,700\n"
}

test "a cut that only shaves an edge leaves no offcut" {
  var state = State.new()
  _ = send(edit state, "ADD a acrylic 402x600 none B")
  expect send(edit state, "CUT b acrylic 600x400 any") == """
    OK b
    take 1 acrylic 402x600 none B
    part 400x600@0,0
    cut right 2x600@400,0 leaves 400x600
    area 241200 part 240000 keep 0 scrap 0 kerf 1200

    """
}

test "a panel that's too small to have been kept is cut like any other, and comes back whole" {
  var state = State.new()
  _ = send(edit state, "ADD a oak 90x90 length A")
  plan = send(edit state, "CUT c oak 40x90 length")
  expect plan.starts_with("OK c\ntake 1 ")
  expect plan.ends_with("\nscrap 47x90@43,0\narea 8100 part 3600 keep 0 scrap 4230 kerf 270\n")
  expect send(edit state, "UNDO u c") == "OK u\nback 1\n"
  expect send(edit state, "SHOW s 1") == "OK s\npanel 1 oak 90x90 length A\n"
}

test "a part isn't cut from the wrong material or against its grain" {
  var state = State.new()
  _ = send(edit state, "ADD a oak 900x500 width B")
  expect send(edit state, each("CUT b ash 600x400 any", "CUT b oak 600x400 length"))
    == "ERR b no_fit\n"
  expect send(edit state, "CUT c oak 400x600 length").contains("\npart 600x400@0,0\n")
}

test "a full stock refuses whatever would add to it" {
  var state = State.new()
  _ = send(edit state, "ADD a oak 900x900 width B")
  fill_with_ash(edit state, oak(900, 900, grain: :width))

  expect send(edit state, "ADD b oak 900x900 width B") == "ERR b full\n"
  expect send(edit state, "CUT c oak 400x400 any") == "ERR c full\n"
  expect send(edit state, "CUT d oak 400x900 any").contains("\nlabel 10001 ")
}

const ruined_sheet = "oak 2440x1220 length B 1840x1220@600,0 600x820@0,400"

test "a sheet that's ruined except for the part is used before a good panel" {
  var state = State.new()
  _ = send(edit state, "ADD a oak 1200x800 length A")
  _ = send(edit state, "ADD b {ruined_sheet}")
  plan = send(edit state, "CUT c oak 600x400 length")
  expect plan.starts_with("OK c\ntake 2 oak 2440x1220 length B\npart 600x400@0,0\n")
  expect plan.count("\ncut ") == 2 and plan.count("\nlabel ") == 0
  expect send(edit state, "SHOW s 1") == "OK s\npanel 1 oak 1200x800 length A\n"
}

test "an exact fit loses as much as the ruined sheet, and wins because it needs no cut" {
  var state = State.new()
  _ = send(edit state, "ADD a {ruined_sheet}")
  _ = send(edit state, "ADD b oak 600x400 length A")
  expect send(edit state, "CUT c oak 600x400 length").starts_with("OK c\ntake 2 ")
}

test "the same damage is worth the same, whether or not its blemishes overlap" {
  var state = State.new()
  (whole, overlapping) = ("100x400@600,0", "70x400@600,0 70x400@630,0")
  (first, second) = each((whole, overlapping), (overlapping, whole))
  _ = send(edit state, "ADD a oak 1000x400 length A {first}")
  _ = send(edit state, "ADD b oak 1000x400 length A {second}")
  expect send(edit state, "CUT c oak 600x400 length").starts_with("OK c\ntake 1 ")
}

test "the cuts aren't ordered to keep a large piece that's mostly damage" {
  var state = State.new()
  _ = send(edit state, "ADD a oak 2440x800 length A 1440x800@1000,0")
  plan = send(edit state, "CUT b oak 700x500 length")
  expect plan.count("\ncut ") == 2
  expect plan.lines().filter(line => line.starts_with("label "))
    == ["label 2 oak 2440x297 length A", "label 3 oak 1737x500 length A"]
}

fn stock_of(state: State) -> List<Int> { state.panels.all().keys().map(label => Int(label)) }

const two_shelves = "JOB j oak 300x400 length 1 oak 600x400 length 1"

test "a job labels only the offcuts that it doesn't cut again" {
  var state = State.new()
  _ = send(edit state, "ADD a oak 1200x400 length A")
  expect send(edit state, two_shelves) == """
    OK j
    steps 2 labels 1
    fetch 1
    area 480000 part 360000 keep 117600 scrap 0 kerf 2400

    """
  expect send(edit state, "STEP s j 1") == """
    OK s
    step 1 of 2 item 2
    take 1 oak 1200x400 length A
    part 600x400@0,0
    cut right 3x400@600,0 leaves 600x400
    keep 597x400@603,0
    hold step-2 oak 597x400 length A
    area 480000 part 240000 keep 238800 scrap 0 kerf 1200

    """
  expect send(edit state, "STEP s j 2") == """
    OK s
    step 2 of 2 item 1
    take step-2 oak 597x400 length A
    part 300x400@0,0
    cut right 3x400@300,0 leaves 300x400
    keep 294x400@303,0
    label 2 oak 294x400 length A
    area 238800 part 120000 keep 117600 scrap 0 kerf 1200

    """
  expect stock_of(state) == [2]
  expect send(edit state, "ADD b oak 9x9 length A").starts_with("OK b\npanel 3 ")
}

test "a short job names each short item, uses nothing, and stays refused" {
  var state = State.new()
  _ = send(edit state, "ADD a oak 1200x400 length A")
  short = "JOB j ash 100x100 any 1 oak 500x400 length 3 oak 150x400 length 1"
  refusal = "ERR j short\nitem 1 missing 1\nitem 2 missing 1\n"
  expect send(edit state, short) == refusal
  expect send(edit state, "SHOW s 1") == "OK s\npanel 1 oak 1200x400 length A\n"
  expect send(edit state, "STEP s j 1") == "ERR s no_such_job\n"
  expect send(edit state, "JOB k oak 500x400 length 2 oak 150x400 length 1")
    == "OK k\nsteps 3 labels 0\nfetch 1\narea 480000 part 460000 keep 0 scrap 16400 kerf 3600\n"

  expect send(edit state, "ADD b ash 2440x1220 length A").starts_with("OK b\npanel 2 ")
  expect send(edit state, "ADD c oak 2440x1220 length A").starts_with("OK c\npanel 3 ")
  expect send(edit state, short) == refusal
  expect send(edit state, short.replace("JOB", "TRY")).starts_with("OK j\nsteps 5 ")
  expect stock_of(state) == [2, 3]
}

test "a blemish is carried through a held offcut" {
  var state = State.new()
  _ = send(edit state, "ADD a oak 1200x400 length A 20x20@1100,100")
  expect send(edit state, "JOB j oak 400x400 length 2").starts_with("OK j\nsteps 2 labels 1\n")
  expect send(edit state, "SHOW s 2")
    == "OK s\npanel 2 oak 394x400 length A\nblemish 20x20@294,100\n"
}

test "forty parts can come from one strip" {
  var state = State.new()
  _ = send(edit state, "ADD a oak 4117x100 length A")
  expect send(edit state, "JOB j oak 100x100 length 40")
    == "OK j\nsteps 40 labels 0\nfetch 1\narea 411700 part 400000 keep 0 scrap 0 kerf 11700\n"
}

test "a job holds a strip that's too narrow to label, if a later part needs it" {
  var state = State.new()
  _ = send(edit state, "ADD a oak 1000x190 length A")
  has_sheet = each(false, true)
  if has_sheet { _ = send(edit state, "ADD b oak 2440x1220 length A") }

  expect send(edit state, "JOB j oak 1000x90 length 2")
    == "OK j\nsteps 2 labels 0\nfetch 1\narea 190000 part 180000 keep 0 scrap 4000 kerf 6000\n"
  expect send(edit state, "STEP s j 1") == """
    OK s
    step 1 of 2 item 1
    take 1 oak 1000x190 length A
    part 1000x90@0,0
    cut top 1000x3@0,90 leaves 1000x90
    keep 1000x97@0,93
    hold step-2 oak 1000x97 length A
    area 190000 part 90000 keep 97000 scrap 0 kerf 3000

    """
  expect send(edit state, "STEP s j 2")
    .starts_with("OK s\nstep 2 of 2 item 1\ntake step-2 oak 1000x97 length A\n")
  expect send(edit state, "ADD c oak 9x9 length A")
    .starts_with("OK c\npanel {if has_sheet { 3 } else { 2 }} ")
}

test "a narrow strip that no later step cuts is scrap" {
  var state = State.new()
  _ = send(edit state, "ADD a oak 1000x190 length A")
  expect send(edit state, "TRY t oak 1000x90 length 3") == "ERR t short\nitem 1 missing 1\n"
  expect send(edit state, "JOB j oak 1000x90 length 1")
    == "OK j\nsteps 1 labels 0\nfetch 1\narea 190000 part 90000 keep 0 scrap 97000 kerf 3000\n"
  expect send(edit state, "STEP s j 1").contains("\nscrap 1000x97@0,93\n")
  expect send(edit state, "CUT c oak 1000x90 length") == "ERR c no_fit\n"
}

test "a narrow strip keeps its blemish while it's held, and never uses a number" {
  var state = State.new()
  _ = send(edit state, "ADD a oak 1000x190 length A 20x20@490,130")
  expect send(edit state, "TRY t oak 1000x90 length 2") == "ERR t short\nitem 1 missing 1\n"
  expect send(edit state, "JOB j oak 1000x90 length 1 oak 400x90 length 2")
    == "OK j\nsteps 3 labels 0\nfetch 1\narea 190000 part 162000 keep 0 scrap 22018 kerf 5982\n"
  expect send(edit state, "UNDO u j") == "OK u\nback 1\n"
  expect send(edit state, "SHOW s 1")
    == "OK s\npanel 1 oak 1000x190 length A\nblemish 20x20@490,130\n"
  expect send(edit state, "ADD b oak 9x9 length A").starts_with("OK b\npanel 2 ")
}

test "small parts come from a small panel's strips, and leave the sheet whole" {
  var state = State.new()
  _ = send(edit state, "ADD a oak 2440x1220 length A")
  _ = send(edit state, "ADD b oak 1200x300 length A")
  expect send(edit state, each("TRY t oak 50x50 any 40", "TRY t oak 300x60 length 10"))
    .contains("\nfetch 2\n")
}

test "parts of any grain all come from one sheet, if they would with a grain" {
  var state = State.new()
  for i in 0..each(1, 2) { _ = send(edit state, "ADD a{i} oak 2440x1220 length A") }
  expect send(edit state, "{each("TRY", "JOB")} j oak 800x600 any 6")
    .starts_with("OK j\nsteps 6 labels 0\nfetch 1\n")
}

test "a list that no way can give is short by what the usual way misses" {
  var state = State.new()
  _ = send(edit state, "ADD a oak 2440x1220 length A")
  expect send(edit state, "TRY t oak 800x600 any 7") == "ERR t short\nitem 1 missing 3\n"
}

test "no way turns a part that needs its grain" {
  var state = State.new()
  _ = send(edit state, "ADD a oak 2440x1220 length A")
  expect send(edit state, "TRY t oak 800x600 any 5 oak 600x800 width 1")
    == "OK t\nsteps 6 labels 0\nfetch 1\narea 2976800 part 2880000 keep 0 scrap 71327 kerf 25473\n"
  expect send(edit state, "TRY t oak 800x600 any 5 oak 800x600 width 1")
    == "ERR t short\nitem 1 missing 1\nitem 2 missing 1\n"
}

test "acrylic parts are laid along a sheet's length or its width, however they're written" {
  var state = State.new()
  (sheet, size, count) = each(("2440x1220", "600x800", 6), ("1220x2440", "800x400", 9))
  _ = send(edit state, "ADD a pmma {sheet} none A")
  expect send(edit state, "JOB j pmma {size} any {count}")
    .starts_with("OK j\nsteps {count} labels 0\n")
}

test "a job only gets full for what it leaves at its end, and only if it isn't short" {
  var state = State.new()
  _ = send(edit state, "ADD a oak 803x803 length A")
  fill_with_ash(edit state, oak(803, 803))

  expect send(edit state, "JOB i oak 400x400 length 1 elm 9x9 any 1")
    == "ERR i short\nitem 2 missing 1\n"
  expect send(edit state, "TRY j oak 400x400 length 1") == "ERR j full\n"
  expect send(edit state, "JOB j oak 400x400 length 1") == "ERR j full\n"
  expect send(edit state, "JOB k oak 400x400 length 4")
    == "OK k\nsteps 4 labels 0\nfetch 1\narea 644809 part 640000 keep 0 scrap 0 kerf 4809\n"
  expect send(edit state, "JOB l ash 400x400 length 1").starts_with("OK l\nsteps 1 labels 2\n")

  // The first panel leaves one remainder too many, and the second makes room for it.
  expect send(edit state, "JOB m ash 700x700 length 1 ash 400x400 length 2")
    .starts_with("OK m\nsteps 3 labels 3\nfetch 3 10002 10001\n")
}

test "a job gets full if its best way would overfill the stock, though another way wouldn't" {
  var state = State.new()
  _ = send(edit state, "ADD a oak 1200x600 length A")
  expect send(edit state, "TRY t oak 500x200 any 2").starts_with("OK t\nsteps 2 labels 2\n")

  fill_with_ash(edit state, oak(1200, 600))
  expect send(edit state, "JOB j oak 500x200 any 2") == "ERR j full\n"
  expect send(edit state, "JOB k oak 500x200 width 2").starts_with("OK k\nsteps 2 labels 1\n")
}

test "a STEP has to name an accepted job and one of its steps, but may have any id" {
  var state = State.new()
  _ = send(edit state, "ADD a oak 1200x400 length A")
  _ = send(edit state, two_shelves)
  _ = send(edit state, "CUT c oak 100x400 length")
  for number in ["0", "3", "99999999999999999999"] {
    expect send(edit state, "STEP s j {number}") == "ERR s no_such_step\n"
  }

  for job_id in ["a", "c", "J", "s", "j:1", "j".repeat(41)] {
    expect send(edit state, "STEP s {job_id} 1") == "ERR s no_such_job\n"
  }

  expect send(edit state, "step j j 02").starts_with("OK j\nstep 2 of 2 ")
  expect send(edit state, "DROP s 3") == "OK s\n"
}

test "the longest replies about a job fit in one datagram" {
  var state = State.new()
  state.skip_to(1_000_000_000)
  name = "n".repeat(40)
  knots = "1x1@1999,5000 1x1@8000,5000 1x1@5000,1999 1x1@5000,8000"
  for i in 0..40 {
    _ = send(edit state, "ADD a{i} {name} 10000x10000 length {name} {knots}")
  }

  short = send(edit state, "TRY {name}{" ash 1x1 any 1".repeat(40)}")
  accepted = send(edit state, "JOB {name} {name} 6000x6000 length 40")
  step = send(edit state, "STEP {name} {name} 40")
  expect short.lines().size == 41
    and accepted.contains(" labels 160\n")
    and step.count("\nlabel ") == 4
  expect [short, accepted, step].all(reply => reply.size <= 1_400)
}

// Each new label of a saved plan, with the panel that it's from and its corner there.
fn remainders_of(state: State, id: RequestId) -> List<(Int, Int, Int, Int)> {
  plan = state.plans.get(id) else panic("it wasn't saved")
  plan.remainders.map(it => (Int(it.label), Int(it.origin), it.place.left, it.place.bottom))
}

test "a CUT saves the panel that it took, and where its new labels lie" {
  var state = State.new()
  _ = send(edit state, "ADD a oak 1200x400 length A 20x20@1100,100")
  panel = state.panel(Label(1))
  _ = send(edit state, "CUT n ash 100x100 any")
  _ = send(edit state, "CUT c oak 400x400 length")
  expect state.plans.all().keys() == ["c"]
  expect state.plans.get("c")?.taken == [undo.Taken { label: Label(1), panel }]
  expect remainders_of(state, "c") == [(2, 1, 403, 0)]
}

test "a JOB saves where its new labels lie on the panels fetched, and not on the held offcuts" {
  var state = State.new()
  _ = send(edit state, "ADD a pmma 500x500 none B")
  _ = send(edit state, "ADD b oak 1200x400 length A")
  _ = send(edit state, "JOB j oak 600x400 length 1 pmma 500x300 any 1 oak 200x400 length 2")
  expect state.plans.get("j")?.taken.map(taken => Int(taken.label)) == [2, 1]
  expect remainders_of(state, "j") == [(3, 2, 1009, 0), (4, 1, 0, 303)]
}

test "an UNDO waits for the later plans to be undone, and its refusal is remembered" {
  var state = State.new()
  _ = send(edit state, "ADD a oak 1200x400 length A")
  expect send(edit state, "CUT c oak 600x400 length").contains("\nlabel 2 ")
  second = send(edit state, "CUT d oak 300x400 length")
  expect second.contains("\ntake 2 ") and second.contains("\nlabel 3 ")
  expect send(edit state, "UNDO u c") == "ERR u too_late\n"
  expect send(edit state, "UNDO v d") == "OK v\nback 2\n"
  expect send(edit state, "UNDO u c") == "ERR u too_late\n"
  expect send(edit state, "UNDO w c") == "OK w\nback 1\n"
  expect send(edit state, "UNDO x d") == "ERR x too_late\n"
  expect stock_of(state) == [1]
}

test "an UNDO has to name an accepted plan whose labels are in stock" {
  var state = State.new()
  _ = send(edit state, "ADD a oak 1200x400 length A")
  expect send(edit state, "CUT n ash 100x100 any") == "ERR n no_fit\n"
  expect send(edit state, "JOB s ash 100x100 any 1").starts_with("ERR s short\n")
  expect send(edit state, "TRY t oak 100x100 any 1").starts_with("OK ")
  _ = send(edit state, "CUT c oak 600x400 length")
  for i, plan_id in ["a", "n", "s", "t", "nobody", "C", "u0", "u7", "c:1", "c".repeat(41)] {
    expect send(edit state, "UNDO u{i} {plan_id}") == "ERR u{i} no_such_plan\n"
  }

  _ = send(edit state, "DROP d 2")
  expect send(edit state, "UNDO u c") == "ERR u too_late\n"
  expect stock_of(state) == []
}

test "a plan that made no label is undone just once" {
  var state = State.new()
  _ = send(edit state, "ADD a oak 400x400 length A")
  expect not send(edit state, "CUT c oak 400x400 length").contains("label")
  expect send(edit state, "UNDO u c") == "OK u\nback 1\n"
  expect send(edit state, "CUT d oak 400x400 length").starts_with("OK d\ntake 1 ")
  expect send(edit state, "UNDO v c") == "ERR v too_late\n"
  expect stock_of(state) == []
  expect send(edit state, "UNDO w d") == "OK w\nback 1\n"
}

test "an UNDO only gets full if it would add to a full stock, and isn't too late" {
  var state = State.new()
  _ = send(edit state, "ADD a oak 400x400 length A")
  _ = send(edit state, "CUT c oak 400x400 length")
  fill_with_ash(edit state, oak(400, 400))

  expect send(edit state, "UNDO u c") == "ERR u full\n"
  _ = send(edit state, "DROP d 2")
  expect send(edit state, "UNDO v c") == "OK v\nback 1\n"
  expect send(edit state, "UNDO w c") == "ERR w too_late\n"

  expect send(edit state, "CUT e oak 200x400 length").contains("\nlabel 10002 ")
  expect send(edit state, "UNDO x e") == "OK x\nback 1\n"
}

test "an undone job keeps its reply and its numbers, but not its steps" {
  var state = State.new()
  _ = send(edit state, "ADD a oak 1200x400 length A")
  reply = send(edit state, two_shelves)
  expect send(edit state, "UNDO u j") == "OK u\nback 1\n"
  expect send(edit state, two_shelves) == reply
  expect send(edit state, "STEP s j 2") == "ERR s undone\n"
  expect send(edit state, "ADD b oak 9x9 length A").starts_with("OK b\npanel 3 ")
  expect stock_of(state) == [1, 3]
}

test "an undone CUT is still no job, and a job from before plans were saved still has its steps" {
  var state = State.new()
  _ = send(edit state, "ADD a oak 1200x400 length A")
  _ = send(edit state, "CUT c oak 600x400 length")
  expect send(edit state, "UNDO u c") == "OK u\nback 1\n"
  expect send(edit state, "STEP s c 1") == "ERR s no_such_job\n"

  _ = send(edit state, two_shelves)
  step = send(edit state, "STEP s j 2")
  state.plans.remove("j")
  expect step.starts_with("OK ") and send(edit state, "STEP s j 2") == step
}

test "a blemish that was marked on a new label comes back through each UNDO" {
  var state = State.new()
  _ = send(edit state, "ADD a oak 1200x400 length A")
  _ = send(edit state, "JOB j oak 200x400 length 2")
  _ = send(edit state, "MOVE r 2 B")
  _ = send(edit state, "CUT c oak 300x400 length")
  _ = send(edit state, "MARK m 3 20x20@10,100")
  _ = send(edit state, "UNDO u c")
  expect send(edit state, "SHOW s 2")
    == "OK s\npanel 2 oak 794x400 length B\nblemish 20x20@313,100\n"
  _ = send(edit state, "UNDO v j")
  expect send(edit state, "SHOW s 1")
    == "OK s\npanel 1 oak 1200x400 length A\nblemish 20x20@719,100\n"
}

test "an UNDO is refused if the panel has no room for a new label's blemish" {
  var state = State.new()
  _ = send(
    edit state,
    "ADD a oak 1200x400 length A{" 1x1@1100,100".repeat(8)}{" 1x1@0,0".repeat(8)}",
  )
  _ = send(edit state, "CUT c oak 400x400 length")
  marked = send(edit state, "MARK s 2 20x20@10,10")
  expect marked.starts_with("OK ") and send(edit state, "UNDO u c") == "ERR u too_late\n"
  expect send(edit state, "SHOW s 2") == marked and stock_of(state) == [2]
}
