// Checks the commands against a slow model, on tiny random panels. The model is in sawyer/.
import random
import ./sawyer/boards { Board, Need, Region }
import ./sawyer/generators {
  random_board, random_cut_list, random_damaged_board, random_knot, random_need, take_random_step,
}
import ./sawyer/model { Sawyer }

test "each plan can be followed, loses the least, and leaves the stock as the racks are" (
  seed: u32,
) {
  set_time_limit(120s)
  var sawyer = Sawyer {}, rng = random.new(seed)
  for _ in 0..3 { sawyer.add(random_board(edit rng)) }
  for _ in 0..6 { sawyer.cut(random_need(edit rng)) }

  sawyer.check_stock()
}

// A strip's largest clear rectangle is often narrower than the least remainder.
test "each plan for a stock of narrow strips loses the least" (seed: u32) {
  set_time_limit(120s)
  var sawyer = Sawyer {}, rng = random.new(seed)
  for _ in 0..6 { sawyer.add(random_board(edit rng, max_width: 3)) }
  for _ in 0..12 { sawyer.cut(random_need(edit rng)) }

  sawyer.check_stock()
}

test "each plan for a badly damaged stock loses the least" (seed: u32) {
  set_time_limit(120s)
  var sawyer = Sawyer {}, rng = random.new(seed)
  for _ in 0..4 { sawyer.add(random_damaged_board(edit rng)) }
  for _ in 0..6 { sawyer.cut(random_need(edit rng)) }

  sawyer.check_stock()
}

test "the stock follows a mix of every command, and late repeats change nothing" (seed: u32) {
  set_time_limit(120s)
  var sawyer = Sawyer {}, rng = random.new(seed)

  // Two boards that are alike make for ties.
  board = random_board(edit rng)
  for _ in 0..2 { sawyer.add(board) }

  // Ten steps can't take a board of five knots past the limit of sixteen.
  for _ in 0..10 {
    label = 1 + rng.below(sawyer.labels + 1)
    match rng.below(10) {
      0 => sawyer.add(random_board(edit rng))
      1 => sawyer.drop(label)
      2 => sawyer.move(label, "M{rng.below(9)}")
      3..=5 => sawyer.mark(label, random_knot(edit rng))
      else => sawyer.cut(random_need(edit rng))
    }

    sawyer.check_stock()
  }

  sawyer.repeat_all()
  sawyer.check_stock()
}

test "a job is its parts' CUTs, and its steps read the same after later jobs" (seed: u32) {
  set_time_limit(120s)
  var sawyer = Sawyer {}, rng = random.new(seed)
  for _ in 0..2 {
    // Two boards that are alike make for ties.
    board = random_board(edit rng)
    for _ in 0..2 { sawyer.add(board) }
    sawyer.add(Board { ..random_damaged_board(edit rng), material: "ash" })
    sawyer.job(random_cut_list(edit rng))
    sawyer.check_stock()
  }

  sawyer.repeat_all()
  sawyer.check_stock()
}

test "a job settles ties between its offcuts and the stock as CUTs would" (seed: u32) {
  set_time_limit(120s)
  var sawyer = Sawyer {}, rng = random.new(seed)
  for _ in 0..8 {
    outline = Region { x: 0, y: 0, length: 2 + rng.below(10), width: 2 }
    sawyer.add(Board { material: "oak", outline, grain: "length", rack: "A", knots: [] })
  }

  sawyer.job(List.filled_by(3, _ => {
    (
      Need { material: "oak", length: 2 + rng.below(5), width: 2, grain: "length" },
      1 + rng.below(3),
    )
  }))

  sawyer.check_stock()
}

// Most of the offcuts are too narrow to label, and most of the parts would fit on one.
test "a job's thin parts come from any offcut, as they would from a panel like it" (seed: u32) {
  set_time_limit(120s)
  var sawyer = Sawyer {}, rng = random.new(seed)
  for _ in 0..4 {
    sawyer.add(Board { ..random_board(edit rng, max_width: 5), material: "oak" })
  }

  sawyer.job(List.filled_by(3, _ => {
    need = Need { ..random_need(edit rng), material: "oak", width: 1 + rng.below(2) }
    (need, 1 + rng.below(3))
  }))

  sawyer.check_stock()
}

// There are enough long parts to fill a board, so it matters which way they lie.
test "a job takes the best of its three ways, whatever the boards' grain" (seed: u32) {
  set_time_limit(120s)
  var sawyer = Sawyer {}, rng = random.new(seed)
  for _ in 0..4 {
    sawyer.add(Board { ..random_board(edit rng), material: "oak" })
  }

  sawyer.job(List.filled_by(2, i => {
    need = Need { ..random_need(edit rng), material: "oak", length: 1 + rng.below(3) }
    if i == 0 { (Need { ..need, grain: "any" }, 2 + rng.below(4)) } else { (need, 1) }
  }))

  sawyer.check_stock()
}

test "allowing any grain never gives fewer parts or loses more than asking for one" (seed: u32) {
  set_time_limit(120s)
  var sawyer = Sawyer {}, rng = random.new(seed)
  for _ in 0..4 {
    sawyer.add(Board { ..random_board(edit rng), material: "oak", grain: "length" })
  }

  // Each part's longer side is written first.
  items = List.filled_by(1 + rng.below(2), _ => {
    width = 1 + rng.below(3)
    "oak {width + rng.below(4)}x{width} GRAIN {1 + rng.below(5)}"
  })

  list = items.join(" ")
  free = sawyer.loss_from(list.replace("GRAIN", "any"))
  for grain in ["length", "width"] {
    if sawyer.loss_from(list.replace("GRAIN", grain)) is some(bound) {
      expect free is some(loss) and loss <= bound
    }
  }
}

test "plans are taken back in any order, and no blemish is lost or piece stocked twice" (
  seed: u32,
) {
  set_time_limit(120s)
  var sawyer = Sawyer {}, rng = random.new(seed)
  for _ in 0..3 {
    sawyer.add(Board { ..random_damaged_board(edit rng), material: "oak" })
  }

  for _ in 0..20 {
    take_random_step(edit sawyer, edit rng)
    sawyer.check_stock()
  }

  for id in reverse sawyer.promises.keys() {
    sawyer.undo(id)
    sawyer.check_stock()
  }

  sawyer.repeat_all()
  sawyer.check_stock()
}
