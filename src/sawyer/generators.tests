// Random boards, parts and commands for the slow sawyer.
import random
import ./boards { Board, Need, Region }
import ./model { Sawyer }

fn random_material(edit rng: random.Rng) -> Text {
  if rng.below(5) == 0 { "ash" } else { "oak" }
}

pub fn random_board(edit rng: random.Rng, max_width: Int = 12) -> Board {
  outline = Region { x: 0, y: 0, length: 1 + rng.below(14), width: 1 + rng.below(max_width) }
  var knots = List<Region>()
  for _ in 0..rng.below(6) {
    knots.push(Region {
      x: rng.below(outline.length),
      y: rng.below(outline.width),
      length: 1,
      width: 1,
    })
  }

  grain = ["length", "width", "none"][rng.below(3)]
  Board { material: random_material(edit rng), outline, grain, rack: "R{rng.below(9)}", knots }
}

// This is large enough for a cut to pass through, and may not fit on the board that it's meant for.
pub fn random_knot(edit rng: random.Rng) -> Region {
  Region { x: rng.below(6), y: rng.below(6), length: 1 + rng.below(6), width: 1 + rng.below(6) }
}

// Its patches of damage often overlap, and some are recorded twice.
pub fn random_damaged_board(edit rng: random.Rng) -> Board {
  var board = random_board(edit rng)
  for _ in 0..rng.below(6) {
    patch = random_knot(edit rng).shared_with(board.outline)
    if patch.area() > 0 { board.knots.grow_by(1 + rng.below(2), patch) }
  }

  board
}

pub fn random_need(edit rng: random.Rng) -> Need {
  grain = ["length", "width", "any"][rng.below(3)]
  Need {
    material: random_material(edit rng),
    length: 1 + rng.below(6),
    width: 1 + rng.below(6),
    grain,
  }
}

// The parts are small, so that most jobs are accepted and many areas are equal.
pub fn random_cut_list(edit rng: random.Rng) -> List<(Need, Int)> {
  List.filled_by(1 + rng.below(4), _ => {
    need = Need { ..random_need(edit rng), length: 1 + rng.below(4), width: 1 + rng.below(4) }
    (need, 1 + rng.below(3))
  })
}

// Most of these steps pick a label that's in stock, or one of the latest plans that stand.
pub fn take_random_step(edit sawyer: Sawyer, edit rng: random.Rng) {
  label = rng.choice(sawyer.boards.keys()) else 1
  standing = sawyer.promises.keys().filter(id => not sawyer.undone.has(id))
  match rng.below(12) {
    0 => sawyer.undo(rng.below(sawyer.history.size + 1))
    1..=3 => sawyer.undo(rng.choice(standing.last_items(2)) else 0)
    4..=6 => sawyer.mark(label, Region { x: rng.below(3), y: rng.below(3), length: 1, width: 1 })
    7 => if rng.below(3) == 0 { sawyer.drop(label) } else { sawyer.move(label, "M{rng.below(9)}") }
    8 | 9 => sawyer.cut(Need { ..random_need(edit rng), material: "oak" })
    else => sawyer.job(List.filled_by(2, _ => {
      (
        Need { material: "oak", length: 1 + rng.below(4), width: 1 + rng.below(4), grain: "any" },
        1 + rng.below(2),
      )
    }))
  }
}
