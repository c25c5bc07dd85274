// No number is handed out twice, through restarts, restores and `--next-label`.
import random
import server/scenarios { power_loss }
import ../main { add_sheet, restart, send, stop_and_copy, with_server }

with scenarios

// Adds a panel and cuts a part from it. Returns the panel's number, and then its two remainders'.
fn add_and_cut(name: Str) -> List<Int> {
  added = send("office", "ADD add-{name} {name} 1200x800 length A")
  plan = send("saw", "CUT cut-{name} {name} 600x400 length")
  (added + plan).lines().filter_map(line => {
    ["panel" | "label", number, ..] = line.words().list()[..] else return none
    number.to_int()
  })
}

test "each panel gets the next number, even after a power failure" {
  with_server(() => {
    expect send("saw", "ADD a1 birch-18 1200x800 length A3\n")
      == "OK a1\npanel 1 birch-18 1200x800 length A3\n"
    power_loss()
    restart()
    expect send("saw", "add a2 Acrylic-5 500X900 NONE B1")
      == "OK a2\npanel 2 acrylic-5 500x900 none B1\n"
  })
}

test "a skip survives a power cut, and repeating the option does no harm" {
  with_server(() => {
    restart(["--next-label", "500"])
    power_loss()
    restart()
    expect add_and_cut("oak") == [500, 501, 502]

    restart(["--next-label", "500"])
    expect add_sheet("a").starts_with("OK a\npanel 503 ")
    restart(["--next-label", "503"])
    expect add_sheet("b").starts_with("OK b\npanel 504 ")
  })
}

test "the numbers count on past the highest --next-label" {
  with_server(() => {
    restart(["--next-label", "1000000000"])
    expect add_sheet("a").starts_with("OK a\npanel 1000000000 ")
    expect add_sheet("b").starts_with("OK b\npanel 1000000001 ")
    expect send("office", "SHOW s 1000000001").starts_with("OK s\npanel 1000000001 ")
  })
}

test "after a restore, the numbers carry on from --next-label" {
  with_server(() => {
    first = send("office", "ADD a oak 1200x800 length A")
    stop_and_copy("data", "backup")
    restart()
    expect send("office", "ADD b ash 900x400 length A") == "OK b\npanel 2 ash 900x400 length A\n"

    stop_and_copy("backup", "data")
    restart(["--next-label", "500"])
    expect send("office", "ADD c acrylic 900x400 none A")
      == "OK c\npanel 500 acrylic 900x400 none A\n"
    expect send("office", "SHOW s 1") == "OK s\npanel 1 oak 1200x800 length A\n"
    for skipped in [2, 499] {
      expect send("office", "SHOW s {skipped}") == "ERR s no_such_panel\n"
    }

    expect send("office", "ADD a oak 1200x800 length A") == first
  })
}

test "no number is handed out twice, through any mix of restarts, backups and restores" (
  seed: u32,
) {
  set_time_limit(120s)
  with_server(() => {
    var rng = random.new(seed), due = 1
    stop_and_copy("data", "backup")
    for round in 0..6 {
      // Only a restore needs a number above all that were handed out. Otherwise, any will do.
      var next: Int? = if rng.below(2) == 0 { 1 + rng.below(due + 3) } else { none }
      match rng.below(4) {
        0 => stop_and_copy("data", "backup")
        1 => {
          stop_and_copy("backup", "data")
          next = due + rng.below(3)
        }
        2 => power_loss()
        else => {}
      }

      if next is some(number) {
        restart(["--next-label", "{number}"])
        due = max(due, number)
      } else {
        restart()
      }

      if rng.below(2) == 0 {
        expect add_and_cut("ply-{round}") == [due, due + 1, due + 2]
        due += 3
      }
    }
  })
}
