// The options, and how the server starts and stops.
import tasks
import server/scenarios { checkpoint, power_loss, run_command, send_sigterm, set_disk_fault, wait }
import ../main { add_sheet, restart, send, with_server }

with scenarios

test "the options set the blade's width and the smallest remainder" {
  with_server(["--blade", "5", "--min-side", "40"], () => {
    _ = send("saw", "ADD a oak 145x100 none B")
    expect send("saw", "CUT b oak 100x100 any").contains("\nkeep 40x100@105,0\n")
  })
}

test "a bad --next-label exits with 2, and changes nothing" {
  with_server(() => {
    send_sigterm()
    for value in ["0", "1000000001", "ten", "-5", "2.5", "1e3", "99999999999999999999", "''", ""] {
      expect run_command("--listen 127.0.0.1:8090 --next-label {value}").exit_code == 2
    }

    expect run_command("--listen 127.0.0.1:8090 --next-label 500 --blade 0").exit_code == 2
    restart()
    expect add_sheet("a").starts_with("OK a\npanel 1 ")
  })
}

test "if --next-label is given twice, the higher one counts" {
  with_server(() => {
    restart(["--next-label", "900", "--next-label", "500"])
    expect add_sheet("a").starts_with("OK a\npanel 900 ")
  })
}

test "the server doesn't start if it can't save the skip" {
  fault: scenarios.DiskFault = each(:full, :error)
  with_server(() => {
    send_sigterm()
    set_disk_fault(fault)
    refused = run_command("--listen 127.0.0.1:8090 --next-label 500")
    expect refused.exit_code == 1 and refused.stdout == ""

    // The next start mustn't rely on what that one wrote but couldn't sync.
    set_disk_fault(:ok)
    restart(["--next-label", "500"])
    power_loss()
    restart()
    expect add_sheet("a").starts_with("OK a\npanel 500 ")
  })
}

test "a skip that's already saved doesn't keep the server from starting on a full disk" {
  with_server(() => {
    restart(["--next-label", "500"])
    first = add_sheet("a")
    send_sigterm()
    set_disk_fault(:full)
    restart(["--next-label", "500"])
    expect add_sheet("a") == first
  })
}

test "whatever fails during a start, the skip is kept once the server has said that it's listening" {
  with_server(() => {
    send_sigterm()
    since = checkpoint()
    simulate(() => restart(["--next-label", "500"]))
    expect since.output().contains("listening on ")

    power_loss()
    restart()
    expect add_sheet("a").starts_with("OK a\npanel 500 ")
  })
}

test "a shutdown answers a request that has begun" {
  with_server(() => {
    since = checkpoint()
    set_disk_fault(:slow(1s))
    (reply, _) = tasks.all(
      () => send("saw", "ADD a1 birch-18 1200x800 length A3"),
      () => {
        wait(100ms)
        send_sigterm()
      },
    )
    expect reply.starts_with("OK a1\n") and since.exit_codes() == [0]
  })
}
