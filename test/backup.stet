// Runs README.md's steps for backing up and restoring, as they're shown there.
import exec
import net
import settings
import ./support/terminal { ask, start_server }

const readme: Str = embed "../README.md"

// Returns the commands for a backup, and those for a restore.
fn shown_steps() -> (Text, Text) {
  rest = readme.cut_text("## Backing up and restoring\n").1 else panic("there's no such section")
  paragraphs = rest.cut_text("\n## ").0.split_text("\n\n").list()
  [backup, restore] = paragraphs.filter(paragraph => paragraph.starts_with("    "))[..]
    else panic("there should be two sets of steps")
  (backup, restore)
}

fn bash(script: Str) -> exec.Command { exec.any_command(["bash", "-c", script]) }

fn stop(server: exec.Child) {
  if exec.stop(server, :term, 20s) is not :exited(0) { panic("the server didn't stop cleanly") }
}

fn stock(socket: net.Socket) -> List<Int> {
  [1, 2, 500].filter(label => ask(socket, "SHOW s {label}", "").starts_with("OK "))
}

// Returns none if the steps stopped with an error.
fn start_restored(steps: Str, port: net.Port) -> exec.Child? {
  script = steps.replace("tmp/main", `exec "$PROGRAM"`).replace(":7400", ":{port}")
  :started(shell) = exec.start(bash(script), exec.Start { output: :pipe, error: :inherit })
    else panic("bash didn't start")
  if Exec.stream(shell, :output)?.next() is not none { return shell }
  if exec.wait_for_end(shell) is :exited(0) { panic("a restore failed with no error") }
  none
}

// Backs up twice with a CUT in between, and then restores three times with an ADD after each.
fn check_real_server(backup: Str, restore: Str, port: net.Port) {
  :ok(socket) = Udp.connect("127.0.0.1", port) else panic("no socket")
  first = start_server(port)
  _ = ask(socket, "ADD a oak 1200x400 length A", "OK ")
  stop(first)
  if exec.run(bash(backup)).code() != 0 { panic("the first backup failed") }

  second = start_server(port)
  _ = ask(socket, "CUT c oak 600x400 length", "OK c\ntake 1 ")
  stop(second)
  backed_up = if exec.run(bash(backup)).code() == 0 { 2 } else { 1 }

  for round in 0..3 {
    server = start_restored(restore, port) else {
      if round == 0 { panic("the first restore failed") }
      continue
    }

    if stock(socket) != [backed_up] { panic("a restore didn't give the backup's stock") }
    _ = ask(socket, "ADD b{round} ash 900x400 length A", "OK b{round}\npanel 500 ")
    stop(server)
  }
}

fn main() {
  (backup, restore) = shown_steps()
  check_real_server(backup, restore, settings.port("PORT") else panic("PORT isn't set"))
}
