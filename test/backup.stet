// Runs README.md's steps for backing up and restoring, as they're shown there.
import exec
import io
import net
import settings
import ./support/terminal { ask, start_server, stop_server }

const readme: Str = embed "../README.md"

// Returns the commands for a backup, and those for a restore.
fn shown_steps() -> (Text, Text) {
  rest = readme.cut_text("## Backing up and restoring\n").1 else panic("there's no such section")
  paragraphs = rest.cut_text("\n## ").0.split_text("\n\n").list()
  [backup, restore] = paragraphs.filter(paragraph => paragraph.starts_with("    "))[..]
    else panic("there should be two sets of steps")
  (backup, restore)
}

fn bash(script: Str) -> exec.Command { exec.any_command(["bash", "-c", script]) }

fn stock(socket: net.Socket) -> List<Int> {
  [1, 2, 500].filter(label => ask(socket, "SHOW s {label}", "").starts_with("OK "))
}

// Returns none if the steps stopped with an error.
fn start_restored(steps: Str, port: net.Port) -> exec.Child? {
  script = steps.replace("tmp/main", `exec "$PROGRAM"`).replace(":7400", ":{port}")
  :started(shell) = exec.start(bash(script), exec.Start { output: :pipe, error: :inherit })
    else panic("bash didn't start")
  if Exec.stream(shell, :output)?.next() is not none { return shell }
  if exec.wait_for_end(shell) is :exited(0) { panic("a restore failed with no error") }
  none
}

// Backs up twice with a CUT in between, and then restores three times with an ADD after each.
fn check_real_server(backup: Str, restore: Str, port: net.Port) {
  :ok(socket) = Udp.connect("127.0.0.1", port) else panic("no socket")
  first = start_server(port)
  _ = ask(socket, "ADD a oak 1200x400 length A", "OK ")
  stop_server(first)
  if exec.run(bash(backup)).code() != 0 { panic("the first backup failed") }

  second = start_server(port)
  _ = ask(socket, "CUT c oak 600x400 length", "OK c\ntake 1 ")
  stop_server(second)
  backed_up = if exec.run(bash(backup)).code() == 0 { 2 } else { 1 }

  for round in 0..3 {
    server = start_restored(restore, port) else {
      if round == 0 { panic("the first restore failed") }
      continue
    }

    if stock(socket) != [backed_up] { panic("a restore didn't give the backup's stock") }
    _ = ask(socket, "ADD b{round} ash 900x400 length A", "OK b{round}\npanel 500 ")
    stop_server(server)
  }
}

// The steps don't look inside a data folder, so a small one will do for trying them many times.
fn make_stock(folder: Path, name: Str) {
  io.make_folders("{folder}/store")
  io.save("{folder}/state.0", name)
  io.save("{folder}/store/{name}.table", name)
}

// Each folder in `work` that has files, with a listing of their paths and contents.
fn folders() -> Map<Text, Text> {
  var found = Map<Text, Text>()
  for name in io.list_names("work") {
    files = io.walk("work/{name}", _ => true).filter(entry => entry.stat.kind is not :folder)
    lines = files.map(file => "{file.name}: {io.read_text(file.path)}")
    if not lines.is_empty() { found[name] = lines.sorted().join("\n") }
  }

  found
}

// Makes one of the steps' commands fail, which is the `broken`th. A `cp` first copies some of the
// files, as on a disk that fills up. `tmp/main` stands in for the server.
const shell_setup = `
  cd work
  run() {
    (( ++calls != broken )) && { command "$@"; return; }
    [[ $1 == cp ]] && command "$@" && command rm "${@: -1}/state.0"
    echo broke
    return 1
  }
  for tool in cp mkdir mv rm sync; do eval "$tool() { run $tool \"\$@\"; }"; done
  tmp/main() { echo started; }
  `

data Run { is_ok: Bool, has_started: Bool, before: Map<Text, Text>, after: Map<Text, Text> }

// With `broken` at 0, no command is made to fail.
fn run_steps(steps: Str, broken: Int) -> Run {
  before = folders()
  result = exec.run(bash("broken={broken}\n{shell_setup}\n{steps}"))
  output = result.unchecked_output
  is_ok = result.code() == 0
  if is_ok and output.contains("broke") { panic("the steps hid an error") }
  Run { is_ok, has_started: output.contains("started"), before, after: folders() }
}

fn Run.check_backup(self) {
  if not @before.all((name, files) => @after.get(name) == files) {
    panic("a backup altered a folder")
  }

  made = @after.get("backup-monday")
  is_whole = made is not none and made == @before.get("data")
  if not is_whole and (@is_ok or made != @before.get("backup-monday")) {
    panic("a backup isn't the whole of the data")
  }
}

fn Run.check_restore(self) {
  if not @before.values().all(files => @after.values().has(files)) {
    panic("a restore lost a folder")
  }

  saved = @before.get("backup-monday")
  if @after.get("backup-monday") != saved { panic("a restore altered the backup") }
  if @has_started != @is_ok { panic("the server should start just if the restore worked") }
  if @is_ok and (saved is none or @after.get("data") != saved) { panic("the wrong data is served") }
  if @after.get("data") is some(files) and not @before.values().has(files) {
    panic("the data is a mixture, or a part")
  }
}

// Starts with or without each folder, has one command fail, and then runs the steps twice more.
fn check_repeats(steps: Str, is_restore: Bool, has_data: Bool, has_backup: Bool, broken: Int) {
  io.remove_tree("work")
  io.make_folders("work")
  if has_data { make_stock("work/data", "live") }
  if has_backup { make_stock("work/backup-monday", "saved") }

  var starts = 0
  for round in 0..3 {
    run = run_steps(steps, if round == 0 { broken } else { 0 })
    if is_restore { run.check_restore() } else { run.check_backup() }

    should_work = if is_restore { has_backup } else { has_data and not has_backup }
    if round == 0 and broken == 0 and should_work and not run.is_ok { panic("the steps failed") }
    if run.has_started { starts += 1 }
    if io.exists("work/data") { io.save("work/data/state.0", "round {round}") }
  }

  if starts > 1 {
    panic("two restores had the same --next-label, so a number could be reused")
  }
}

fn main() {
  (backup, restore) = shown_steps()
  for has_data in [true, false] {
    for has_backup in [true, false] {
      for broken in 0..10 {
        check_repeats(backup, is_restore: false, has_data, has_backup, broken)
        check_repeats(restore, is_restore: true, has_data, has_backup, broken)
      }
    }
  }

  check_real_server(backup, restore, settings.port("PORT") else panic("PORT isn't set"))
}
