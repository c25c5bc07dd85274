// Runs README.md's examples in order on one server, and compares each reply with the one shown.
import exec
import settings
import ./support/terminal { start_server, stop_server }

const readme: Str = embed "../README.md"

// The lines of each indented block that begins with a prompt.
fn example_lines() -> List<Text> {
  examples = readme.split_text("\n\n").filter(paragraph => paragraph.starts_with("    $ "))
  examples.flat_map(example => example.lines().map(line => Text(line.trim())))
}

fn main() {
  port = settings.port("PORT") else panic("PORT isn't set")
  var script = "", shown = ""
  for line in example_lines() {
    if line.strip_prefix("$ ") is some(command) {
      script.add("{command.replace("/7400", "/{port}")}\n")
    } else {
      shown.add("{line}\n")
    }
  }

  if shown.is_empty() { panic("there are no examples") }

  server = start_server(port)
  printed = exec.run(exec.any_command(["bash", "-c", script])).unchecked_output.utf8_lossy()
  if printed != shown { panic("the examples printed this: {printed}") }
  stop_server(server)
}
