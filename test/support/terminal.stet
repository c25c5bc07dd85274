// Starts the built server and talks to it, for the scripts in test/.
import exec
import net
import tasks

pub fn server_command(port: net.Port, options: List<Text> = []) -> exec.Command {
  program = Env.get("PROGRAM") else panic("PROGRAM isn't set")
  listen: List<Text> = ["--listen", "127.0.0.1:{port}"]
  exec.any_program(program, listen + options)
}

pub fn start_server(port: net.Port) -> exec.Child {
  command = server_command(port)
  :started(server) = exec.start(command, exec.Start { output: :pipe, error: :inherit })
    else panic("the server didn't start")
  if Exec.stream(server, :output)?.next() is none { panic("the server didn't start") }
  server
}

pub fn stop_server(server: exec.Child) {
  if exec.stop(server, :term, 20s) is not :exited(0) { panic("the server didn't stop cleanly") }
}

// Sends the requests together, and returns the replies in the order that they came.
pub fn ask_all(socket: net.Socket, requests: [Text]) -> List<Text> {
  for request in requests {
    if Udp.write(socket, request) is not :sent { panic("a request wasn't sent") }
  }

  var replies = List<Text>()
  for _ in requests {
    // A reply that wouldn't fit in an Ethernet frame is dropped here.
    var bytes = List<u8>()
    if tasks.limit_waits(30s, () => Udp.receive(socket, edit bytes, 1_400)) is not :ok(_, _) {
      panic("no reply came")
    }

    replies.push(bytes.utf8_lossy())
  }

  replies
}

pub fn ask(socket: net.Socket, request: Text, expected_start: Str) -> Text {
  reply = ask_all(socket, [request])[0]
  if not reply.starts_with(expected_start) { panic("unexpected reply: {reply}") }
  reply
}
