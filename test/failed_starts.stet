// Starts the built server on a port that's in use, and then on a data folder that's in use.
import exec
import net
import settings
import ./support/terminal { ask, server_command, start_server, stop_server }

fn check_start_fails(command: exec.Command, exit_code: Int) {
  result = exec.run(command)
  if result.code() != exit_code { panic("the start should exit with {exit_code}") }
  if result.unchecked_output.contains("listening") { panic("it said that it was listening") }
}

fn main() {
  port = settings.port("PORT") else panic("PORT isn't set")
  next_port = net.Port(port + 1)

  // The skip is saved before the server tries to listen, so it outlasts this start.
  _in_use = net.listen_udp("127.0.0.1", port)
  check_start_fails(server_command(port, ["--next-label", "500"]), exit_code: 1)

  server = start_server(next_port)
  :ok(socket) = Udp.connect("127.0.0.1", next_port) else panic("no socket")
  _ = ask(socket, "ADD a oak 1200x400 length A", "OK a\npanel 500 ")

  check_start_fails(server_command(net.Port(port + 2)), exit_code: 3)
  _ = ask(socket, "SHOW s 500", "OK s\npanel 500 ")
  stop_server(server)
}
