// offcut --listen HOST:PORT [--data DIR] [--blade MM] [--min-side MM] [--next-label N]
//
// A UDP server that finds leftover panels for the parts that a shop needs. README.md describes it.
import cli
import error
import net
import serving
import system
import tasks
import server/rules
import server/saved_state
import server/saved_state_disk
import ./geometry { Length }
import ./planner { Shop }
import ./sawing { Blade }
import ./state { database, NextLabel, State }
import ./talk

// The stock only changes where a repeat is caught, and replies are only sent from one place. A skip
// changes nothing but the next number.
claim never uses saved_state.Database.change except [talk.save_and_answer, save_skip]
claim never uses talk.save_and_answer except [talk.respond]
claim never uses talk.respond except [talk.respond_or_put_off]
claim never uses talk.respond_or_put_off except [talk.handle_datagram]
claim never uses Udp.reply except [talk.handle_datagram]

// Finds the best leftover panel for a part, and labels what the cuts leave behind.
data Options is cli.Cli {
  listen: net.Address,          // where terminals send their requests, over UDP
  data: cli.File?,              // the folder that holds the stock (data by default)
  blade: Blade = 3,             // the width of a saw cut, in millimeters
  min_side: Length = 100,       // a remainder is kept if it has a clear square of this size
  next_label: List<NextLabel>,  // issue no number below this one, as after a restore
}

fn save_skip(next: NextLabel) {
  claim saved_state.Database<State>.change.calls.size == 1
  claim if succeeds { saved_state.Database<State>.change returned _ }

  database.change(rules.no_caller(), (state, _) => {
    claim state.has_skipped_to(next, old state)

    state.skip_to(next)
  })
}

fn serve_until_stopped(address: net.Address, shop: Shop, skips: [NextLabel]) {
  // Each skip is on disk before the server listens, and before it says so.
  claim before net.listen_udp {
    every next in skips { save_skip(next) returned _ }
  }

  claim before Console.line(_) { net.listen_udp returned _ }

  for next in skips { save_skip(next) }

  _serving = serving.begin()
  socket = net.listen_udp(address.host, address.port)
  Console.line("listening on {address}")
  was_told_to_stop = tasks.cancel_when(
    () => {
      talk.serve(socket, shop)
      tasks.is_canceled()
    },
    () => { _ = Signal.wait_for_term() },
  )
  if not was_told_to_stop { fail error.other("the socket failed") }
}

// The exit code is 2 for a bad option, 3 if the data is in use, 4 if it's damaged, and 1 for any
// other failure.
fn main() {
  system.private_file_modes()
  options = cli.read<Options>("offcut")
  data: Path = options.data?.path() else "data"
  shop = Shop { blade: options.blade, min_side: options.min_side }
  with saved_state.Store = saved_state_disk.open_in(database, data) {
    database.upkeep().run(() => serve_until_stopped(options.listen, shop, options.next_label))
  }
}
