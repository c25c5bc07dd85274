// Receives datagrams and answers them. A change gets its reply only once it's safely on disk.
import net
import tasks
import server/rules
import server/saved_state { Database }
import server/store
import ./commands
import ./panel { BlemishError }
import ./planner { Shop }
import ./protocol { Command, Mistake, Request, RequestId }
import ./replies
import ./state { database, State }

// This fits in one Ethernet frame. A longer datagram is dropped.
const max_datagram_size = 1_400

// Further datagrams wait in the socket's buffer, and are lost if that fills.
const max_requests_at_once = 64

// How long a request may take to get its turn, search and save. A shutdown waits for it too.
const time_limit = 10s

// A cut list may be planned three ways.
const cut_list_time_limit = 3 * time_limit

data Datagram { sender: net.Peer, bytes: List<u8> }

// Runs until it's canceled or the socket fails.
pub fn serve(socket: net.Socket, shop: Shop) {
  tasks.workers<Datagram>(
    max_tasks: max_requests_at_once,
    // A search never waits, so only this can stop one that runs away. A worker gets its limit
    // before its request is read, so every request has to have the longest that any needs.
    limits: tasks.Limits { cpu: :per_slice(cut_list_time_limit) },
    () => next_datagram(socket),
    datagram => handle_datagram(socket, shop, datagram),
  )
}

fn next_datagram(socket: net.Socket) -> tasks.Next<Datagram> {
  var bytes = List<u8>()
  match Udp.receive(socket, edit bytes, max_datagram_size) {
    :ok(_, sender) => :ok(Datagram { sender, bytes })
    :refused | :timed_out => :not_yet
    :closed | :canceled | :malformed => :done
  }
}

fn handle_datagram(socket: net.Socket, shop: Shop, datagram: Datagram) {
  // Only the sender is answered, and only once.
  claim Udp.reply.calls.size <= 1
  claim before Udp.reply(_, receiver, bytes) {
    receiver == datagram.sender
      and any respond_or_put_off(_, _) returned text { bytes == text.bytes }
  }

  // What's answered is this datagram's request, for this shop.
  claim respond_or_put_off.calls.size <= 1
  claim before respond_or_put_off(used_shop, request) {
    used_shop == shop and protocol.read_request(datagram.bytes) == request
  }

  // No request is passed over.
  claim if protocol.read_request(datagram.bytes) is not none { Udp.reply called }

  request = protocol.read_request(datagram.bytes) else return
  limit = if request.has_cut_list() { cut_list_time_limit } else { time_limit }
  reply = tasks.uncanceled(limit, () => respond_or_put_off(shop, request))

  // If this is lost, the terminal asks again.
  _ = tasks.uncanceled(1s, () => Udp.reply(socket, datagram.sender, reply))
}

// A change that reads a damaged row doesn't fail. It stops its whole task, and saves nothing. So
// the request gets a task of its own, and is answered whatever stops that.
fn respond_or_put_off(shop: Shop, request: Request) -> Text {
  claim respond.calls.size <= 1
  claim before respond(used_shop, asked) { used_shop == shop and asked == request }
  claim result == replies.refusal(request.id, :try_again)
    or any respond(_, _) returned reply { reply == result }

  tasks.isolated(() => respond(shop, request)) catch stop {
    put_off(request.id, "can't finish a request: {stop}")
  }
}

// Logs what went wrong, and tells the terminal to send its request again.
fn put_off(id: RequestId, problem: LogLine) -> Text {
  Log.line(problem)
  replies.refusal(id, :try_again)
}

fn respond(shop: Shop, request: Request) -> Text {
  // Every well-formed command is passed on as it was read.
  claim if request.action() returns :command(command) {
    any save_and_answer(used_shop, saved, asked) returned reply {
      used_shop == shop and saved == request and asked == command and reply == result
    }
  }

  // Nothing else is, so a SHOW, a TRY, a STEP or a malformed request changes nothing.
  claim before save_and_answer(used_shop, saved, asked) {
    used_shop == shop
      and saved == request
      and request.action() returns :command(command)
      and asked == command
  }

  // A SHOW is answered for the number that it names.
  claim if request.action() returns :show(label) {
    any commands.show(_, id, shown) returned reply {
      id == request.id and shown == label and reply == result
    }
  }

  // So is a TRY for its list, and a STEP for its job and number.
  claim if request.action() returns :preview(items) {
    any commands.preview(_, used_shop, id, tried) returned reply {
      used_shop == shop and id == request.id and tried == items and reply == result
    }
  }

  claim if request.action() returns :step(job_id, number) {
    any read_step(id, read_id, read_number) returned reply {
      id == request.id and read_id == job_id and read_number == number and reply == result
    }
  }

  action = request.action() catch e {
    return match e {
      Mistake(mistake) => replies.malformed(request.id, mistake)
      BlemishError(reason) => replies.blemish_error(request.id, reason)
    }
  }

  match action {
    :show(label) => commands.show(database.state(), request.id, label)
    :preview(items) => commands.preview(database.state(), shop, request.id, items)
    :step(job_id, number) => read_step(request.id, job_id, number)
    :command(command) => save_and_answer(shop, request, command)
  }
}

// Receipts are on disk, and one that can't be read doesn't mean that there's no such job.
fn read_step(id: RequestId, job_id: Str, number: Size) -> Text {
  store.read_state(
    database.state(),
    state => commands.show_step(state, id, job_id, number),
  ) catch e {
    put_off(id, "can't read a job: {e}")
  }
}

fn save_and_answer(shop: Shop, request: Request, command: Command) -> Text {
  // The reply is the one that was saved, or else it promises nothing.
  claim result == replies.refusal(request.id, :try_again)
    or any Database<State>.change<Text>(_, _) returned saved {
      saved == result and any commands.answer_once(_, _, _, _, _) returned reply { reply == result }
    }

  // A repeat is known by this request's own id and words.
  claim before commands.answer_once(_, used_shop, id, text, asked) {
    used_shop == shop and id == request.id and text == request.text() and asked == command
  }

  // No second change can do what the command didn't ask for.
  claim Database<State>.change.calls.size == 1

  database.change(rules.no_caller(), (state, _) => {
    // The change is just what `answer_once` does to the stored state, with no edit before or after.
    claim before commands.answer_once(given, _, _, _, _) { identical(given, old state) }
    claim any commands.answer_once(left, _, _, _, _) returned reply {
      identical(left, state) and reply == result
    }

    commands.answer_once(edit state, shop, request.id, request.text(), command)
  }) catch e {
    put_off(request.id, "can't save a change: {e}")
  }
}
