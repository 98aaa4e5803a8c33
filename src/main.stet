// map-server --listen HOST:PORT --listings FILE [--allow NETWORK]...
//
// A UDP server that summarizes the homes in a map view, in one datagram, and lists those of any
// marker a page at a time. SIGHUP makes it read the listings again.
import addr
import cli
import cores
import io
import net { Reload }
import serving
import sockets { Datagrams }
import tasks
import ./answer
import ./drops { Drops }
import ./protocol
import ./reloads { Listings, load, reload_on_sighup }
import ./senders
import ./wire

// By now the house hunter has moved on, and the work would only hold up newer requests.
const request_timeout = 2s

// Most of these are only waiting for a helper thread. A request's time doesn't run while it's in
// the socket's buffer, so this is more than the 2,500 or so that fit there, and one timeout clears
// any backlog.
const max_requests_in_progress = 4096

// Only `handle_datagram` sends anything, so its claims cover every datagram that leaves.
// `Udp.receive` is ruled out too. It logs a datagram that's over its limit, and with a limit that
// none can pass, it copies so much of a flood that requests are lost.
claim never uses Udp except [net.listen_udp, Datagrams.receive, handle_datagram]

data Options {
  listen: net.Address,  // where requests arrive
  listings: cli.File,   // a CSV file of id, latitude, longitude, price and bedrooms
  // a network to answer, such as 10.1.0.0/16 (by default, only this machine)
  allow: List<addr.Net>,
}

Options is cli.Cli { allow as "--allow" }

// Only a request is taken up, so junk can't wait for a helper thread, or be counted as a drop.
type Datagram { sender: net.Peer, sent_to: net.Peer, bytes: List<u8> }
  claim wire.is_map_request(@bytes) or wire.is_page_request(@bytes)

fn next_datagram(socket: net.Socket, allowed: [addr.Net]) -> tasks.Next<Datagram>
    uses Datagrams.receive {
  // Only an allowed sender's datagram is taken up, and it's marked with both of its addresses.
  claim if result is :ok(datagram) {
    datagram.sender.endpoint() is some(endpoint)
      and senders.is_allowed(endpoint.address, allowed)
      and any Datagrams.receive returned :ok(received) {
        received.sender == datagram.sender and received.sent_to == datagram.sent_to
      }
  }

  // The pool pauses after a `:not_yet` and ends after a `:done`, so no datagram may cause either,
  // whoever sent it. Nothing else is waited for.
  claim if result is :not_yet {
    last Datagrams.receive returned :failed(:refused) | :timed_out
  }

  claim if result is :done {
    last Datagrams.receive returned :failed(_) | :canceled | :malformed
      and not last Datagrams.receive returned :failed(:refused)
  }

  loop {
    // A datagram that's longer than any request is dropped whole.
    var bytes = List<u8>()
    match Datagrams.receive(socket, edit bytes, protocol.max_request_size) {
      :ok(received) => {
        endpoint = received.sender.endpoint() else continue
        if senders.is_allowed(endpoint.address, allowed) and protocol.is_request(bytes) {
          return :ok(Datagram { sender: received.sender, sent_to: received.sent_to, bytes })
        }
      }
      :failed(:refused) | :timed_out => return :not_yet
      :failed(_) | :canceled | :malformed => return :done
    }
  }
}

// A reply that can't be sent is like one that's lost on the way: the client asks again.
fn send_reply(socket: net.Socket, request: Datagram, reply: [u8]) {
  // One datagram leaves at most, since the second way is only tried if the first sent nothing.
  claim never uses Udp except [Datagrams.reply_from, Udp.reply]
  claim Datagrams.reply_from.calls.size <= 1 and Udp.reply.calls.size <= 1
  claim before Datagrams.reply_from(_, to, at, bytes) {
    to == request.sender and at == request.sent_to and bytes == reply
  }

  claim before Udp.reply(_, to, bytes) {
    to == request.sender and bytes == reply and Datagrams.reply_from returned :failed(_)
  }

  // A connected client only hears the address that it asked at. Nothing can be sent from a
  // broadcast address, so there the system picks one.
  if Datagrams.reply_from(socket, request.sender, request.sent_to, reply) is :failed(_) {
    _ = Udp.reply(socket, request.sender, reply)
  }
}

fn handle_datagram(socket: net.Socket, datagram: Datagram) {
  // The sender gets one datagram at most, which is the reply from one version of the listings.
  claim never uses Udp except [send_reply]
  claim send_reply.calls.size <= 1
  claim before send_reply(_, request, bytes) {
    request == datagram
      and any Listings.tree returned tree {
        answer.reply_to(datagram.bytes, tree) is some(reply) and reply == bytes
      }
  }

  outcome = tasks.limit_waits(request_timeout, () => {
    tree = Listings.tree()

    // A filtered view of a whole country takes a while, so the work goes to a helper thread.
    cores.compute(() => answer.reply_to(datagram.bytes, tree))
  })

  match outcome {
    some(some(reply)) => send_reply(socket, datagram, reply)
    some(none) => {}
    none => if not tasks.is_canceled() { Drops.add() }
  }
}

// Returns true if it was canceled, and false if the socket failed.
fn serve(socket: net.Socket, allowed: [addr.Net]) -> Bool {
  // Senders choose how many requests there are, so taking one up never writes to the log.
  claim never uses Log except [drops.log_each_second]
  claim never uses Drops.add except [handle_datagram]

  // Without this option, a datagram doesn't say which of the machine's addresses it was sent to.
  claim before Datagrams.receive(_) {
    Datagrams.set_option(what: :packet_info, value: :on) returned :done
  }

  if Datagrams.set_option(socket, :packet_info, :on) is not :done { return false }
  with Drops = drops.Unlogged() {
    tasks.cancel_when(
      () => tasks.workers<Datagram>(
        max_tasks: max_requests_in_progress,
        limits: tasks.request_limits,
        () => next_datagram(socket, allowed),
        datagram => handle_datagram(socket, datagram),
      ),
      drops.log_each_second,
    )
  }

  tasks.is_canceled()
}

fn main() -> u8 {
  // SIGHUP ends a process that hasn't yet asked for it, so that comes before the long wait to load.
  claim before load(_) { Reload.wait called }

  // This returns at once. A signal from here on is kept for `reload_on_sighup`.
  _ = Reload.wait(-1)
  options = cli.read<Options>("map-server") catch e { return cli.report(e) }
  file = options.listings.path()
  tree = load(file) catch e { return io.report(2, "map-server: {e}") }
  _serving = serving.begin()
  socket = net.listen_udp(options.listen.host, options.listen.port)
  Console.line("listening on {options.listen}")
  with Listings = reloads.Loaded(tree) {
    was_told_to_stop = tasks.cancel_when(
      () => tasks.cancel_when(() => serve(socket, options.allow), () => reload_on_sighup(file)),
      () => { _ = Signal.wait_for_term() },
    )
    if was_told_to_stop { 0 } else { io.report(1, "map-server: the socket failed") }
  }
}
