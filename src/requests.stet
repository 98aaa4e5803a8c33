// Takes up requests from the socket, and sends their replies.
import addr
import cores
import net
import sockets { Datagrams }
import tasks
import ./answer
import ./drops { Drops }
import ./protocol
import ./reloads { Listings }
import ./senders
import ./wire

// By now the house hunter has moved on, and the work would only hold up newer requests.
const request_timeout = 2s

// Most of these are only waiting for a helper thread. A request's time doesn't run while it's in
// the socket's buffer, so this is more than the 2,500 or so that fit there, and one timeout clears
// any backlog.
const max_requests_in_progress = 4096

// A request of either kind, as it arrived. Junk never becomes one, so it can't wait for a helper
// thread, or be counted as a drop.
type Request { sender: net.Peer, sent_to: net.Peer, bytes: List<u8> }
  claim wire.is_map_request(@bytes) or wire.is_page_request(@bytes)

// Passes over junk, and any datagram from a sender who isn't allowed.
fn next_request(socket: net.Socket, allowed: [addr.Net]) -> tasks.Next<Request>
    uses Datagrams.receive {
  // Only an allowed sender's request is taken up, and it's marked with both of its addresses.
  claim if result is :ok(request) {
    request.sender.endpoint() is some(endpoint)
      and senders.is_allowed(endpoint.address, allowed)
      and any Datagrams.receive returned :ok(received) {
        received.sender == request.sender and received.sent_to == request.sent_to
      }
  }

  // The pool pauses after a `:not_yet` and ends after a `:done`, so no datagram may cause either,
  // whoever sent it. Nothing else is waited for.
  claim if result is :not_yet {
    last Datagrams.receive returned :failed(:refused) | :timed_out
  }

  claim if result is :done {
    last Datagrams.receive returned :failed(_) | :canceled | :malformed
      and not last Datagrams.receive returned :failed(:refused)
  }

  loop {
    // A datagram that's longer than any request is dropped whole.
    var bytes = List<u8>()
    match Datagrams.receive(socket, edit bytes, protocol.max_request_size) {
      :ok(received) => {
        endpoint = received.sender.endpoint() else continue
        if senders.is_allowed(endpoint.address, allowed) and protocol.is_request(bytes) {
          return :ok(Request { sender: received.sender, sent_to: received.sent_to, bytes })
        }
      }
      :failed(:refused) | :timed_out => return :not_yet
      :failed(_) | :canceled | :malformed => return :done
    }
  }
}

// A reply that can't be sent is like one that's lost on the way: the client asks again.
fn send_reply(socket: net.Socket, request: Request, reply: [u8]) {
  // One datagram leaves at most, since the second way is only tried if the first sent nothing.
  claim never uses Udp except [Datagrams.reply_from, Udp.reply]
  claim Datagrams.reply_from.calls.size <= 1 and Udp.reply.calls.size <= 1
  claim before Datagrams.reply_from(_, to, at, bytes) {
    to == request.sender and at == request.sent_to and bytes == reply
  }

  claim before Udp.reply(_, to, bytes) {
    to == request.sender and bytes == reply and Datagrams.reply_from returned :failed(_)
  }

  // A connected client only hears the address that it asked at. Nothing can be sent from a
  // broadcast address, so there the system picks one.
  if Datagrams.reply_from(socket, request.sender, request.sent_to, reply) is :failed(_) {
    _ = Udp.reply(socket, request.sender, reply)
  }
}

fn handle_request(socket: net.Socket, request: Request) {
  // The sender gets one datagram at most, which is the reply from one version of the listings.
  claim never uses Udp except [send_reply]
  claim send_reply.calls.size <= 1
  claim before send_reply(_, answered, bytes) {
    answered == request
      and any Listings.tree returned tree {
        answer.reply_to(request.bytes, tree) is some(reply) and reply == bytes
      }
  }

  outcome = tasks.limit_waits(request_timeout, () => {
    tree = Listings.tree()

    // A filtered view of a whole country takes a while, so the work goes to a helper thread.
    cores.compute(() => answer.reply_to(request.bytes, tree))
  })

  match outcome {
    some(some(reply)) => send_reply(socket, request, reply)
    some(none) => {}
    none => if not tasks.is_canceled() { Drops.add() }
  }
}

// Returns true if it was canceled, and false if the socket failed.
pub fn serve(socket: net.Socket, allowed: [addr.Net]) -> Bool {
  // Senders choose how many requests there are, so taking one up never writes to the log.
  claim never uses Log except [drops.log_each_second]
  claim never uses Drops.add except [handle_request]

  // Without this option, a datagram doesn't say which of the machine's addresses it was sent to.
  claim before Datagrams.receive(_) {
    Datagrams.set_option(what: :packet_info, value: :on) returned :done
  }

  if Datagrams.set_option(socket, :packet_info, :on) is not :done { return false }
  with Drops = drops.Unlogged() {
    tasks.cancel_when(
      () => tasks.workers<Request>(
        max_tasks: max_requests_in_progress,
        limits: tasks.request_limits,
        () => next_request(socket, allowed),
        request => handle_request(socket, request),
      ),
      drops.log_each_second,
    )
  }

  tasks.is_canceled()
}
