// These are scenes, of which datagrams the server takes up, and what it does when it's too busy.
import sim
import server/scenarios { checkpoint, udp_connect_to, write_bytes }
import ./client { Opening, Query, page_refusal, world }
import ./reloads { NonEmptyTree }
import ./scenes { ask, first_marker_of, open, send, three_homes, with_server }
import ./tree { Tree }

with scenarios

test "a datagram that isn't a request gets no reply" {
  with_server(three_homes, () => {
    request = Query {}.bytes()
    expect send(request[..request.size - 1]).is_empty()
    expect send(concat([request, "x"])).is_empty()
    expect send(concat(["MAP!", request[4..]])).is_empty()
    expect ask(Query {}).total == 3
  })
}

test "a request with the other kind's size, or a page limit under 9, gets no reply" {
  with_server(three_homes, () => {
    opening = first_marker_of(world)
    request = opening.bytes()
    expect send(request[..42]).is_empty() and send(request[..78]).is_empty()
    expect send(concat([request, "x"])).is_empty()
    expect send(concat(["MAP?", request[4..]])).is_empty()
    expect send(concat(["LST!", request[4..]])).is_empty()
    expect send(Opening { ..opening, byte_limit: 8 }.bytes()).is_empty()
    expect open(opening).homes.size == 1
  })
}

test "a sender outside the allowed networks gets no reply" {
  with_server(three_homes, allow: ["10.0.0.0/8"], () => {
    expect send(Query {}.bytes()).is_empty()
  })
}

test "a sender in any of the allowed networks is answered" {
  with_server(three_homes, allow: ["10.0.0.0/8", "127.0.0.0/8"], () => {
    expect ask(Query {}).total == 3
  })
}

test "an --allow with no prefix length names just that address" {
  if each(true, false) {
    with_server(three_homes, allow: ["127.0.0.1"], () => scenes.expect_three_homes())
  } else {
    with_server(three_homes, allow: ["127.0.0.2"], () => { expect send(world.bytes()).is_empty() })
  }
}

test "a sender outside the allowed networks gets no page" {
  pin = Opening { map: world, mark: :pin(515_000_000, -1_000_000, 2, 450_000) }
  (network, size) = each(("10.0.0.0/8", 0), ("127.0.0.0/8", 52))
  with_server(three_homes, allow: [network], () => { expect send(pin.bytes()).size == size })
}

// Work takes no time in a simulation, so the time goes on fetching the listings.
shared type SlowListings { delay: Duration }

SlowListings is Listings {
  fn tree(edit self) -> Tree {
    Sim.delay(replace(edit @delay, 0s).ms())
    Tree.new([])
  }

  fn replace(edit self, take _tree: NonEmptyTree) {}
}

fn serve_slowly(delay: Duration) -> u8 {
  socket = net.listen_udp("127.0.0.1", 8090) catch _ { return 1 }
  with Listings = SlowListings { delay } {
    if serve(socket, []) { 0 } else { 1 }
  }
}

test "a request is dropped and logged if it takes two seconds, and the next is answered" {
  (delay, is_dropped) = each((1900ms, false), (2100ms, true))
  scenarios.run(
    () => serve_slowly(delay),
    () => {
      udp_connect_to("web", 8090)
      since = checkpoint()
      expect write_bytes("web", Query {}.bytes(), 10s).bytes().is_empty() == is_dropped
      expect since.log_lines()
        == if is_dropped { ["dropped a request: too busy to answer in time"] } else { [] }
      expect ask(Query {}).total == 0
    },
  )
}

test "a request for a page is dropped and logged if it takes two seconds" {
  request = Opening { map: world, mark: :pin(0, 0, 1, 1) }.bytes()
  scenarios.run(
    () => serve_slowly(2100ms),
    () => {
      udp_connect_to("web", 8090)
      since = checkpoint()
      expect write_bytes("web", request, 10s).bytes().is_empty()
      expect since.log_lines() == ["dropped a request: too busy to answer in time"]
      expect send(request) == page_refusal(7)
    },
  )
}

test "junk isn't logged as a dropped request, however busy the server is" {
  request = Query {}.bytes()
  junk: List<u8> = each(concat(["x"]), concat([request, "x"]), concat(["MAP!", request[4..]]))
  scenarios.run(
    () => serve_slowly(2100ms),
    () => {
      udp_connect_to("web", 8090)
      since = checkpoint()
      expect write_bytes("web", junk, 10s).bytes().is_empty()
      expect since.log_lines().is_empty()
    },
  )
}

// No reply can be sent, so a request that's taken up stays in progress.
type StuckReplies {}

StuckReplies is Datagrams {
  fn reply_from(
    self,
    _socket: net.Socket,
    _to: net.Peer,
    _at: net.Peer,
    _bytes: [u8],
  ) -> Datagrams.reply_from {
    _ = tasks.sleep(forever)
    :timed_out
  }

  forward open, set_option, get_option, bind, connect, listen, accept, local_address, accept_sender
  forward set_permissions, join_multicast, leave_multicast, send, send_path, receive, receive_local
}

fn serve_without_replying() -> u8 {
  socket = net.listen_udp("127.0.0.1", 8090) catch _ { return 1 }
  with Listings = reloads.Loaded(Tree.new([])), Datagrams = StuckReplies {} {
    if serve(socket, []) { 0 } else { 1 }
  }
}

test "of 5,000 requests that can't finish, 4,096 are taken up until the first one ends" {
  scenarios.run(serve_without_replying, () => {
    udp_connect_to("web", 8090)

    // They come in batches, since a simulated socket's buffer holds only 256.
    for _ in 0..50 {
      _ = tasks.map_index(100, _ => write_bytes("web", Query {}.bytes(), 1ms))
    }

    scenarios.wait(1s)
    expect Listings.tree.calls.size == 4096

    // Sending gives up after ten seconds, and those in the buffer get their turn.
    scenarios.wait(10s)
    expect Listings.tree.calls.size > 4096
  })
}
