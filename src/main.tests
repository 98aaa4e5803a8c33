// Starting and stopping the server.
import sim
import server/scenarios { checkpoint, send_sigterm, udp_connect_to, write_bytes }
import ./client { Opening, Query, page_refusal, world }
import ./reloads { NonEmptyTree }
import ./scenes { ask, expect_no_start, expect_three_homes, send, three_homes, with_server }
import ./tree { Tree }

with scenarios

test "a file may have CRLF line endings, or a blank line at its end" {
  with_server(
    each(three_homes.replace("\n", "\r\n"), "{three_homes}\n"),
    () => expect_three_homes(),
  )
}

test "a file may have a byte order mark, or a column that's ignored" {
  with_notes = three_homes.lines().map(line => {
    if line.starts_with("id,") { "note,{line}\n" } else { `"Quiet, ""as new""",` + "{line}\n" }
  })

  with_server(each("\u{feff}{three_homes}", with_notes.join("")), () => expect_three_homes())
}

test "the server doesn't start with a misspelled or repeated column, or a repeated id" {
  (listings, reason): (Text, Str) = each(
    (three_homes.replace("id,", "ID,"), "there's no column named id"),
    (
      three_homes.replace("price\n", "price,price\n").replace("000\n", "000,1\n"),
      "two columns have the same name",
    ),
    (three_homes.replace("\n3,", "\n01,"), "line 4: an earlier home has the same id"),
  )
  expect_no_start(listings, reason)
}

test "the server doesn't start without good listings" {
  (file, reason) = each(("homes.csv", "line 5"), ("missing.csv", "missing.csv"))
  expect_no_start("{three_homes}oops\n", reason, "--listen 127.0.0.1:8090 --listings {file}")
}

test "the server doesn't start with an --allow that isn't a network" {
  expect_no_start(three_homes, "--allow must be a network", "{scenes.usual_flags} --allow nonsense")
}

test "a shutdown is prompt and clean" {
  with_server(three_homes, () => {
    since = checkpoint()
    send_sigterm()
    expect since.exit_codes() == [0] and checkpoint().at - since.at < 1000
  })
}

// Work takes no time in a simulation, so the time goes on fetching the listings.
shared type SlowListings { delay: Duration }

SlowListings is Listings {
  fn tree(edit self) -> Tree {
    Sim.delay(replace(edit @delay, 0s).ms())
    Tree.new([])
  }

  fn replace(edit self, take _tree: NonEmptyTree) {}
}

fn serve_slowly(delay: Duration) -> u8 {
  socket = net.listen_udp("127.0.0.1", 8090) catch _ { return 1 }
  with Listings = SlowListings { delay } {
    if serve(socket, []) { 0 } else { 1 }
  }
}

test "a request is dropped and logged if it takes two seconds, and the next is answered" {
  (delay, is_dropped) = each((1900ms, false), (2100ms, true))
  scenarios.run(
    () => serve_slowly(delay),
    () => {
      udp_connect_to("web", 8090)
      since = checkpoint()
      expect write_bytes("web", Query {}.bytes(), 10s).bytes().is_empty() == is_dropped
      expect since.log_lines()
        == if is_dropped { ["dropped a request: too busy to answer in time"] } else { [] }
      expect ask(Query {}).total == 0
    },
  )
}

test "a request for a page is dropped and logged if it takes two seconds" {
  request = Opening { map: world, mark: :pin(0, 0, 1, 1) }.bytes()
  scenarios.run(
    () => serve_slowly(2100ms),
    () => {
      udp_connect_to("web", 8090)
      since = checkpoint()
      expect write_bytes("web", request, 10s).bytes().is_empty()
      expect since.log_lines() == ["dropped a request: too busy to answer in time"]
      expect send(request) == page_refusal(7)
    },
  )
}

test "junk isn't logged as a dropped request, however busy the server is" {
  request = Query {}.bytes()
  junk: List<u8> = each(concat(["x"]), concat([request, "x"]), concat(["MAP!", request[4..]]))
  scenarios.run(
    () => serve_slowly(2100ms),
    () => {
      udp_connect_to("web", 8090)
      since = checkpoint()
      expect write_bytes("web", junk, 10s).bytes().is_empty()
      expect since.log_lines().is_empty()
    },
  )
}

// No reply can be sent, so a request that's taken up stays in progress.
type StuckReplies {}

StuckReplies is Datagrams {
  fn reply_from(
    self,
    _socket: net.Socket,
    _to: net.Peer,
    _at: net.Peer,
    _bytes: [u8],
  ) -> Datagrams.reply_from {
    _ = tasks.sleep(forever)
    :timed_out
  }

  forward open, set_option, get_option, bind, connect, listen, accept, local_address, accept_sender
  forward set_permissions, join_multicast, leave_multicast, send, send_path, receive, receive_local
}

fn serve_without_replying() -> u8 {
  socket = net.listen_udp("127.0.0.1", 8090) catch _ { return 1 }
  with Listings = reloads.Loaded(Tree.new([])), Datagrams = StuckReplies {} {
    if serve(socket, []) { 0 } else { 1 }
  }
}

test "of 5,000 requests that can't finish, 4,096 are taken up until the first one ends" {
  scenarios.run(serve_without_replying, () => {
    udp_connect_to("web", 8090)

    // They come in batches, since a simulated socket's buffer holds only 256.
    for _ in 0..50 {
      _ = tasks.map_index(100, _ => write_bytes("web", Query {}.bytes(), 1ms))
    }

    scenarios.wait(1s)
    expect Listings.tree.calls.size == 4096

    // Sending gives up after ten seconds, and those in the buffer get their turn.
    scenarios.wait(10s)
    expect Listings.tree.calls.size > 4096
  })
}
