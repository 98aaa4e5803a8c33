// These tests run the real main on a simulated network and clock.
import sim
import system
import tasks
import server/scenarios { checkpoint, reload_config, send_sigterm, udp_connect_to, write_bytes }
import ./client { Opening, Query, decode, page_refusal }
import ./scenes {
  ask, expect_no_start, expect_three_homes, first_marker_of, open, send, three_homes, with_server,
  world,
}

with scenarios

test "a datagram that isn't a request gets no reply" {
  with_server(three_homes, () => {
    request = Query {}.bytes()
    expect send(request[..request.size - 1]).is_empty()
    expect send(concat([request, "x"])).is_empty()
    expect send(concat(["MAP!", request[4..]])).is_empty()
    expect ask(Query {}).total == 3
  })
}

test "a sender outside the allowed networks gets no reply" {
  with_server(three_homes, allow: ["10.0.0.0/8"], () => {
    expect send(Query {}.bytes()).is_empty()
  })
}

test "a sender in any of the allowed networks is answered" {
  with_server(three_homes, allow: ["10.0.0.0/8", "127.0.0.0/8"], () => {
    expect ask(Query {}).total == 3
  })
}

const one_home = "id,latitude,longitude,price,bedrooms\n9,1,2,300,4\n"

test "SIGHUP replaces the listings, unless the new file is bad" {
  with_server(three_homes, () => {
    since = checkpoint()
    reload_config([("homes.csv", "{one_home}9,1,2,300,4\n")])
    expect ask(Query {}).total == 3 and since.was_logged("line 3")

    reload_config([("homes.csv", one_home)])
    expect ask(Query {}).marks == [:pin(10_000_000, 20_000_000, 9, 300)]
  })
}

test "a request during a reload sees all of the old listings or all of the new" {
  with_server(three_homes, () => {
    (summary, _) = simulate(
      only: [],
      () => tasks.all(
        () => decode(write_bytes("web", Query {}.bytes(), 10s).bytes()),
        () => reload_config([("homes.csv", one_home)]),
      ),
    )
    expect summary.total == 3 or summary.total == 1
    expect ask(Query {}).total == 1
  })
}

const read_time = 8s

// Leaves the feed time to act in the middle of a reload.
type SlowReads {}

SlowReads is Fs {
  fn read(self, at: system.At, max_bytes: Int) -> Fs.read {
    contents = Fs.read(at, max_bytes)
    _ = tasks.sleep(read_time)
    contents
  }

  forward begin, write, list, list_with_stat, stat_path
  forward prefetch, mkdir, mkdir_above, rename, remove
}

fn main_with_slow_reads() -> u8 {
  with Fs = SlowReads {} { main() }
}

fn file_of(count: Int) -> Text {
  "id,latitude,longitude,price,bedrooms\n" + List.filled_by(count, id => "{id},1,2,3,4\n").join("")
}

// A pause is long enough for one reload to end, and the other steps take almost no time.
type FeedStep = add_home | sighup | pause

test "a file is served just when a SIGHUP's reload read it, and it didn't change meanwhile" (
  steps: [FeedStep; 10],
) {
  scenarios.run(main_with_slow_reads, autostart: false, files: [("homes.csv", file_of(1))], () => {
    server = scenarios.start_command("--listen 127.0.0.1:8090 --listings homes.csv")
    scenarios.wait(read_time + 1s)
    udp_connect_to("web", 8090)

    // Each version of the file is known by its number of homes.
    var on_disk = 1, served = 1, being_read: Int? = none, is_reload_owed = false
    for step in steps[..] + [FeedStep.pause, :pause, :pause] {
      match step {
        :add_home => {
          on_disk += 1
          scenarios.write_file("homes.csv", file_of(on_disk))
        }
        :sighup => {
          server.signal(:hup)
          if being_read is none { being_read = on_disk } else { is_reload_owed = true }
        }
        :pause => {
          scenarios.wait(read_time)
          if being_read == on_disk { served = on_disk }
          being_read = if is_reload_owed { on_disk } else { none }
          is_reload_owed = false
        }
      }

      expect ask(Query {}).total == served
    }
  })
}

test "a request with the other kind's size, or a page limit under 9, gets no reply" {
  with_server(three_homes, () => {
    opening = first_marker_of(world)
    request = opening.bytes()
    expect send(request[..42]).is_empty() and send(request[..78]).is_empty()
    expect send(concat([request, "x"])).is_empty()
    expect send(concat(["MAP?", request[4..]])).is_empty()
    expect send(concat(["LST!", request[4..]])).is_empty()
    expect send(Opening { ..opening, byte_limit: 8 }.bytes()).is_empty()
    expect open(opening).homes.size == 1
  })
}

test "a sender outside the allowed networks gets no page" {
  pin = Opening { map: world, mark: :pin(515_000_000, -1_000_000, 2, 450_000) }
  (network, size) = each(("10.0.0.0/8", 0), ("127.0.0.0/8", 52))
  with_server(three_homes, allow: [network], () => { expect send(pin.bytes()).size == size })
}

test "the server doesn't start without good listings" {
  (file, reason) = each(("homes.csv", "line 5"), ("missing.csv", "missing.csv"))
  expect_no_start("{three_homes}oops\n", reason, "--listen 127.0.0.1:8090 --listings {file}")
}

fn three_homes_through(end: Str) -> Text { three_homes.cut_text(end).0 + end }

fn expect_failed_reload(listings: [u8], reason: Str) {
  with_server(three_homes, () => {
    since = checkpoint()
    reload_config([("homes.csv", listings)])
    expect since.log_lines() is [line]
      and line.starts_with("reload: failed")
      and line.contains(reason)
    expect_three_homes()
  })
}

test "a file without its last line break is rejected, at startup and on a reload" {
  listings: List<u8> = each(
    concat([three_homes_through(",4,45")]),
    concat([three_homes_through(",4,")]),
    concat([three_homes_through("700000")]),
    concat([three_homes_through("700000"), "\r"]),
    concat([three_homes_through("id,lat")]),
    concat([three_homes, "€".bytes[..2]]),
  )
  reason = "lacks its last line break, and may be cut short"
  if each(true, false) {
    expect_no_start(listings, reason)
  } else {
    expect_failed_reload(listings, reason)
  }
}

test "a file may have CRLF line endings, or a blank line at its end" {
  with_server(
    each(three_homes.replace("\n", "\r\n"), "{three_homes}\n"),
    () => expect_three_homes(),
  )
}

test "a reload logs its number of homes, since a cut between rows can't be seen" {
  (listings, total, logged): (Text, u32, Str) = each(
    (three_homes_through("450000\n"), 2, "reload: serving 2 homes"),
    (three_homes_through("500000\n"), 1, "reload: serving 1 home"),
    (file_of(1000), 1000, "reload: serving 1000 homes"),
  )
  with_server(three_homes, () => {
    since = checkpoint()
    reload_config([("homes.csv", listings)])
    expect since.log_lines() == [logged, "reload: done"] and ask(world).total == total
    if total == 2 { expect send(world.bytes()).size == 57 }
  })
}

test "a reload that finds no homes fails" {
  expect_failed_reload(three_homes_through("price\n") + each("", "\n", "\r\n"), "has no homes")
}

test "a reload of a file of no bytes fails, for whichever reason" { expect_failed_reload([], "") }

test "the server may start with no homes, and a reload has to bring some" {
  with_server(three_homes_through("price\n"), () => {
    expect send(world.bytes()).size == 15 and ask(world).status == 0 and ask(world).total == 0

    since = checkpoint()
    reload_config([])
    expect since.was_logged("has no homes") and not since.was_logged("reload: serving")

    reload_config([("homes.csv", three_homes)])
    expect_three_homes()
  })
}

test "a shutdown is prompt and clean" {
  with_server(three_homes, () => {
    since = checkpoint()
    send_sigterm()
    expect since.exit_codes() == [0] and checkpoint().at - since.at < 1000
  })
}

// Work takes no time in a simulation, so the time goes on fetching the listings.
shared type SlowListings { delay: Duration }

SlowListings is Listings {
  fn tree(edit self) -> Tree {
    Sim.delay(replace(edit @delay, 0s).ms())
    Tree.new([])
  }

  fn replace(edit self, take _tree: NonEmptyTree) {}
}

fn serve_slowly(delay: Duration) -> u8 {
  socket = net.listen_udp("127.0.0.1", 8090) catch _ { return 1 }
  with Listings = SlowListings { delay } {
    if serve(socket, []) { 0 } else { 1 }
  }
}

test "a request is dropped and logged if it takes two seconds, and the next is answered" {
  (delay, is_dropped) = each((1900ms, false), (2100ms, true))
  scenarios.run(
    () => serve_slowly(delay),
    () => {
      udp_connect_to("web", 8090)
      since = checkpoint()
      expect write_bytes("web", Query {}.bytes(), 10s).bytes().is_empty() == is_dropped
      expect since.log_lines()
        == if is_dropped { ["dropped a request: too busy to answer in time"] } else { [] }
      expect ask(Query {}).total == 0
    },
  )
}

test "a request for a page is dropped and logged if it takes two seconds" {
  request = Opening { map: world, mark: :pin(0, 0, 1, 1) }.bytes()
  scenarios.run(
    () => serve_slowly(2100ms),
    () => {
      udp_connect_to("web", 8090)
      since = checkpoint()
      expect write_bytes("web", request, 10s).bytes().is_empty()
      expect since.log_lines() == ["dropped a request: too busy to answer in time"]
      expect send(request) == page_refusal(7)
    },
  )
}

test "junk isn't logged as a dropped request, however busy the server is" {
  request = Query {}.bytes()
  junk: List<u8> = each(concat(["x"]), concat([request, "x"]), concat(["MAP!", request[4..]]))
  scenarios.run(
    () => serve_slowly(2100ms),
    () => {
      udp_connect_to("web", 8090)
      since = checkpoint()
      expect write_bytes("web", junk, 10s).bytes().is_empty()
      expect since.log_lines().is_empty()
    },
  )
}

// No reply can be sent, so a request that's taken up stays in progress.
type StuckReplies {}

StuckReplies is Datagrams {
  fn reply_from(
    self,
    _socket: net.Socket,
    _to: net.Peer,
    _at: net.Peer,
    _bytes: [u8],
  ) -> Datagrams.reply_from {
    _ = tasks.sleep(forever)
    :timed_out
  }

  forward open, set_option, get_option, bind, connect, listen, accept, local_address, accept_sender
  forward set_permissions, join_multicast, leave_multicast, send, send_path, receive, receive_local
}

fn serve_without_replying() -> u8 {
  socket = net.listen_udp("127.0.0.1", 8090) catch _ { return 1 }
  with Listings = Loaded { current: Tree.new([]) }, Datagrams = StuckReplies {} {
    if serve(socket, []) { 0 } else { 1 }
  }
}

test "of 5,000 requests that can't finish, 4,096 are taken up until the first one ends" {
  scenarios.run(serve_without_replying, () => {
    udp_connect_to("web", 8090)

    // They come in batches, since a simulated socket's buffer holds only 256.
    for _ in 0..50 {
      _ = tasks.map_index(100, _ => write_bytes("web", Query {}.bytes(), 1ms))
    }

    scenarios.wait(1s)
    expect Listings.tree.calls.size == 4096

    // Sending gives up after ten seconds, and those in the buffer get their turn.
    scenarios.wait(10s)
    expect Listings.tree.calls.size > 4096
  })
}
