// These are scenes, which reload the listings in the running server.
import sim
import system
import tasks
import server/scenarios { checkpoint, reload_config, udp_connect_to, write_bytes }
import ./client { Query, decode_map, world }
import ./main
import ./scenes {
  ask, expect_no_start, expect_three_homes, header, pins_on, send, three_homes, with_server,
}

with scenarios

fn numbered_homes(count: Int) -> Text {
  header + List.filled_by(count, id => "{id},1,2,3,4\n").join("")
}

fn three_homes_through(end: Str) -> Text { three_homes.cut_text(end).0 + end }

fn expect_failed_reload(listings: [u8], reason: Str) {
  with_server(three_homes, () => {
    since = checkpoint()
    reload_config([("homes.csv", listings)])
    expect since.log_lines() is [line]
      and line.starts_with("reload: failed")
      and line.contains(reason)
    expect_three_homes()
  })
}

test "SIGHUP replaces the listings, unless the new file is bad" {
  with_server(three_homes, () => {
    since = checkpoint()
    reload_config([("homes.csv", "{numbered_homes(1)}0,1,2,3,4\n")])
    expect ask(Query {}).total == 3 and since.was_logged("line 3")

    reload_config([("homes.csv", numbered_homes(1))])
    expect ask(Query {}).marks == [:pin(10_000_000, 20_000_000, 0, 4)]
  })
}

test "a request during a reload sees all of the old listings or all of the new" {
  with_server(three_homes, () => {
    (summary, _) = simulate(
      only: [],
      () => tasks.all(
        () => decode_map(write_bytes("web", Query {}.bytes(), 10s).bytes()),
        () => reload_config([("homes.csv", numbered_homes(1))]),
      ),
    )
    expect summary.total == 3 or summary.total == 1
    expect ask(Query {}).total == 1
  })
}

test "a reload logs its number of homes, since a cut between rows can't be seen" {
  (listings, total, logged): (Text, u32, Str) = each(
    (three_homes_through("450000\n"), 2, "reload: serving 2 homes"),
    (three_homes_through("500000\n"), 1, "reload: serving 1 home"),
    (numbered_homes(1000), 1000, "reload: serving 1000 homes"),
  )
  with_server(three_homes, () => {
    since = checkpoint()
    reload_config([("homes.csv", listings)])
    expect since.log_lines() == [logged, "reload: done"] and ask(world).total == total
    if total == 2 { expect send(world.bytes()).size == 57 }
  })
}

test "a reload warns if the file has shrunk to under half its size" {
  with_server(numbered_homes(1000), () => {
    since = checkpoint()
    reload_config([("homes.csv", three_homes)])
    expect since.log_lines() is ["reload: serving 3 homes", "reload: done", warning]
      and warning.starts_with("reload: WARNING")
      and warning.contains("had 11927 bytes and now has 104")
    expect_three_homes()
  })
}

test "a reload fails while the file is missing, and works once it's back" {
  with_server(three_homes, () => {
    since = checkpoint()
    scenarios.remove_file("homes.csv")
    reload_config([])
    expect since.log_lines() is [line] and line.starts_with("reload: failed")
    expect_three_homes()

    reload_config([("homes.csv", three_homes_through("450000\n"))])
    expect since.log_lines() is [_, "reload: serving 2 homes", "reload: done"]
    expect pins_on(world) == [(1, 500_000), (2, 450_000)]
  })
}

test "a file without its last line break is rejected, at startup and on a reload" {
  listings: List<u8> = each(
    concat([three_homes_through(",4,45")]),
    concat([three_homes_through(",4,")]),
    concat([three_homes_through("700000")]),
    concat([three_homes_through("700000"), "\r"]),
    concat([three_homes_through("id,lat")]),
    concat([three_homes, "€".bytes[..2]]),
  )
  reason = "lacks its last line break, and may be cut short"
  if each(true, false) {
    expect_no_start(listings, reason)
  } else {
    expect_failed_reload(listings, reason)
  }
}

test "a reload that finds no homes fails" {
  expect_failed_reload(header + each("", "\n", "\r\n"), "has no homes")
}

test "a reload of a file of no bytes fails, for whichever reason" { expect_failed_reload([], "") }

test "the server may start with no homes, and a reload has to bring some" {
  with_server(header, () => {
    expect send(world.bytes()).size == 15 and ask(world).status == 0 and ask(world).total == 0

    since = checkpoint()
    reload_config([])
    expect since.was_logged("has no homes") and not since.was_logged("reload: serving")

    reload_config([("homes.csv", three_homes)])
    expect_three_homes()
  })
}

const read_time = 8s

// Leaves the feed time to act in the middle of a reload.
type SlowReads {}

SlowReads is Fs {
  fn read(self, at: system.At, max_bytes: Int) -> Fs.read {
    contents = Fs.read(at, max_bytes)
    _ = tasks.sleep(read_time)
    contents
  }

  forward begin, write, list, list_with_stat, stat_path
  forward prefetch, mkdir, mkdir_above, rename, remove
}

fn main_with_slow_reads() -> u8 {
  with Fs = SlowReads {} { main.main() }
}

// A pause is long enough for one reload to end, and the other steps take almost no time.
type FeedStep = add_home | sighup | pause

test "a file is served just when a SIGHUP's reload read it, and it didn't change meanwhile" (
  steps: [FeedStep; 10],
) {
  scenarios.run(
    main_with_slow_reads,
    autostart: false,
    files: [("homes.csv", numbered_homes(1))],
    () => {
      server = scenarios.start_command(scenes.usual_flags)
      scenarios.wait(read_time + 1s)
      udp_connect_to("web", 8090)

      // Each version of the file is known by its number of homes.
      var on_disk = 1, served = 1, being_read: Int? = none, is_reload_owed = false
      for step in steps[..] + [FeedStep.pause, :pause, :pause] {
        match step {
          :add_home => {
            on_disk += 1
            scenarios.write_file("homes.csv", numbered_homes(on_disk))
          }
          :sighup => {
            server.signal(:hup)
            if being_read is none { being_read = on_disk } else { is_reload_owed = true }
          }
          :pause => {
            scenarios.wait(read_time)
            if being_read == on_disk { served = on_disk }
            being_read = if is_reload_owed { on_disk } else { none }
            is_reload_owed = false
          }
        }

        expect ask(Query {}).total == served
      }
    },
  )
}
