// These tests run the real main on a simulated network and clock.
import sim
import system
import tasks
import server/scenarios {
  checkpoint, reload_config, run_command, send_sigterm, udp_connect_to, write_bytes,
}
import ./client {
  Listing, Opening, Page, Query, Summary, decode, decode_page, page_refusal, refusal,
}

with scenarios

// Three homes in Seattle, one in London, and two in Fiji on either side of the 180th meridian.
const listings_file = """
  id,latitude,longitude,price,bedrooms
  1,47.60,-122.33,500000,1
  2,47.62,-122.35,750000,2
  3,47.68,-122.30,990000,4
  4,51.50,-0.12,1200000,2
  5,-16.80,179.90,200000,3
  6,-16.70,-179.90,300000,3

  """

const seattle = Query { south: 47.5, west: -122.5, north: 47.7, east: -122.2 }

fn with_server(scenario: fn()) { with_flags([], scenario) }

fn with_flags(flags: [Str], scenario: fn()) { with_listings(listings_file, flags, scenario) }

fn with_listings(listings: Str, flags: [Str], scenario: fn()) {
  var settings: List<Str> = ["--listen", "127.0.0.1:8090", "--listings", "homes.csv"]
  settings.extend(flags)
  scenarios.run(main, settings: settings, files: [("homes.csv", listings)], () => {
    udp_connect_to("web", 8090)
    scenario()
  })
}

// Returns the reply, which is empty if there was none.
fn send(datagram: [u8]) -> List<u8> { write_bytes("web", datagram, 1s).bytes() }

fn ask(query: Query) -> Summary { decode(send(query.bytes())) }

test "the total counts the homes that are in view and pass the filters" {
  with_server(() => {
    expect ask(Query {}).total == 6
    expect ask(seattle).total == 3
    expect ask(Query { ..seattle, min_price: 750_000, max_price: 990_000 }).total == 2
    expect ask(Query { ..seattle, min_price: 750_001, max_price: 989_999 }).total == 0
    expect ask(Query { min_bedrooms: 2, max_bedrooms: 3 }).total == 4
  })
}

test "a view includes its edges, and may cross the 180th meridian" {
  with_server(() => {
    expect ask(Query { south: 47.6, west: -122.35, north: 47.62, east: -122.33 }).total == 2
    expect ask(Query { south: 51.5, west: -0.12, north: 51.5, east: -0.12 }).total == 1
    expect ask(Query { west: 179.9, east: -179.9 }).total == 2
  })
}

test "a town is a cluster from afar, and pins from close by" {
  with_server(() => {
    expect ask(Query { south: 0.0 }).marks == [
      :cluster(476_200_000, -1_223_500_000, 3, 500_000, 990_000),
      :pin(515_000_000, -1_200_000, 4, 1_200_000),
    ]
    expect ask(seattle).marks == [
      :pin(476_200_000, -1_223_500_000, 2, 750_000),
      :pin(476_800_000, -1_223_000_000, 3, 990_000),
      :pin(476_000_000, -1_223_300_000, 1, 500_000),
    ]
  })
}

test "a home that's filtered out doesn't stretch a cluster's prices" {
  with_server(() => {
    expect ask(Query { west: -130.0, east: -10.0, min_bedrooms: 2 }).marks
      == [:cluster(476_200_000, -1_223_500_000, 2, 750_000, 990_000)]
  })
}

test "a smaller byte limit gives fewer markers for the same total" {
  with_server(() => {
    for (byte_limit, marker_count, status) in [(78, 3, 0), (77, 2, 1), (57, 2, 1), (36, 1, 1)] {
      summary = ask(Query { ..seattle, byte_limit: u16(byte_limit) })
      expect summary.total == 3 and summary.marks.size == marker_count and summary.status == status
    }
  })
}

test "clients that ask at once each get their own answer" {
  with_server(() => {
    for i in 0..4 { udp_connect_to("web-{i}", 8090) }
    summaries = simulate(only: [], () => tasks.map_index(4, i => {
      query = Query { id: u32(0xa1b2_c3d0 + i), min_bedrooms: u8(i + 1) }
      decode(write_bytes("web-{i}", query.bytes(), 10s).bytes())
    }))

    expect summaries.map(summary => (Int(summary.id), Int(summary.total)))
      == [(0xa1b2_c3d0, 6), (0xa1b2_c3d1, 5), (0xa1b2_c3d2, 3), (0xa1b2_c3d3, 1)]
  })
}

test "a request that makes no sense is refused, with the reason" {
  with_server(() => {
    expect send(Query { south: 1.0, north: 0.0 }.bytes()) == refusal(2)
    expect send(Query { north: 90.1 }.bytes()) == refusal(2)
    expect send(Query { west: -180.1 }.bytes()) == refusal(2)
    expect send(Query { min_price: 2, max_price: 1 }.bytes()) == refusal(3)
    expect send(Query { min_bedrooms: 2, max_bedrooms: 1 }.bytes()) == refusal(3)
    expect send(Query { width: 0 }.bytes()) == refusal(4)
    expect send(Query { height: 0 }.bytes()) == refusal(4)
    expect send(Query { marker_size: 0 }.bytes()) == refusal(4)
    expect send(Query { byte_limit: 35 }.bytes()) == refusal(5)
  })
}

test "a datagram that isn't a request gets no reply" {
  with_server(() => {
    request = Query {}.bytes()
    expect send(request[..request.size - 1]).is_empty()
    expect send(concat([request, "x"])).is_empty()
    expect send(concat(["MAP!", request[4..]])).is_empty()
    expect ask(Query {}).total == 6
  })
}

test "a sender outside the allowed networks gets no reply" {
  with_flags(["--allow", "10.0.0.0/8"], () => { expect send(Query {}.bytes()).is_empty() })
}

test "a sender in any of the allowed networks is answered" {
  with_flags(["--allow", "10.0.0.0/8", "--allow", "127.0.0.0/8"], () => {
    expect ask(Query {}).total == 6
  })
}

const one_home = "id,latitude,longitude,price,bedrooms\n9,1,2,300,4\n"

test "SIGHUP replaces the listings, unless the new file is bad" {
  with_server(() => {
    since = checkpoint()
    reload_config([("homes.csv", "{one_home}9,1,2,300,4\n")])
    expect ask(Query {}).total == 6 and since.was_logged("line 3")

    reload_config([("homes.csv", one_home)])
    expect ask(Query {}).marks == [:pin(10_000_000, 20_000_000, 9, 300)]
  })
}

test "a request during a reload sees all of the old listings or all of the new" {
  with_server(() => {
    (summary, _) = simulate(
      only: [],
      () => tasks.all(
        () => decode(write_bytes("web", Query {}.bytes(), 10s).bytes()),
        () => reload_config([("homes.csv", one_home)]),
      ),
    )
    expect summary.total == 6 or summary.total == 1
    expect ask(Query {}).total == 1
  })
}

const read_time = 8s

// Leaves the feed time to act in the middle of a reload.
type SlowReads {}

SlowReads is Fs {
  fn read(self, at: system.At, max_bytes: Int) -> Fs.read {
    contents = Fs.read(at, max_bytes)
    _ = tasks.sleep(read_time)
    contents
  }

  forward begin, write, list, list_with_stat, stat_path
  forward prefetch, mkdir, mkdir_above, rename, remove
}

fn main_with_slow_reads() -> u8 {
  with Fs = SlowReads {} { main() }
}

fn file_of(count: Int) -> Text {
  "id,latitude,longitude,price,bedrooms\n" + List.filled_by(count, id => "{id},1,2,3,4\n").join("")
}

// A pause is long enough for one reload to end, and the other steps take almost no time.
type FeedStep = add_home | sighup | pause

test "a file is served just when a SIGHUP's reload read it, and it didn't change meanwhile" (
  steps: [FeedStep; 10],
) {
  scenarios.run(main_with_slow_reads, autostart: false, files: [("homes.csv", file_of(1))], () => {
    server = scenarios.start_command("--listen 127.0.0.1:8090 --listings homes.csv")
    scenarios.wait(read_time + 1s)
    udp_connect_to("web", 8090)

    // Each version of the file is known by its number of homes.
    var on_disk = 1, served = 1, being_read: Int? = none, is_reload_owed = false
    for step in steps[..] + [FeedStep.pause, :pause, :pause] {
      match step {
        :add_home => {
          on_disk += 1
          scenarios.write_file("homes.csv", file_of(on_disk))
        }
        :sighup => {
          server.signal(:hup)
          if being_read is none { being_read = on_disk } else { is_reload_owed = true }
        }
        :pause => {
          scenarios.wait(read_time)
          if being_read == on_disk { served = on_disk }
          being_read = if is_reload_owed { on_disk } else { none }
          is_reload_owed = false
        }
      }

      expect ask(Query {}).total == served
    }
  })
}

// A tower of four in Seattle, a house near it, and one in London.
const tower_file = """
  id,latitude,longitude,price,bedrooms
  7,47.6,-122.3,500000,2
  3,47.6,-122.3,500000,1
  9,47.6,-122.3,400000,0
  5,47.6,-122.3,900000,3
  2,47.7,-122.4,650000,3
  1,51.5,-0.1,800000,4

  """

const world = Query { width: 1280, height: 800 }
const seattle_box = (47.6, -122.4, 47.7, -122.3)

fn with_tower(scenario: fn()) { with_listings(tower_file, [], scenario) }

fn first_marker_of(map: Query) -> Opening { Opening { map, mark: ask(map).marks[0] } }

fn open(opening: Opening) -> Page { decode_page(send(opening.bytes())) }

test "opening a cluster or a pin lists its homes, and gives their box" {
  with_tower(() => {
    marks = ask(world).marks
    expect marks.map(mark => mark.count()) == [5, 1]

    cluster = Opening { map: world, mark: marks[0] }
    page = open(cluster)
    expect send(cluster.bytes()).size == 136 and page.status == 0 and page.before == 0
    expect page.box == seattle_box and page.ids() == [9, 3, 7, 2, 5]
    expect open(Opening { ..cluster, order: 1 }).ids() == [5, 2, 3, 7, 9]
    expect open(Opening { ..cluster, price: 500_000, id: 3 }) == page  // It's still the first.

    expect open(Opening { map: world, mark: marks[1] }) == Page {
      id: 7,
      status: 0,
      before: 0,
      box: (51.5, -0.1, 51.5, -0.1),
      homes: [Listing { place: (515_000_000, -1_000_000), id: 1, price: 800_000, bedrooms: 4 }],
    }
  })
}

fn expect_seattle_page(opening: Opening, ids: [u64], status: u8, before: u32) {
  page = open(opening)
  expect page.ids() == ids and page.status == status and page.before == before
  expect page.box == seattle_box
}

test "a page goes on after a price and an id, which needn't be a listing's" {
  with_tower(() => {
    pairs = Opening { ..first_marker_of(world), byte_limit: 73 }
    expect_seattle_page(pairs, [9, 3], status: 1, before: 0)
    expect_seattle_page(pairs.after(500_000, 3), [7, 2], status: 1, before: 2)
    expect_seattle_page(pairs.after(500_000, 4), [7, 2], status: 1, before: 2)
    expect_seattle_page(pairs.after(650_000, 2), [5], status: 0, before: 4)
    expect_seattle_page(pairs.after(900_000, 5), [], status: 0, before: 5)
    expect send(pairs.after(900_000, 5).bytes()).size == 31

    dearest_first = Opening { ..pairs, order: 1 }
    expect_seattle_page(dearest_first.after(500_000, 3), [7, 9], status: 0, before: 3)
  })
}

test "the map's byte limit decides which markers there are to open" {
  with_tower(() => {
    all = first_marker_of(Query { ..world, byte_limit: 36 })
    expect all.mark.count() == 6 and send(all.bytes()).size == 157
    expect open(all).ids() == [9, 3, 7, 2, 1, 5] and open(all).box == (47.6, -122.4, 51.5, -0.1)
    expect send(Opening { ..first_marker_of(world), map: all.map }.bytes()) == page_refusal(7)
  })
}

test "a home that's filtered out isn't listed, and doesn't stretch the box" {
  with_tower(() => {
    map = Query { ..world, min_bedrooms: 1, max_bedrooms: 2 }
    expect ask(map).marks.map(mark => mark.count()) == [2]
    page = open(first_marker_of(map))
    expect page.ids() == [3, 7] and page.box == (47.6, -122.3, 47.6, -122.3)
  })
}

test "a request for a page that makes no sense is refused, with the lowest status that applies" {
  with_tower(() => {
    good = first_marker_of(world)
    expect open(Opening { ..good, byte_limit: 52 }).ids() == [9]
    expect good.mark == :cluster(476_000_000, -1_223_000_000, 5, 400_000, 900_000)

    // Each fault is added to those before it.
    var bad = Opening { ..good, mark: :cluster(476_000_000, -1_223_000_000, 5, 400_000, 900_001) }
    expect send(bad.bytes()) == page_refusal(7)
    expect send(Opening { ..bad, start: 2 }.bytes()) == page_refusal(6)
    bad.order = 2
    expect send(bad.bytes()) == page_refusal(6)
    expect send(Opening { ..bad, map: Query { ..world, byte_limit: 8 } }.bytes()) == page_refusal(5)
    expect send(Opening { ..bad, byte_limit: 51 }.bytes()) == page_refusal(5)
    bad.byte_limit = 9
    expect send(bad.bytes()) == page_refusal(5)
    bad.map.width = 0
    expect send(bad.bytes()) == page_refusal(4)
    bad.map = Query { ..bad.map, min_price: 2, max_price: 1 }
    expect send(bad.bytes()) == page_refusal(3)
    bad.map = Query { ..bad.map, south: 1.0, north: 0.0 }
    expect send(bad.bytes()) == page_refusal(2)
    bad.byte_limit = 8
    expect send(bad.bytes()).is_empty()
  })
}

test "a request with the other kind's size, or a page limit under 9, gets no reply" {
  with_tower(() => {
    opening = first_marker_of(world)
    request = opening.bytes()
    expect send(request[..42]).is_empty() and send(request[..78]).is_empty()
    expect send(concat([request, "x"])).is_empty()
    expect send(concat(["MAP?", request[4..]])).is_empty()
    expect send(concat(["LST!", request[4..]])).is_empty()
    expect send(Opening { ..opening, byte_limit: 8 }.bytes()).is_empty()
    expect open(opening).homes.size == 5
  })
}

test "after a reload, a marker that changed is refused, and the new one goes on where it left off" {
  with_tower(() => {
    stale = first_marker_of(world)
    reload_config([("homes.csv", tower_file.replace("7,47.6,-122.3,500000,2\n", ""))])
    expect send(stale.bytes()) == page_refusal(7)

    fresh = first_marker_of(world)
    expect fresh.mark.count() == 4
    expect_seattle_page(fresh.after(500_000, 7), [2, 5], status: 0, before: 2)
  })
}

test "clients that open a cluster during a reload each get a page of one version of it" {
  with_tower(() => {
    opening = Opening { ..first_marker_of(world), byte_limit: 73 }
    for i in 0..3 { udp_connect_to("web-{i}", 8090) }

    // The cluster's bytes stay the same, and two of its homes change.
    renamed = tower_file.replace("\n7,", "\n17,").replace("\n3,", "\n13,")
    (pages, _) = simulate(
      only: [],
      () => tasks.all(
        () => tasks.map_index(3, i => {
          request = Opening { ..opening.after(400_000, 9), map: Query { ..world, id: u32(i) } }
          decode_page(write_bytes("web-{i}", request.bytes(), 10s).bytes())
        }),
        () => reload_config([("homes.csv", renamed)]),
      ),
    )
    expect pages.map(page => page.id) == [0, 1, 2]
    expect pages.all(page => page.ids() == [3, 7] or page.ids() == [13, 17])
    expect open(opening).ids() == [9, 13]
  })
}

test "a sender outside the allowed networks gets no page" {
  pin = Opening { map: world, mark: :pin(515_000_000, -1_000_000, 1, 800_000) }
  (network, size) = each(("10.0.0.0/8", 0), ("127.0.0.0/8", 52))
  with_listings(tower_file, ["--allow", network], () => { expect send(pin.bytes()).size == size })
}

// Homes 2 and 3 have no price.
const on_request_file = """
  id,latitude,longitude,price,bedrooms
  1,47.6,-122.3,500000,2
  2,51.5,-0.1,,4
  3,-33.9,151.2,0,3
  4,35.7,139.7,1,1

  """

fn with_on_request(scenario: fn()) { with_listings(on_request_file, [], scenario) }

// The id and price of each of a map's markers, which all have to be pins.
fn pins_on(map: Query) -> List<(u64, u32)> {
  ask(map).marks
    .map(mark => {
      :pin(_, _, id, price) = mark else panic("the homes are far apart")
      (id, price)
    })
    .sorted()
}

test "with no price filter, a home with no price has a pin, with a price of 0" {
  with_listings(on_request_file.replace(",,", each(",,", ",   ,", `,"",`)), [], () => {
    expect send(world.bytes()).size == 99 and ask(world).status == 0 and ask(world).total == 4
    expect pins_on(world) == [(1, 500_000), (2, 0), (3, 0), (4, 1)]
  })
}

test "any price filter leaves out a home with no price, even one that starts at 0" {
  with_on_request(() => {
    expect pins_on(Query { ..world, max_price: 4_294_967_294 }) == [(1, 500_000), (4, 1)]
    expect pins_on(Query { ..world, min_price: 1 }) == [(1, 500_000), (4, 1)]
    expect pins_on(Query { ..world, max_price: 300_000 }) == [(4, 1)]

    nothing = send(Query { ..world, max_price: 0 }.bytes())
    expect nothing.size == 15 and decode(nothing).status == 0 and decode(nothing).total == 0
  })
}

test "the view and the bedroom filter apply to a home with no price" {
  with_on_request(() => {
    expect pins_on(Query { ..world, min_bedrooms: 3 }) == [(2, 0), (3, 0)]
    expect ask(Query { ..world, min_bedrooms: 3, max_price: 900_000 }).total == 0
    expect pins_on(Query { ..world, south: 50.0, west: -1.0, north: 52.0, east: 1.0 }) == [(2, 0)]
  })
}

test "a cluster's range is of the homes that have a price, or 0 to 0 if none has" {
  with_on_request(() => {
    map = Query { ..world, byte_limit: 36 }
    expect ask(map).marks is [:cluster(_, _, 4, 1, 500_000)]
    expect ask(Query { ..map, min_bedrooms: 2 }).marks is [:cluster(_, _, 3, 500_000, 500_000)]
    expect ask(Query { ..map, min_bedrooms: 3 }).marks is [:cluster(_, _, 2, 0, 0)]
  })
}

const london_pin = Opening { map: world, mark: :pin(515_000_000, -1_000_000, 2, 0) }

test "the pin of a home with no price opens, unless a price filter is set" {
  with_on_request(() => {
    opening = Opening { ..london_pin, order: each(0, 1) }
    expect send(opening.bytes()).size == 52
    expect open(opening) == Page {
      id: 7,
      status: 0,
      before: 0,
      box: (51.5, -0.1, 51.5, -0.1),
      homes: [Listing { place: (515_000_000, -1_000_000), id: 2, price: 0, bedrooms: 4 }],
    }

    filtered = Opening { ..opening, map: Query { ..world, max_price: 900_000 } }
    expect send(filtered.bytes()) == page_refusal(7)
  })
}

test "homes with no price come last in both orders, and a page goes on after a price of 0" {
  with_on_request(() => {
    (order, ids): (u8, List<u64>) = each((0, [4, 1, 2, 3]), (1, [1, 4, 2, 3]))
    opening = Opening { ..first_marker_of(Query { ..world, byte_limit: 36 }), order }
    page = open(opening)
    expect page.ids() == ids
    for at, home in page.homes {
      next = open(opening.after(home.price, home.id))
      expect next.ids() == ids[at + 1..] and next.before == at + 1
    }

    expect open(opening.after(0, 0)).ids() == [2, 3]
  })
}

test "a reload can give a home a price, or take it away" {
  with_on_request(() => {
    reload_config([("homes.csv", on_request_file.replace(",,", ",800000,").replace("500000", ""))])
    expect pins_on(world) == [(1, 0), (2, 800_000), (3, 0), (4, 1)]
    expect pins_on(Query { ..world, max_price: 900_000 }) == [(2, 800_000), (4, 1)]
    expect send(london_pin.bytes()) == page_refusal(7)
  })
}

test "the server doesn't start with a bad price, blank bedrooms or no price column" {
  listings = each(
    on_request_file.replace(",,", ",POA,"),
    on_request_file.replace(",,", ",-1,"),
    on_request_file.replace(",,4", ",,"),
    "id,latitude,longitude,bedrooms\n2,51.5,-0.1,4\n",
  )
  scenarios.run(main, autostart: false, files: [("homes.csv", listings)], () => {
    result = run_command("--listen 127.0.0.1:8090 --listings homes.csv")
    expect result.exit_code == 2 and result.stdout.is_empty()
  })
}

test "the server doesn't start without good listings" {
  scenarios.run(main, autostart: false, files: [("bad.csv", "{one_home}oops\n")], () => {
    result = run_command("--listen 127.0.0.1:8090 --listings {each("bad.csv", "missing.csv")}")
    expect result.exit_code == 2 and result.stdout.is_empty()
  })
}

const three_homes = """
  id,latitude,longitude,bedrooms,price
  1,47.6,-122.3,2,500000
  2,51.5,-0.1,4,450000
  3,-33.9,151.2,3,700000

  """

fn three_homes_through(end: Str) -> Text { three_homes.cut_text(end).0 + end }

fn expect_three_homes(second_price: u32 = 450_000) {
  expect send(world.bytes()).size == 78 and ask(world).status == 0 and ask(world).total == 3
  expect pins_on(world) == [(1, 500_000), (2, second_price), (3, 700_000)]
}

fn expect_no_start(listings: [u8], reason: Str) {
  scenarios.run(main, autostart: false, files: [("homes.csv", listings)], () => {
    result = run_command("--listen 127.0.0.1:8090 --listings homes.csv")
    expect result.exit_code == 2 and result.stdout.is_empty() and result.stderr.contains(reason)
  })
}

fn expect_failed_reload(listings: [u8], reason: Str) {
  with_listings(three_homes, [], () => {
    since = checkpoint()
    reload_config([("homes.csv", listings)])
    expect since.log_lines() is [line]
      and line.starts_with("reload: failed")
      and line.contains(reason)
    expect_three_homes()
  })
}

test "a file without its last line break is rejected, at startup and on a reload" {
  listings: List<u8> = each(
    concat([three_homes_through(",4,45")]),
    concat([three_homes_through(",4,")]),
    concat([three_homes_through("700000")]),
    concat([three_homes_through("700000"), "\r"]),
    concat([three_homes_through("id,lat")]),
    concat([three_homes, "€".bytes[..2]]),
  )
  reason = "lacks its last line break, and may be cut short"
  if each(true, false) {
    expect_no_start(listings, reason)
  } else {
    expect_failed_reload(listings, reason)
  }
}

test "a file may have CRLF line endings, or a blank line at its end" {
  with_listings(
    each(three_homes.replace("\n", "\r\n"), "{three_homes}\n"),
    [],
    () => expect_three_homes(),
  )
}

test "a reload logs its number of homes, since a cut between rows can't be seen" {
  (listings, total, logged): (Text, u32, Str) = each(
    (three_homes_through("450000\n"), 2, "reload: serving 2 homes"),
    (three_homes_through("500000\n"), 1, "reload: serving 1 home"),
    (file_of(1000), 1000, "reload: serving 1000 homes"),
  )
  with_listings(three_homes, [], () => {
    since = checkpoint()
    reload_config([("homes.csv", listings)])
    expect since.log_lines() == [logged, "reload: done"] and ask(world).total == total
    if total == 2 { expect send(world.bytes()).size == 57 }
  })
}

test "a reload that finds no homes fails" {
  expect_failed_reload(three_homes_through("price\n") + each("", "\n", "\r\n"), "has no homes")
}

test "a reload of a file of no bytes fails, for whichever reason" { expect_failed_reload([], "") }

test "the server may start with no homes, and a reload has to bring some" {
  with_listings(three_homes_through("price\n"), [], () => {
    expect send(world.bytes()).size == 15 and ask(world).status == 0 and ask(world).total == 0

    since = checkpoint()
    reload_config([])
    expect since.was_logged("has no homes") and not since.was_logged("reload: serving")

    reload_config([("homes.csv", three_homes)])
    expect_three_homes()
  })
}

test "a price may be zero in any form, or a whole number with a point and zeros" {
  (cell, price): (Str, u32) = each(
    ("0.000", 0),
    ("-0.000", 0),
    ("0.", 0),
    ("0e0", 0),
    ("0e5", 0),
    ("0E-8", 0),
    ("450000.000", 450_000),
    ("450000.", 450_000),
    ("4.5e+05", 450_000),
    ("1000.000", 1000),
    ("450.00", 450),
    ("+450000.00", 450_000),
    ("4294967295.000", 4_294_967_295),
  )
  with_listings(three_homes.replace("450000", cell), [], () => expect_three_homes(price))
}

test "the server doesn't start with a price that may mean thousands, or isn't a whole one" {
  cell = each(
    "450.000",
    "1.000",
    "999.000",
    "1.250.000",
    "450000.001",
    "4294967296.000",
    "-450000.000",
    "+450000.000",
    "4.50E+05",
    ".",
    "e0",
  )
  expect_no_start(three_homes.replace("450000", cell), "price: must be")
}

test "a shutdown is prompt and clean" {
  with_server(() => {
    since = checkpoint()
    send_sigterm()
    expect since.exit_codes() == [0] and checkpoint().at - since.at < 1000
  })
}

// Work takes no time in a simulation, so the time goes on fetching the listings.
shared type SlowListings { delay: Duration }

SlowListings is Listings {
  fn tree(edit self) -> Tree {
    Sim.delay(replace(edit @delay, 0s).ms())
    Tree.new([])
  }

  fn replace(edit self, take _tree: NonEmptyTree) {}
}

fn serve_slowly(delay: Duration) -> u8 {
  socket = net.listen_udp("127.0.0.1", 8090) catch _ { return 1 }
  with Listings = SlowListings { delay } {
    if serve(socket, []) { 0 } else { 1 }
  }
}

test "a request is dropped and logged if it takes two seconds, and the next is answered" {
  (delay, is_dropped) = each((1900ms, false), (2100ms, true))
  scenarios.run(
    () => serve_slowly(delay),
    () => {
      udp_connect_to("web", 8090)
      since = checkpoint()
      expect write_bytes("web", Query {}.bytes(), 10s).bytes().is_empty() == is_dropped
      expect since.log_lines()
        == if is_dropped { ["dropped a request: too busy to answer in time"] } else { [] }
      expect ask(Query {}).total == 0
    },
  )
}

test "a request for a page is dropped and logged if it takes two seconds" {
  request = Opening { map: world, mark: :pin(0, 0, 1, 1) }.bytes()
  scenarios.run(
    () => serve_slowly(2100ms),
    () => {
      udp_connect_to("web", 8090)
      since = checkpoint()
      expect write_bytes("web", request, 10s).bytes().is_empty()
      expect since.log_lines() == ["dropped a request: too busy to answer in time"]
      expect send(request) == page_refusal(7)
    },
  )
}

test "junk isn't logged as a dropped request, however busy the server is" {
  request = Query {}.bytes()
  junk: List<u8> = each(concat(["x"]), concat([request, "x"]), concat(["MAP!", request[4..]]))
  scenarios.run(
    () => serve_slowly(2100ms),
    () => {
      udp_connect_to("web", 8090)
      since = checkpoint()
      expect write_bytes("web", junk, 10s).bytes().is_empty()
      expect since.log_lines().is_empty()
    },
  )
}

// No reply can be sent, so a request that's taken up stays in progress.
type StuckReplies {}

StuckReplies is Datagrams {
  fn reply_from(
    self,
    _socket: net.Socket,
    _to: net.Peer,
    _at: net.Peer,
    _bytes: [u8],
  ) -> Datagrams.reply_from {
    _ = tasks.sleep(forever)
    :timed_out
  }

  forward open, set_option, get_option, bind, connect, listen, accept, local_address, accept_sender
  forward set_permissions, join_multicast, leave_multicast, send, send_path, receive, receive_local
}

fn serve_without_replying() -> u8 {
  socket = net.listen_udp("127.0.0.1", 8090) catch _ { return 1 }
  with Listings = Loaded { current: Tree.new([]) }, Datagrams = StuckReplies {} {
    if serve(socket, []) { 0 } else { 1 }
  }
}

test "of 5,000 requests that can't finish, 4,096 are taken up until the first one ends" {
  scenarios.run(serve_without_replying, () => {
    udp_connect_to("web", 8090)

    // They come in batches, since a simulated socket's buffer holds only 256.
    for _ in 0..50 {
      _ = tasks.map_index(100, _ => write_bytes("web", Query {}.bytes(), 1ms))
    }

    scenarios.wait(1s)
    expect Listings.tree.calls.size == 4096

    // Sending gives up after ten seconds, and those in the buffer get their turn.
    scenarios.wait(10s)
    expect Listings.tree.calls.size > 4096
  })
}
