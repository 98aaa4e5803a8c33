// What the scenes share. A scene runs the real main on a simulated network and clock.
import server/scenarios { run_command, udp_connect_to, write_bytes }
import ./client { Opening, Page, Query, Summary, decode_map, decode_page, world }
import ./main

pub const header = "id,latitude,longitude,bedrooms,price\n"

pub const three_homes = """
  id,latitude,longitude,bedrooms,price
  1,47.6,-122.3,2,500000
  2,51.5,-0.1,4,450000
  3,-33.9,151.2,3,700000

  """

pub const usual_flags = "--listen 127.0.0.1:8090 --listings homes.csv"

// Starts the server on these listings, and connects a client that's named "web".
pub fn with_server(listings: Str, allow: [Str] = [], scene: fn()) {
  var settings = usual_flags.words().list()
  for network in allow { settings.extend(["--allow", network]) }

  scenarios.run(main.main, settings: settings, files: [("homes.csv", listings)], () => {
    udp_connect_to("web", 8090)
    scene()
  })
}

pub fn expect_no_start(listings: [u8], reason: Str, flags: Str = usual_flags) {
  scenarios.run(main.main, autostart: false, files: [("homes.csv", listings)], () => {
    result = run_command(flags)
    expect result.exit_code == 2 and result.stdout.is_empty() and result.stderr.contains(reason)
  })
}

// Returns the reply, which is empty if there was none.
pub fn send(datagram: [u8]) -> List<u8> { write_bytes("web", datagram, 1s).bytes() }

pub fn ask(query: Query) -> Summary { decode_map(send(query.bytes())) }

pub fn open(opening: Opening) -> Page { decode_page(send(opening.bytes())) }

pub fn first_marker_of(map: Query) -> Opening { Opening { map, mark: ask(map).marks[0] } }

// The id and price of each of a map's markers, which all have to be pins.
pub fn pins_on(map: Query) -> List<(u64, u32)> {
  ask(map).marks
    .map(mark => {
      :pin(_, _, id, price) = mark else panic("the homes are far apart")
      (id, price)
    })
    .sorted()
}

pub fn expect_three_homes(second_price: u32 = 450_000) {
  expect send(world.bytes()).size == 78 and ask(world).status == 0 and ask(world).total == 3
  expect ask(world).marks == [
    :pin(476_000_000, -1_223_000_000, 1, 500_000),
    :pin(-339_000_000, 1_512_000_000, 3, 700_000),
    :pin(515_000_000, -1_000_000, 2, second_price),
  ]
}
