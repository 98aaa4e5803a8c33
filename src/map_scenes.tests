// The maps that a client gets from the running server.
import sim
import tasks
import server/scenarios { udp_connect_to, write_bytes }
import ./client { Query, decode_map, map_refusal, world }
import ./scenes { ask, pins_on, send, three_homes, with_server }

with scenarios

// Three homes in Seattle, one in London, and two in Fiji on either side of the 180th meridian.
const six_homes = """
  id,latitude,longitude,price,bedrooms
  1,47.60,-122.33,500000,1
  2,47.62,-122.35,750000,2
  3,47.68,-122.30,990000,4
  4,51.50,-0.12,1200000,2
  5,-16.80,179.90,200000,3
  6,-16.70,-179.90,300000,3

  """

const seattle = Query { south: 47.5, west: -122.5, north: 47.7, east: -122.2 }

test "the total counts the homes that are in view and pass the filters" {
  with_server(six_homes, () => {
    expect ask(Query {}).total == 6
    expect ask(seattle).total == 3
    expect ask(Query { ..seattle, min_price: 750_000, max_price: 990_000 }).total == 2
    expect ask(Query { ..seattle, min_price: 750_001, max_price: 989_999 }).total == 0
    expect ask(Query { min_bedrooms: 2, max_bedrooms: 3 }).total == 4
  })
}

test "a view includes its edges, and may cross the 180th meridian" {
  with_server(six_homes, () => {
    expect ask(Query { south: 47.6, west: -122.35, north: 47.62, east: -122.33 }).total == 2
    expect ask(Query { south: 51.5, west: -0.12, north: 51.5, east: -0.12 }).total == 1
    expect ask(Query { west: 179.9, east: -179.9 }).total == 2
  })
}

test "a view whose west is its east has no width, and one that ends just short is a full turn" {
  with_server(three_homes, () => {
    meridian = send(Query { ..world, west: -0.1, east: -0.1 }.bytes())
    expect meridian.size == 36
    expect decode_map(meridian).marks == [:pin(515_000_000, -1_000_000, 2, 450_000)]

    nothing = send(Query { ..world, west: 180.0, east: -180.0 }.bytes())
    expect nothing.size == 15 and decode_map(nothing).status == 0 and decode_map(nothing).total == 0

    full_turn = Query { ..world, west: 90.0, east: 89.9999999 }
    expect send(full_turn.bytes()).size == 78
    expect pins_on(full_turn) == [(1, 500_000), (2, 450_000), (3, 700_000)]
  })
}

test "a town is a cluster from afar, and pins from close by" {
  with_server(six_homes, () => {
    expect ask(Query { south: 0.0 }).marks == [
      :cluster(476_200_000, -1_223_500_000, 3, 500_000, 990_000),
      :pin(515_000_000, -1_200_000, 4, 1_200_000),
    ]
    expect ask(seattle).marks == [
      :pin(476_200_000, -1_223_500_000, 2, 750_000),
      :pin(476_800_000, -1_223_000_000, 3, 990_000),
      :pin(476_000_000, -1_223_300_000, 1, 500_000),
    ]
  })
}

test "a home that's filtered out doesn't stretch a cluster's prices" {
  with_server(six_homes, () => {
    expect ask(Query { west: -130.0, east: -10.0, min_bedrooms: 2 }).marks
      == [:cluster(476_200_000, -1_223_500_000, 2, 750_000, 990_000)]
  })
}

test "a smaller byte limit gives fewer markers for the same total" {
  with_server(six_homes, () => {
    for (byte_limit, marker_count, status) in [(78, 3, 0), (77, 2, 1), (57, 2, 1), (36, 1, 1)] {
      summary = ask(Query { ..seattle, byte_limit: u16(byte_limit) })
      expect summary.total == 3 and summary.marks.size == marker_count and summary.status == status
    }
  })
}

test "clients that ask at once each get their own answer" {
  with_server(six_homes, () => {
    for i in 0..4 { udp_connect_to("web-{i}", 8090) }
    summaries = simulate(only: [], () => tasks.map_index(4, i => {
      query = Query { id: u32(0xa1b2_c3d0 + i), min_bedrooms: u8(i + 1) }
      decode_map(write_bytes("web-{i}", query.bytes(), 10s).bytes())
    }))

    expect summaries.map(summary => (Int(summary.id), Int(summary.total)))
      == [(0xa1b2_c3d0, 6), (0xa1b2_c3d1, 5), (0xa1b2_c3d2, 3), (0xa1b2_c3d3, 1)]
  })
}

test "a request that makes no sense is refused, with the reason" {
  with_server(six_homes, () => {
    expect send(Query { south: 1.0, north: 0.0 }.bytes()) == map_refusal(2)
    expect send(Query { north: 90.1 }.bytes()) == map_refusal(2)
    expect send(Query { west: -180.1 }.bytes()) == map_refusal(2)
    expect send(Query { min_price: 2, max_price: 1 }.bytes()) == map_refusal(3)
    expect send(Query { min_bedrooms: 2, max_bedrooms: 1 }.bytes()) == map_refusal(3)
    expect send(Query { width: 0 }.bytes()) == map_refusal(4)
    expect send(Query { height: 0 }.bytes()) == map_refusal(4)
    expect send(Query { marker_size: 0 }.bytes()) == map_refusal(4)
    expect send(Query { byte_limit: 35 }.bytes()) == map_refusal(5)
  })
}
