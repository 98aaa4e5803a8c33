import random
import ./client { decode_map, map_refusal, world }
import ./home { Price }
import ./homes { degree, home_at, homes_at_degrees }
import ./samples { Level, SampleHome, homes_from }
import ./towns { Region }

// A square of homes, one degree apart.
fn square_of_homes(side: Size) -> Tree {
  Tree.new(List.filled_by(side * side, i => {
    home_at(i / side * degree, i % side * degree, id: i, price: Price.of(i))
  }))
}

test "at every byte limit, the reply fits, is as full as it can be, and has the same total" {
  tree = square_of_homes(5)
  for byte_limit in 0..600 {
    reply = reply_to(client.Query { marker_size: 1, byte_limit: u16(byte_limit) }.bytes(), tree)
    match byte_limit {
      0..=8 => expect reply is none
      9..=35 => expect reply == map_refusal(5)
      else => {
        bytes = reply else panic("there's room for a marker")
        summary = decode_map(bytes)
        expect bytes.size <= byte_limit and summary.total == 25
        expect summary.marks.size == 25 or bytes.size + 21 > byte_limit
      }
    }
  }
}

test "a limit beyond UDP's own still gets one datagram" {
  query = client.Query { marker_size: 1, byte_limit: 65_535 }
  reply = reply_to(query.bytes(), square_of_homes(60)) else panic("it's a request")
  expect 65_507 - 21 < reply.size <= 65_507 and decode_map(reply).total == 3600
}

test "a view with no homes gets no markers" {
  reply = reply_to(client.Query {}.bytes(), Tree.new([])) else panic("it's a request")
  expect decode_map(reply) == client.Summary { id: 7, status: 0, total: 0, marks: [] }
}

test "an answer and a refusal both repeat all four bytes of the request's id" {
  id: u32 = each(0, 0x0102_0304, 0xfedc_ba98, 0xffff_ffff)
  request = client.Query { id, byte_limit: each(1200, 35) }.bytes()
  reply = reply_to(request, square_of_homes(2)) else panic("it's a request")
  expect reply[4..8] == id.be_bytes()
}

test "whatever is changed in a request, its reply is within its limit" (
  samples: List<SampleHome>,
  changes: List<(u8, u8)>,
) {
  var request = client.Query {}.bytes()
  for (at, byte) in changes { request[4 + at % 38] = byte }

  byte_limit = request.be16(40) else panic("a request ends with its limit")
  reply = reply_to(request, Tree.new(homes_from(samples), 2))
  expect (reply is none) == (byte_limit < 9)
  expect (reply?.size else 0) <= byte_limit
}

test "a view that ends on the 180th meridian has the homes on it, however either is written" {
  tree = Tree.new([
    home_at(-168_000_000, 1_800_000_000, id: 1, price: 100),
    home_at(-168_000_000, -1_800_000_000, id: 2, price: 200),
  ])
  edge = each(180.0, -180.0)
  (west, east) = each((170.0, edge), (edge, -170.0), (edge, edge))
  marks = map_for(client.Query { west, east }, tree).marks
  expect marks is [:cluster(-168_000_000, _, 2, 100, 200)]
}

test "in a wide view across the 180th meridian, the more spread-out pair is opened first" {
  // The first two are drawn 182 pixels apart, and the other two 212.
  tree = Tree.new(homes_at_degrees([(0, 1), (0, 179), (50, -179), (-50, -1)]))
  query = client.Query { west: 90.0, east: 80.0, width: 350, height: 360, byte_limit: 78 }
  expect map_for(query, tree).marks.map(mark => mark.count()) == [1, 2, 1]
}

test "at any zoom, markers are at wanted homes and apart, and a lone home has its pin" (
  seed: u32,
  leaf_size: Level,
) {
  region = Region.from_seed(seed)
  summary = map_for(region.query, Tree.new(region.homes, leaf_size * leaf_size))
  wanted = wanted_homes(region)
  expect summary.id == region.query.id and summary.status == 0 and summary.total == wanted.size

  homes_at = wanted.map(home => (i32(home.latitude), i32(home.longitude)))
  marks_at = summary.marks.map(mark => mark.place())
  expect marks_at.all(place => homes_at.has(place))
  expect not region.query.are_alone(marks_at).has(false)
  for i, is_alone in region.query.are_alone(homes_at) {
    Home { id, latitude, longitude, price, .. } = wanted[i]
    if is_alone {
      expect summary.marks.has(:pin(latitude, longitude, id, price else 0))
    }
  }
}

test "at any zoom, a smaller limit keeps the total and the first of the same places" (
  seed: u32,
  leaf_size: Level,
) {
  region = Region.from_seed(seed)
  tree = Tree.new(region.homes, leaf_size * leaf_size)
  full = map_for(region.query, tree)
  places = full.marks.map(mark => mark.place())
  for room in [1, 2, places.size / 2, places.size - 1, places.size].filter(room => room >= 1) {
    limited = map_for(client.Query { ..region.query, byte_limit: u16(15 + 21 * room) }, tree)
    expect limited.total == full.total
    expect limited.marks.map(mark => mark.place()) == places.first_items(room)
    expect limited.status == if room < places.size { 1 } else { 0 }
  }
}

// A home overlaps its group's anchor, and that overlaps the marker.
test "with all the detail, no home is two markers' widths from the nearest marker" (seed: u32) {
  region = Region.from_seed(seed)
  Region { homes, query } = region
  marks = map_for(query, Tree.new(homes)).marks
  for home in wanted_homes(region) {
    place = (i32(home.latitude), i32(home.longitude))
    expect marks.any(mark => query.pixels_between(place, mark.place()) < 2 * query.marker_size)
  }
}

test "one home in London and 63 in Seattle are drawn in Seattle" {
  london = home_at(515_000_000, -1_000_000, id: 1, price: 900_000)
  seattle = List.filled_by(63, i => {
    home_at(476_001_000 + i * 1000, -1_223_000_000, id: i + 2, price: 500_000)
  })

  tree = Tree.new([london] + seattle)
  expect map_for(one_marker, tree).marks
    == [:cluster(476_001_000, -1_223_000_000, 64, 500_000, 900_000)]

  both = map_for(client.Query { ..world, byte_limit: 57 }, tree)
  expect both.status == 0
    and both.marks == [
      :cluster(476_001_000, -1_223_000_000, 63, 500_000, 500_000),
      :pin(515_000_000, -1_000_000, 1, 900_000),
    ]
}

// Each home is a latitude, a longitude and its bedrooms. Returns the latitude, the longitude and
// the count of their one cluster. Places are in degrees.
fn cluster_of(rows: [(Int, Int, Int)], min_bedrooms: u8 = 0) -> (Int, Int, Int) {
  tree = Tree.new(List.filled_by(rows.size, i => {
    home_at(rows[i].0 * degree, rows[i].1 * degree, id: i, bedrooms: rows[i].2)
  }))

  [mark] =
    map_for(client.Query { ..one_marker, min_bedrooms }, tree).marks else panic("one marker fits")
  (Int(mark.place().0) / degree, Int(mark.place().1) / degree, mark.count())
}

test "a home that's filtered out doesn't count toward where a cluster is drawn" {
  rows = [(0, 2, 3), (0, 10, 3), (0, 9, 3), (0, 1, 2), (0, 0, 2)]
  expect cluster_of(rows) == (0, 0, 5)
  expect cluster_of(rows, min_bedrooms: 3) == (0, 9, 3)
}

test "each home of a tower counts toward where a cluster is drawn" {
  expect cluster_of([(0, 0, 1), (0, 1, 1), (0, 10, 1), (0, 10, 1), (0, 10, 1)]) == (0, 10, 5)
}

test "on a tie, a cluster is drawn in the half with the lower latitudes or longitudes" {
  expect cluster_of([(1, 0, 1), (0, 0, 1)]) == (0, 0, 2)
  expect cluster_of([(0, 1, 1), (0, 0, 1)]) == (0, 0, 2)
}

test "2,000 homes in a few towns give the same bytes when their rows are shuffled" {
  var rng = random.new(1)
  var homes = homes_in_towns(edit rng)
  listed = Tree.new(homes)
  rng.shuffle(edit homes)
  shuffled = Tree.new(homes)
  country = client.Query { ..world, south: 22.0, west: -127.0, north: 51.0, east: -66.0 }
  view = each(world, country, client.Query { ..country, marker_size: 1 })
  query = each(view, client.Query { ..view, min_price: 200_000, min_bedrooms: 2 })
  request = client.Query { ..query, byte_limit: each(36, 1200, 65_535) }.bytes()
  expect reply_to(request, listed) is some(reply) and reply_to(request, shuffled) == reply
}

test "at any zoom, the order of the listings never changes a reply" (seed: u32, leaf_size: Level) {
  region = Region.from_seed(seed)
  var rng = random.new(seed), homes = region.homes

  // Some homes move in with others, to make towers.
  for _ in 0..rng.below(homes.size) {
    (mover, host) = (rng.below(homes.size), homes[rng.below(homes.size)])
    homes[mover] = Home { ..homes[mover], latitude: host.latitude, longitude: host.longitude }
  }

  listed = Tree.new(homes, leaf_size.pow(3))
  rng.shuffle(edit homes)
  shuffled = Tree.new(homes, leaf_size.pow(3))
  for byte_limit in [36, 36 + rng.below(1200), 65_535] {
    request = client.Query { ..region.query, byte_limit: u16(byte_limit) }.bytes()
    expect reply_to(request, shuffled) == reply_to(request, listed)
  }
}
