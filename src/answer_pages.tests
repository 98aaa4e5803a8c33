import random
import ./client { Listing, Mark, Opening, decode_page, world }
import ./home { Price }
import ./homes { home_at, homes_at_degrees }
import ./samples { Level, SampleHome, homes_from }
import ./towns { Region }

fn page_for(opening: Opening, tree: Tree) -> client.Page {
  decode_page(reply_to(opening.bytes(), tree) else panic("it's a request"))
}

test "a box across the 180th meridian runs from the first home in view to the last" {
  tree = Tree.new(homes_at_degrees([(0, 179), (1, 180), (2, -180), (3, -179)]))
  ((south, west, north, east), count, box) = each(
    ((-10.0, 170.0, 10.0, -170.0), 4, (0.0, 179.0, 3.0, -179.0)),
    ((-90.0, -180.0, 90.0, 180.0), 4, (0.0, -180.0, 3.0, 180.0)),
    ((1.0, 170.0, 2.0, -170.0), 2, (1.0, 180.0, 2.0, -180.0)),
  )
  map = client.Query { ..one_marker, south, west, north, east }
  [mark] = map_for(map, tree).marks else panic("one marker fits")
  expect mark.count() == count and page_for(Opening { map, mark }, tree).box == box
}

// A plain model of a marker's box. Those at 180 go first if they're as far east as those at -180.
fn box_around(homes: [Listing], map: client.Query) -> (F64, F64, F64, F64) {
  latitudes = homes.map(home => F64(home.place.0) / 1e7).sorted()
  longitudes = homes
    .map(home => Int(home.place.1))
    .sorted_by(longitude => (map.east_of_edge(longitude), -longitude))
    .map(longitude => F64(longitude) / 1e7)
  (latitudes[0], longitudes[0], latitudes[homes.size - 1], longitudes[homes.size - 1])
}

// Reads a marker's pages in turn, and expects the same bytes from both trees.
fn read_pages(first: Opening, tree: Tree, shuffled: Tree) -> List<Listing> {
  var opening = first, homes = List<Listing>(), boxes = List<(F64, F64, F64, F64)>()
  loop {
    reply = reply_to(opening.bytes(), tree) else panic("it's a request")
    expect reply.size <= opening.byte_limit and reply_to(opening.bytes(), shuffled) == reply
    page = decode_page(reply)
    expect page.id == opening.map.id and page.before == homes.size
    homes.extend(page.homes)
    boxes.push(page.box)
    if page.status == 0 { break }

    expect page.status == 1 and reply.size + 21 > min(opening.byte_limit, 65_507)
    expect homes.size < opening.mark.count()
    last = page.homes[page.homes.size - 1]
    opening = opening.after(last.price, last.id)
  }

  box = box_around(homes, first.map)
  expect boxes.all(each_box => each_box == box)

  (south, west, north, east) = box
  zoomed = client.Query { ..first.map, south, west, north, east }
  expect homes.all(home => zoomed.wants(home.place, home.price, home.bedrooms))
  homes
}

fn expect_described(homes: [Listing], mark: Mark) {
  prices = homes.map(home => home.price).filter(price => price > 0)
  expect homes.size == mark.count() and homes.any(home => home.place == mark.place())
  match mark {
    :pin(_, _, id, price) => expect homes[0].id == id and homes[0].price == price
    :cluster(_, _, _, low, high) => expect (low, high) == (prices.min() else 0, prices.max() else 0)
  }
}

// Pages through every marker of the region's map.
fn expect_each_home_listed_once(region: Region, leaf_size: Size, order: u8, byte_limit: u16) {
  var rng = random.new(2), rows = region.homes
  tree = Tree.new(rows, leaf_size)
  rng.shuffle(edit rows)
  shuffled = Tree.new(rows, leaf_size)

  var listed = List<Listing>()
  for mark in map_for(region.query, tree).marks {
    homes = read_pages(Opening { map: region.query, mark, order, byte_limit }, tree, shuffled)
    expect_described(homes, mark)
    direction = if order == 0 { 1 } else { -1 }
    expect homes.map(home => (home.price == 0, direction * Int(home.price), home.id)).is_sorted()
    listed.extend(homes)
  }

  expect listed.sorted_by(home => home.id) == wanted_homes(region).map(home => Listing {
    place: (home.latitude, home.longitude),
    id: home.id,
    price: home.price else 0,
    bedrooms: home.bedrooms,
  })
}

test "at any zoom, the markers' pages list each wanted home once, in order, and inside its box" (
  seed: u32,
  leaf_size: Level,
  is_dearest_first: Bool,
) {
  var rng = random.new(seed), region = Region.from_seed(seed)
  region.query.byte_limit = u16(36 + rng.below(300))
  order: u8 = if is_dearest_first { 1 } else { 0 }
  expect_each_home_listed_once(region, leaf_size.pow(3), order, u16(52 + rng.below(400)))
}

// The tower is in London, and many of its homes have the same price.
fn towns_and_tower() -> List<Home> {
  var rng = random.new(1)
  homes_in_towns(edit rng) + List.filled_by(4000, i => {
    price = Price.of(rng.below(100) * 10_000)
    home_at(515_000_000, -1_000_000, id: 2000 + i, price, bedrooms: rng.below(6))
  })
}

test "the pages of a few towns and a tower list each home once, whatever the rows' order" {
  view = each(
    world,
    client.Query { ..one_marker, west: -100.0, east: -110.0 },
    client.Query { south: 39.0, west: -89.0, north: 43.0, east: -72.0 },
  )
  query = each(view, client.Query { ..view, min_price: 200_000, min_bedrooms: 2 })
  expect_each_home_listed_once(Region { homes: towns_and_tower(), query }, 64, each(0, 1), 6000)
}

test "a tower's page holds as many homes as fit its limit and one datagram" {
  tree = Tree.new(towns_and_tower())
  mark = map_for(world, tree).marks.first_where(each_mark => each_mark.count() == 4000)
    else panic("the tower is far from the towns")
  for (byte_limit, count, size) in [(72, 1, 52), (1200, 55, 1186), (65_535, 3117, 65_488)] {
    reply = reply_to(Opening { map: world, mark, byte_limit: u16(byte_limit) }.bytes(), tree)
      else panic("it's a request")
    expect reply.size == size and decode_page(reply).homes.size == count and reply[8] == 1
  }
}

test "whatever is changed in a request for a page, its reply is within its limit" (
  samples: List<SampleHome>,
  changes: List<(u8, u8)>,
) {
  tree = Tree.new(homes_from(samples), 2)
  mark = map_for(one_marker, tree).marks.first() else :pin(0, 0, 0, 0)
  var request = Opening { map: one_marker, mark }.bytes()
  for (at, byte) in changes { request[78 - at % 75] = byte }

  byte_limit = request.be16(77) else panic("a request ends with its limit")
  reply = reply_to(request, tree)
  expect (reply is none) == (byte_limit < 9)
  expect (reply?.size else 0) <= byte_limit
}
