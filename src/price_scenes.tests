// How the running server treats prices on request, and the ways of writing a price.
import server/scenarios { reload_config }
import ./client { Listing, Opening, Page, Query, decode_map, page_refusal, world }
import ./scenes {
  ask, expect_no_start, expect_three_homes, first_marker_of, open, pins_on, send, three_homes,
  with_server,
}

with scenarios

// Homes 2 and 3 are on request.
const two_on_request = """
  id,latitude,longitude,price,bedrooms
  1,47.6,-122.3,500000,2
  2,51.5,-0.1,,4
  3,-33.9,151.2,0,3
  4,35.7,139.7,1,1

  """

test "with no price filter, a home on request has a pin, with a price of 0" {
  with_server(two_on_request.replace(",,", each(",,", ",   ,", `,"",`)), () => {
    expect send(world.bytes()).size == 99 and ask(world).status == 0 and ask(world).total == 4
    expect pins_on(world) == [(1, 500_000), (2, 0), (3, 0), (4, 1)]
  })
}

test "any price filter leaves out a home on request, even one that starts at 0" {
  with_server(two_on_request, () => {
    expect pins_on(Query { ..world, max_price: 4_294_967_294 }) == [(1, 500_000), (4, 1)]
    expect pins_on(Query { ..world, min_price: 1 }) == [(1, 500_000), (4, 1)]
    expect pins_on(Query { ..world, max_price: 300_000 }) == [(4, 1)]

    nothing = send(Query { ..world, max_price: 0 }.bytes())
    expect nothing.size == 15 and decode_map(nothing).status == 0 and decode_map(nothing).total == 0
  })
}

test "the view and the bedroom filter apply to a home on request" {
  with_server(two_on_request, () => {
    expect pins_on(Query { ..world, min_bedrooms: 3 }) == [(2, 0), (3, 0)]
    expect ask(Query { ..world, min_bedrooms: 3, max_price: 900_000 }).total == 0
    expect pins_on(Query { ..world, south: 50.0, west: -1.0, north: 52.0, east: 1.0 }) == [(2, 0)]
  })
}

test "a cluster's range is of the homes that have a price, or 0 to 0 if all are on request" {
  with_server(two_on_request, () => {
    map = Query { ..world, byte_limit: 36 }
    expect ask(map).marks is [:cluster(_, _, 4, 1, 500_000)]
    expect ask(Query { ..map, min_bedrooms: 2 }).marks is [:cluster(_, _, 3, 500_000, 500_000)]
    expect ask(Query { ..map, min_bedrooms: 3 }).marks is [:cluster(_, _, 2, 0, 0)]
  })
}

const london_pin = Opening { map: world, mark: :pin(515_000_000, -1_000_000, 2, 0) }

test "the pin of a home on request opens, unless a price filter is set" {
  with_server(two_on_request, () => {
    opening = Opening { ..london_pin, order: each(0, 1) }
    expect send(opening.bytes()).size == 52
    expect open(opening) == Page {
      id: 7,
      status: 0,
      before: 0,
      box: (51.5, -0.1, 51.5, -0.1),
      homes: [Listing { place: (515_000_000, -1_000_000), id: 2, price: 0, bedrooms: 4 }],
    }

    filtered = Opening { ..opening, map: Query { ..world, max_price: 900_000 } }
    expect send(filtered.bytes()) == page_refusal(7)
  })
}

test "homes on request come last in both orders, and a page goes on after a price of 0" {
  with_server(two_on_request, () => {
    (order, ids): (u8, List<u64>) = each((0, [4, 1, 2, 3]), (1, [1, 4, 2, 3]))
    opening = Opening { ..first_marker_of(Query { ..world, byte_limit: 36 }), order }
    page = open(opening)
    expect page.ids() == ids
    for at, home in page.homes {
      next = open(opening.after(home.price, home.id))
      expect next.ids() == ids[at + 1..] and next.before == at + 1
    }

    expect open(opening.after(0, 0)).ids() == [2, 3]
  })
}

test "a reload can give a home a price, or take it away" {
  with_server(two_on_request, () => {
    reload_config([("homes.csv", two_on_request.replace(",,", ",800000,").replace("500000", ""))])
    expect pins_on(world) == [(1, 0), (2, 800_000), (3, 0), (4, 1)]
    expect pins_on(Query { ..world, max_price: 900_000 }) == [(2, 800_000), (4, 1)]
    expect send(london_pin.bytes()) == page_refusal(7)
  })
}

test "the server doesn't start with a bad price, blank bedrooms or no price column" {
  (listings, reason): (Text, Str) = each(
    (two_on_request.replace(",,", ",POA,"), "price: must be"),
    (two_on_request.replace(",,", ",-1,"), "price: must be"),
    (two_on_request.replace(",,4", ",,"), "bedrooms: "),
    ("id,latitude,longitude,bedrooms\n2,51.5,-0.1,4\n", "there's no column named price"),
  )
  expect_no_start(listings, reason)
}

test "a price may be zero in any form, or a whole number with a point and zeros" {
  (cell, price): (Str, u32) = each(
    ("0.000", 0),
    ("-0.000", 0),
    ("0.", 0),
    ("0e0", 0),
    ("0e5", 0),
    ("0E-8", 0),
    ("450000.000", 450_000),
    ("450000.", 450_000),
    ("4.5e+05", 450_000),
    ("1000.000", 1000),
    ("450.00", 450),
    ("+450000.00", 450_000),
    ("4294967295.000", 4_294_967_295),
  )
  with_server(three_homes.replace("450000", cell), () => expect_three_homes(price))
}

test "the server doesn't start with a price that may mean thousands, or isn't a whole one" {
  cell = each(
    "450.000",
    "1.000",
    "999.000",
    "1.250.000",
    "450000.001",
    "4294967296.000",
    "-450000.000",
    "+450000.000",
    "4.50E+05",
    ".",
    "e0",
  )
  expect_no_start(three_homes.replace("450000", cell), "price: must be")
}
