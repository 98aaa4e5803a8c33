// The pages that a client gets from the running server.
import sim
import tasks
import server/scenarios { reload_config, udp_connect_to, write_bytes }
import ./client { Listing, Opening, Page, Query, decode_page, page_refusal, world }
import ./scenes { ask, first_marker_of, open, send, with_server }

with scenarios

// A tower of four in Seattle, a house near it, and one in London.
const tower = """
  id,latitude,longitude,price,bedrooms
  7,47.6,-122.3,500000,2
  3,47.6,-122.3,500000,1
  9,47.6,-122.3,400000,0
  5,47.6,-122.3,900000,3
  2,47.7,-122.4,650000,3
  1,51.5,-0.1,800000,4

  """

const seattle_box = (47.6, -122.4, 47.7, -122.3)

test "opening a cluster or a pin lists its homes, and gives their box" {
  with_server(tower, () => {
    marks = ask(world).marks
    expect marks.map(mark => mark.count()) == [5, 1]

    cluster = Opening { map: world, mark: marks[0] }
    page = open(cluster)
    expect send(cluster.bytes()).size == 136 and page.status == 0 and page.before == 0
    expect page.box == seattle_box and page.ids() == [9, 3, 7, 2, 5]
    expect open(Opening { ..cluster, order: 1 }).ids() == [5, 2, 3, 7, 9]
    expect open(Opening { ..cluster, price: 500_000, id: 3 }) == page  // It's still the first.

    expect open(Opening { map: world, mark: marks[1] }) == Page {
      id: 7,
      status: 0,
      before: 0,
      box: (51.5, -0.1, 51.5, -0.1),
      homes: [Listing { place: (515_000_000, -1_000_000), id: 1, price: 800_000, bedrooms: 4 }],
    }
  })
}

fn expect_seattle_page(opening: Opening, ids: [u64], status: u8, before: u32) {
  page = open(opening)
  expect page.ids() == ids and page.status == status and page.before == before
  expect page.box == seattle_box
}

test "a page goes on after a price and an id, which needn't be a listing's" {
  with_server(tower, () => {
    pairs = Opening { ..first_marker_of(world), byte_limit: 73 }
    expect_seattle_page(pairs, [9, 3], status: 1, before: 0)
    expect_seattle_page(pairs.after(500_000, 3), [7, 2], status: 1, before: 2)
    expect_seattle_page(pairs.after(500_000, 4), [7, 2], status: 1, before: 2)
    expect_seattle_page(pairs.after(650_000, 2), [5], status: 0, before: 4)
    expect_seattle_page(pairs.after(900_000, 5), [], status: 0, before: 5)
    expect send(pairs.after(900_000, 5).bytes()).size == 31

    dearest_first = Opening { ..pairs, order: 1 }
    expect_seattle_page(dearest_first.after(500_000, 3), [7, 9], status: 0, before: 3)
  })
}

test "the map's byte limit decides which markers there are to open" {
  with_server(tower, () => {
    all = first_marker_of(Query { ..world, byte_limit: 36 })
    expect all.mark.count() == 6 and send(all.bytes()).size == 157
    expect open(all).ids() == [9, 3, 7, 2, 1, 5] and open(all).box == (47.6, -122.4, 51.5, -0.1)
    expect send(Opening { ..first_marker_of(world), map: all.map }.bytes()) == page_refusal(7)
  })
}

test "a home that's filtered out isn't listed, and doesn't stretch the box" {
  with_server(tower, () => {
    map = Query { ..world, min_bedrooms: 1, max_bedrooms: 2 }
    expect ask(map).marks.map(mark => mark.count()) == [2]
    page = open(first_marker_of(map))
    expect page.ids() == [3, 7] and page.box == (47.6, -122.3, 47.6, -122.3)
  })
}

test "homes beyond Web Mercator's edge are drawn on it, and listed at their own latitudes" {
  with_server("{scenes.header}1,86,10,2,500000\n2,89.9,10,4,450000\n", () => {
    map = Query { ..world, south: 84.0, west: 0.0, north: 90.0, east: 20.0 }
    expect ask(map).status == 0
    expect ask(map).marks == [:cluster(860_000_000, 100_000_000, 2, 450_000, 500_000)]

    opening = first_marker_of(map)
    expect send(opening.bytes()).size == 73 and open(opening).box == (86.0, 10.0, 89.9, 10.0)
    expect open(opening).homes == [
      Listing { place: (899_000_000, 100_000_000), id: 2, price: 450_000, bedrooms: 4 },
      Listing { place: (860_000_000, 100_000_000), id: 1, price: 500_000, bedrooms: 2 },
    ]
  })
}

test "a request for a page that makes no sense is refused, with the lowest status that applies" {
  with_server(tower, () => {
    good = first_marker_of(world)
    expect open(Opening { ..good, byte_limit: 52 }).ids() == [9]
    expect good.mark == :cluster(476_000_000, -1_223_000_000, 5, 400_000, 900_000)

    // Each fault is added to those before it.
    var bad = Opening { ..good, mark: :cluster(476_000_000, -1_223_000_000, 5, 400_000, 900_001) }
    expect send(bad.bytes()) == page_refusal(7)
    expect send(Opening { ..bad, start: 2 }.bytes()) == page_refusal(6)
    bad.order = 2
    expect send(bad.bytes()) == page_refusal(6)
    expect send(Opening { ..bad, map: Query { ..world, byte_limit: 8 } }.bytes()) == page_refusal(5)
    expect send(Opening { ..bad, byte_limit: 51 }.bytes()) == page_refusal(5)
    bad.byte_limit = 9
    expect send(bad.bytes()) == page_refusal(5)
    bad.map.width = 0
    expect send(bad.bytes()) == page_refusal(4)
    bad.map = Query { ..bad.map, min_price: 2, max_price: 1 }
    expect send(bad.bytes()) == page_refusal(3)
    bad.map = Query { ..bad.map, south: 1.0, north: 0.0 }
    expect send(bad.bytes()) == page_refusal(2)
    bad.byte_limit = 8
    expect send(bad.bytes()).is_empty()
  })
}

test "after a reload, a marker that changed is refused, and the new one goes on where it left off" {
  with_server(tower, () => {
    stale = first_marker_of(world)
    reload_config([("homes.csv", tower.replace("7,47.6,-122.3,500000,2\n", ""))])
    expect send(stale.bytes()) == page_refusal(7)

    fresh = first_marker_of(world)
    expect fresh.mark.count() == 4
    expect_seattle_page(fresh.after(500_000, 7), [2, 5], status: 0, before: 2)
  })
}

test "clients that open a cluster during a reload each get a page of one version of it" {
  with_server(tower, () => {
    opening = Opening { ..first_marker_of(world), byte_limit: 73 }
    for i in 0..3 { udp_connect_to("web-{i}", 8090) }

    // The cluster's bytes stay the same, and two of its homes change.
    renamed = tower.replace("\n7,", "\n17,").replace("\n3,", "\n13,")
    (pages, _) = simulate(
      only: [],
      () => tasks.all(
        () => tasks.map_index(3, i => {
          request = Opening { ..opening.after(400_000, 9), map: Query { ..world, id: u32(i) } }
          decode_page(write_bytes("web-{i}", request.bytes(), 10s).bytes())
        }),
        () => reload_config([("homes.csv", renamed)]),
      ),
    )
    expect pages.map(page => page.id) == [0, 1, 2]
    expect pages.all(page => page.ids() == [3, 7] or page.ids() == [13, 17])
    expect open(opening).ids() == [9, 13]
  })
}
