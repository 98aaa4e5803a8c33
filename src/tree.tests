import ./homes { home_at }
import ./protocol
import ./samples { Level, SampleHome, SampleSearch, Step, homes_from }
import ./towns { Region }

fn list_homes(group: Group) -> List<Home> {
  match group.parts {
    :leaf(homes) => homes
    :fork(lower, upper) => list_homes(lower.value) + list_homes(upper.value)
  }
}

fn depth(group: Group) -> Int {
  match group.parts {
    :leaf(_) => 0
    :fork(lower, upper) => 1 + max(depth(lower.value), depth(upper.value))
  }
}

test "the tree selects what a scan would" (
  samples: List<SampleHome>,
  sample: SampleSearch,
  leaf_size: Level,
) {
  (homes, search) = (homes_from(samples), sample.search())
  expected = homes.filter(home => search.matches(home))
  group = Tree.new(homes, leaf_size).select(search) else {
    expect expected.is_empty()
    return
  }

  expect list_homes(group.value).sorted_by(home => home.id) == expected
  expect group.count == expected.size and expected.has(group.find_anchor())

  prices = expected.filter_map(home => home.price).map(price => Int(price))
  expect group.extent.prices?.low == prices.min() and group.extent.prices?.high == prices.max()
  expect group.extent.has_on_request == (prices.size < expected.size)
}

// A plain model of where one cluster of the matching homes is drawn. More listings than fit in a
// leaf are cut by the box around them all, and fewer by the box around those that match.
fn expected_spot(listings: [Home], search: Search, leaf_size: Size) -> (Int, Int) {
  homes = listings.filter(home => listings.size > leaf_size or search.matches(home))
  latitudes = homes.map(home => Int(home.latitude)).sorted()
  longitudes = homes.map(home => Int(home.longitude)).sorted()
  (south, north) = (latitudes[0], latitudes[homes.size - 1])
  (west, east) = (longitudes[0], longitudes[homes.size - 1])
  if south == north and west == east { return (south, west) }

  lower = homes.filter(home => if east - west >= north - south {
    home.longitude - west <= east - home.longitude
  } else {
    home.latitude - south <= north - home.latitude
  })

  upper = homes.filter(home => not lower.has(home))
  has_more_above =
    upper.count(home => search.matches(home)) > lower.count(home => search.matches(home))
  expected_spot(if has_more_above { upper } else { lower }, search, leaf_size)
}

fn expect_drawn_as_modeled(homes: [Home], search: Search, leaf_size: Size) {
  group = Tree.new(homes, leaf_size).select(search) else return
  Home { latitude, longitude, .. } = group.find_anchor()
  expect (Int(latitude), Int(longitude)) == expected_spot(homes, search, leaf_size)
}

test "with towers and ties, a cluster is drawn in the half with more matching homes" (
  samples: List<SampleHome>,
  sample: SampleSearch,
  leaf_size: Level,
) {
  expect_drawn_as_modeled(homes_from(samples), sample.search(), leaf_size * leaf_size)
}

test "at any zoom, a cluster is drawn in the half with more matching homes" (
  seed: u32,
  leaf_size: Level,
) {
  region = Region.from_seed(seed)
  query = (protocol.parse_map_request(region.query.bytes()) else panic("it's a request")).query()
  expect_drawn_as_modeled(region.homes, query.search, leaf_size.pow(3))
}

test "a group is cut across its longer side, so a cluster isn't a thin strip of the map" {
  is_tall = each(true, false)
  homes = homes_from([(0, 0), (0, 1), (6, 0), (6, 1)].map(((along, across)) => {
    (row, column) = if is_tall { (along, across) } else { (across, along) }
    SampleHome { row: Step(row), column: Step(column), price: 1, bedrooms: 1 }
  }))

  (lower, upper) = build(homes, each(1, 64)).open() else panic("they're at four spots")
  expect list_homes(lower.value) == homes[..2] and list_homes(upper.value) == homes[2..]
}

test "homes at one spot stay in one leaf, however many there are" {
  homes = homes_from(List.filled(500, SampleHome { row: 1, column: 1, price: 1, bedrooms: 1 }))
  expect depth(build(homes, 4).value) == 0
}

test "the tree stays shallow when each cut takes off just one home" {
  var homes = List<Home>()
  for power in 0..30 {
    homes.extend([home_at(1 << power, 0), home_at(0, 1 << power)])
  }

  expect depth(build(homes, 1).value) <= 64
}
