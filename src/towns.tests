// Irregular maps for generated tests, at every zoom. Unlike the lattice in samples.tests, they
// have homes that are a pixel short of overlapping, and chains of homes that each overlap the next.
import random
import ./client { Query }
import ./home { Home, Latitude, Longitude, Price }

const pole = 900_000_000
const half_turn = 1_800_000_000

// Some homes, and a request whose view has most of them.
pub data Region { homes: List<Home>, query: Query }

fn within(edit rng: random.Rng, center: Int, radius: Int) -> Int {
  center - radius + rng.below(2 * radius + 1)
}

fn to_latitude(units: Int) -> Latitude { Latitude(units.clamp(-pole, pole)) }

fn to_longitude(units: Int) -> Longitude {
  Longitude((units + half_turn).floor_mod(2 * half_turn) - half_turn)
}

pub fn Region.from_seed(seed: u32) -> Region {
  var rng = random.new(seed)
  radius = 1 << (4 + rng.below(27))
  latitude = within(edit rng, 0, pole)
  longitude = if rng.below(4) == 0 { half_turn } else { within(edit rng, 0, half_turn) }

  var homes = List<Home>()
  for _ in 0..1 + rng.below(20) {
    town_latitude = within(edit rng, latitude, radius)
    town_longitude = within(edit rng, longitude, radius)
    (reach_north, reach_east) = (radius >> rng.below(8), radius >> rng.below(8))
    for _ in 0..1 + rng.below(12) {
      homes.push(Home {
        id: u64(homes.size) * 0x0101_0101_0101_0101,
        latitude: to_latitude(within(edit rng, town_latitude, reach_north)),
        longitude: to_longitude(within(edit rng, town_longitude, reach_east)),
        price: if rng.below(5) == 0 { none } else { Price.of(rng.below(1 << 32)) },
        bedrooms: u8(rng.below(6)),
      })
    }
  }

  query = Query {
    id: u32(rng.below(1 << 32)),
    south: F64(to_latitude(latitude - radius)) / 1e7,
    west: F64(to_longitude(longitude - radius)) / 1e7,
    north: F64(to_latitude(latitude + radius)) / 1e7,
    east: F64(to_longitude(longitude + radius)) / 1e7,
    min_price: u32(rng.below(2) << 29),
    max_bedrooms: u8(3 + rng.below(4)),
    width: u16(1 + rng.below(1500)),
    height: u16(1 + rng.below(1500)),
    marker_size: u16(1 + rng.below(48)),
    byte_limit: 65_535,
  }

  Region { homes, query }
}
