// What the tests of maps and of pages share.
import random
import ./client { decode_map, world }
import ./home { Home, Price }
import ./homes { degree, home_at }
import ./towns { Region }

// The whole world, with room for one marker.
const one_marker = client.Query { ..world, byte_limit: 36 }

fn map_for(query: client.Query, tree: Tree) -> client.Summary {
  decode_map(reply_to(query.bytes(), tree) else panic("it's a request"))
}

fn wanted_homes(region: Region) -> List<Home> {
  region.homes.filter(home => {
    region.query.wants((home.latitude, home.longitude), home.price else 0, home.bedrooms)
  })
}

fn homes_in_towns(edit rng: random.Rng) -> List<Home> {
  List.filled_by(2000, i => {
    (latitude, longitude) = [(47, -122), (41, -87), (40, -74), (29, -95)][rng.below(4)]
    reach = if i % 5 == 0 { 2 } else { degree }  // Each town has four towers.
    home_at(
      latitude * degree + rng.below(reach),
      longitude * degree + rng.below(reach),
      id: i,
      price: if i % 7 == 0 { none } else { Price.of(rng.below(1_000_000)) },
      bedrooms: rng.below(6),
    )
  })
}
