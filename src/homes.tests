// Homes for tests that only care about some of their fields.
import ./home { Home, Latitude, Longitude, Price }

pub const degree = 10_000_000

// The place is in ten-millionths of a degree.
pub fn home_at(
  latitude: Int,
  longitude: Int,
  id: Int = 1,
  price: Price? = 1,
  bedrooms: Int = 1,
) -> Home {
  Home {
    id: u64(id),
    latitude: Latitude(latitude),
    longitude: Longitude(longitude),
    price,
    bedrooms: u8(bedrooms),
  }
}

// Each place is a latitude and a longitude in whole degrees. A home's id is its place's index.
pub fn homes_at_degrees(places: [(Int, Int)]) -> List<Home> {
  List.filled_by(places.size, i => home_at(places[i].0 * degree, places[i].1 * degree, id: i))
}
