// A home that's for sale, and where it is.

// Coordinates are whole numbers, so whether a home is in view never depends on rounding. One unit
// is about a centimeter.
pub const units_per_degree = 10_000_000

pub type Latitude = i32 where -900_000_000 <= it <= 900_000_000
pub type Longitude = i32 where -1_800_000_000 <= it <= 1_800_000_000

pub type Price = u32 where it >= 1

pub data Home {
  id: u64,
  latitude: Latitude,
  longitude: Longitude,
  price: Price?,  // none if the price, and so the home, is *on request*
  bedrooms: u8,
}
