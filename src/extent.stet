// The ranges of places, prices and bedrooms that some homes span.
import ./home { Home }

// Includes both of its ends.
pub data Range { low: Int, high: Int }

fn Range.at(value: Int) -> Range { Range { low: value, high: value } }

pub fn Range.has(self, value: Int) -> Bool { @low <= value <= @high }

pub fn Range.covers(self, other: Range) -> Bool { @low <= other.low and other.high <= @high }

pub fn Range.meets(self, other: Range) -> Bool { @low <= other.high and other.low <= @high }

pub fn Range.union(self, other: Range) -> Range {
  Range { low: min(@low, other.low), high: max(@high, other.high) }
}

// Homes that are all on request have no range of prices.
pub fn union_of_prices(a: Range?, b: Range?) -> Range? {
  first = a else return b
  second = b else return a
  first.union(second)
}

// Whether `prices` runs from the cheapest of the homes that have a price to the dearest, or is none
// because they're all on request.
pub spec fn is_price_range_of(prices: Range?, homes: [Home]) -> Bool {
  Range { low, high } = prices else return every home in homes { home.price is none }
  (every home in homes { home.price is not some(price) or low <= price <= high })
    and (any home in homes { home.price is some(price) and price == low })
    and (any home in homes { home.price is some(price) and price == high })
}

pub data Extent {
  latitudes: Range,
  longitudes: Range,
  prices: Range?,        // of the homes that aren't on request
  has_on_request: Bool,  // whether any home is on request
  bedrooms: Range,
}

pub spec fn Extent.holds(self, home: Home) -> Bool {
  @latitudes.has(home.latitude)
    and @longitudes.has(home.longitude)
    and @bedrooms.has(home.bedrooms)
    and if home.price is some(price) {
      @prices is some(prices) and prices.has(price)
    } else {
      @has_on_request
    }
}

// Whether each edge of the map's box is at the outermost of the homes.
pub spec fn Extent.is_box_around(self, homes: [Home]) -> Bool {
  opaque
  (every home in homes {
    @latitudes.has(home.latitude) and @longitudes.has(home.longitude)
  })
    and (any home in homes { home.latitude == @latitudes.low })
    and (any home in homes { home.latitude == @latitudes.high })
    and (any home in homes { home.longitude == @longitudes.low })
    and (any home in homes { home.longitude == @longitudes.high })
}

pub spec fn Extent.is_on_globe(self) -> Bool {
  -900_000_000 <= @latitudes.low <= @latitudes.high <= 900_000_000
}

pub fn Extent.union(self, other: Extent) -> Extent {
  Extent {
    latitudes: @latitudes.union(other.latitudes),
    longitudes: @longitudes.union(other.longitudes),
    prices: union_of_prices(@prices, other.prices),
    has_on_request: @has_on_request or other.has_on_request,
    bedrooms: @bedrooms.union(other.bedrooms),
  }
}

pub fn Extent.of(homes: [Home]) -> Extent {
  require not homes.is_empty()
  claim every home in homes { result.holds(home) }
  claim is_price_range_of(result.prices, homes) and result.is_on_globe()
  claim result.is_box_around(homes)

  // A filtered map runs this on most homes, so the prices are kept in plain numbers until the end.
  var latitudes = Range.at(homes[0].latitude), longitudes = Range.at(homes[0].longitude)
  var bedrooms = Range.at(homes[0].bedrooms)
  var cheapest = u32.max_value(), dearest = u32(0), has_on_request = false
  for home in homes {
    invariant -900_000_000 <= latitudes.low <= latitudes.high <= 900_000_000
    invariant if dearest == 0 { cheapest == u32.max_value() }

    latitudes = latitudes.union(Range.at(home.latitude))
    longitudes = longitudes.union(Range.at(home.longitude))
    bedrooms = bedrooms.union(Range.at(home.bedrooms))
    cheapest = min(cheapest, home.price else u32.max_value())
    dearest = max(dearest, home.price else 0)
    has_on_request = has_on_request or home.price is none
  }

  prices: Range? = if dearest == 0 { none } else { Range { low: cheapest, high: dearest } }
  Extent { latitudes, longitudes, prices, has_on_request, bedrooms }
}
