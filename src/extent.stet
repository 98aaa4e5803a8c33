// The ranges of places, prices and bedrooms that some homes span.
import ./home { Home }

// Includes both of its ends.
pub data Range { low: Int, high: Int }

fn Range.at(value: Int) -> Range { Range { low: value, high: value } }

pub fn Range.has(self, value: Int) -> Bool { @low <= value <= @high }

pub fn Range.covers(self, other: Range) -> Bool { @low <= other.low and other.high <= @high }

pub fn Range.meets(self, other: Range) -> Bool { @low <= other.high and other.low <= @high }

pub fn Range.union(self, other: Range) -> Range {
  Range { low: min(@low, other.low), high: max(@high, other.high) }
}

pub data Extent { latitudes: Range, longitudes: Range, prices: Range, bedrooms: Range }

pub fn Extent.at(home: Home) -> Extent {
  Extent {
    latitudes: Range.at(home.latitude),
    longitudes: Range.at(home.longitude),
    prices: Range.at(home.price),
    bedrooms: Range.at(home.bedrooms),
  }
}

pub fn Extent.union(self, other: Extent) -> Extent {
  Extent {
    latitudes: @latitudes.union(other.latitudes),
    longitudes: @longitudes.union(other.longitudes),
    prices: @prices.union(other.prices),
    bedrooms: @bedrooms.union(other.bedrooms),
  }
}

pub fn Extent.of(homes: [Home]) -> Extent {
  require not homes.is_empty()

  var extent = Extent.at(homes[0])
  for home in homes { extent = extent.union(Extent.at(home)) }

  extent
}
