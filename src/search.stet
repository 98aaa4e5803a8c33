// What a house hunter is looking for: the part of the map that's in view, and the filters.
import ./extent { Extent, Range }
import ./home { Home, Latitude, Longitude, units_per_degree }

const half_turn = 180 * units_per_degree

// Includes its edges. If `west` is greater than `east`, the view crosses the 180th meridian.
pub data View { south: Latitude, west: Longitude, north: Latitude, east: Longitude }

// A home on the 180th meridian may be listed at 180 or at -180. So a view that ends there is made
// to cross it, by no distance, which takes in both. A view of the whole world has both already.
pub fn View.new(south: Latitude, west: Longitude, north: Latitude, east: Longitude) -> View {
  View {
    south,
    west: if west == -half_turn and east != half_turn { half_turn } else { west },
    north,
    east: if east == half_turn and west != -half_turn { -half_turn } else { east },
  }
}

pub fn View.wraps(self) -> Bool { @west > @east }

fn View.shows(self, home: Home) -> Bool {
  @south <= home.latitude <= @north
    and if @wraps() {
      home.longitude >= @west or home.longitude <= @east
    } else {
      @west <= home.longitude <= @east
    }
}

pub data Search {
  view: View,
  prices: Range?,  // none if no price filter is set
  bedrooms: Range,
}

// Any price filter leaves out a home on request.
fn Search.allows_price_of(self, home: Home) -> Bool {
  filter = @prices else return true
  home.price is some(price) and filter.has(price)
}

fn Search.covers_prices_in(self, extent: Extent) -> Bool {
  filter = @prices else return true
  not extent.has_on_request and extent.prices is some(prices) and filter.covers(prices)
}

fn Search.meets_prices_in(self, extent: Extent) -> Bool {
  filter = @prices else return true
  extent.prices is some(prices) and filter.meets(prices)
}

pub fn Search.matches(self, home: Home) -> Bool {
  @view.shows(home) and @allows_price_of(home) and @bedrooms.has(home.bedrooms)
}

// How many of the homes within an extent match, as far as the extent alone can tell.
pub type Verdict = all_match | none_match | unknown

pub fn Search.judge(self, extent: Extent) -> Verdict {
  claim every home: Home {
    if extent.holds(home) and result is not :unknown { @matches(home) == (result is :all_match) }
  }

  View { south, west, north, east } = @view
  latitudes = Range { low: south, high: north }
  longitudes = extent.longitudes
  (covers_longitudes, meets_longitudes) = if @view.wraps() {
    (
      longitudes.low >= west or longitudes.high <= east,
      longitudes.high >= west or longitudes.low <= east,
    )
  } else {
    (
      longitudes.low >= west and longitudes.high <= east,
      longitudes.high >= west and longitudes.low <= east,
    )
  }

  if covers_longitudes
      and latitudes.covers(extent.latitudes)
      and @covers_prices_in(extent)
      and @bedrooms.covers(extent.bedrooms) {
    :all_match
  } else if meets_longitudes
      and latitudes.meets(extent.latitudes)
      and @meets_prices_in(extent)
      and @bedrooms.meets(extent.bedrooms) {
    :unknown
  } else {
    :none_match
  }
}
