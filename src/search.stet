// What a house hunter is looking for: the part of the map that's in view, and the filters.
import ./home { Home, Latitude, Longitude }

// Includes both of its ends.
pub data Range { low: Int, high: Int }

pub fn Range.has(self, value: Int) -> Bool { @low <= value <= @high }

// Includes its edges. If `west` is greater than `east`, the view crosses the 180th meridian.
pub data View { south: Latitude, west: Longitude, north: Latitude, east: Longitude }

pub fn View.wraps(self) -> Bool { @west > @east }

fn View.shows(self, home: Home) -> Bool {
  @south <= home.latitude <= @north
    and if @wraps() {
      home.longitude >= @west or home.longitude <= @east
    } else {
      @west <= home.longitude <= @east
    }
}

pub data Search { view: View, prices: Range, bedrooms: Range }

pub fn Search.matches(self, home: Home) -> Bool {
  @view.shows(home) and @prices.has(home.price) and @bedrooms.has(home.bedrooms)
}
