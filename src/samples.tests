// Homes and searches for generated tests. They're drawn from few values, so that homes often share
// a spot or a price, and lie right on the edge of a view or a filter.
import ./extent { Range }
import ./home { Home, Latitude, Longitude, Price }
import ./search { Search, View }

pub type Step = Int where -6 <= it <= 6
pub type Level = u8 where it <= 4

// The steps reach both poles, and both sides of the 180th meridian.
fn latitude_at(step: Step) -> Latitude { Latitude(step * 150_000_000) }

fn longitude_at(step: Step) -> Longitude { Longitude(step * 300_000_000) }

// A price of 0 is on request.
pub data SampleHome { row: Step, column: Step, price: Level, bedrooms: Level }

pub fn homes_from(samples: [SampleHome]) -> List<Home> {
  List.filled_by(samples.size, i => Home {
    id: u64(i),
    latitude: latitude_at(samples[i].row),
    longitude: longitude_at(samples[i].column),
    price: Price.of(samples[i].price),
    bedrooms: samples[i].bedrooms,
  })
}

// A part that's none lets every home through.
pub data SampleSearch {
  rows: (Step, Step)? = none,
  columns: (Step, Step)? = none,
  prices: (Level, Level)? = none,
  bedrooms: (Level, Level)? = none,
}

fn range_between(ends: (Level, Level)?) -> Range {
  (a, b) = ends else return Range { low: 0, high: Int.max_value() }
  Range { low: min(a, b), high: max(a, b) }
}

pub fn SampleSearch.search(self) -> Search {
  (a, b) = @rows else (-6, 6)
  (west, east) = @columns else (-6, 6)
  Search {
    view: View {
      south: latitude_at(min(a, b)),
      west: longitude_at(west),
      north: latitude_at(max(a, b)),
      east: longitude_at(east),
    },
    prices: @prices.map(ends => range_between(ends)),
    bedrooms: range_between(@bedrooms),
  }
}
