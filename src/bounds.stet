// The box to zoom to, to see a marker's homes.
import ./home { Home, Latitude, Longitude }
import ./search { View }

// If `west` is greater than `east`, it crosses the 180th meridian, as a view does.
pub data Bounds { south: Latitude, west: Longitude, north: Latitude, east: Longitude }

fn Bounds.at(home: Home) -> Bounds {
  Bounds { south: home.latitude, west: home.longitude, north: home.latitude, east: home.longitude }
}

// Whether you meet longitude `a` before `b`, going east across the view. Those below its west edge
// are beyond the 180th meridian, so where it crosses that, 180 comes just before -180.
fn meets_first(view: View, a: Longitude, b: Longitude) -> Bool {
  if (a < view.west) == (b < view.west) { a < b } else { a > b }
}

fn Bounds.include(edit self, home: Home, view: View) {
  @south = min(@south, home.latitude)
  @north = max(@north, home.latitude)
  if meets_first(view, home.longitude, @west) { @west = home.longitude }
  if meets_first(view, @east, home.longitude) { @east = home.longitude }
}

// The homes have to be in view.
pub fn Bounds.around(leaves: [[Home]], view: View) -> Bounds {
  require not leaves.is_empty() and not leaves[0].is_empty()

  var bounds = Bounds.at(leaves[0][0])
  for leaf in leaves {
    for home in leaf { bounds.include(home, view) }
  }

  bounds
}
