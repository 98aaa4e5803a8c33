// The box to zoom to, to see a marker's homes.
import ./extent { Extent }
import ./home { Latitude, Longitude }
import ./search { View }
import ./tree { Group }

// If `west` is greater than `east`, it crosses the 180th meridian, as a view does.
pub data Bounds { south: Latitude, west: Longitude, north: Latitude, east: Longitude }

// Whether you meet longitude `a` before `b`, going east across the view. Those below its west edge
// are beyond the 180th meridian, so where it crosses that, 180 comes just before -180.
fn meets_first(view: View, a: Longitude, b: Longitude) -> Bool {
  if (a < view.west) == (b < view.west) { a < b } else { a > b }
}

fn Bounds.union(self, other: Bounds, view: View) -> Bounds {
  Bounds {
    south: min(@south, other.south),
    west: if meets_first(view, @west, other.west) { @west } else { other.west },
    north: max(@north, other.north),
    east: if meets_first(view, @east, other.east) { other.east } else { @east },
  }
}

// allow(deep-input): it goes no deeper than the tree's cuts, of which there are 64 at most.
fn Bounds.of(group: Frozen<Group>, view: View) -> Bounds {
  decreases group.count
  claim terminates

  // Across the 180th meridian, the homes at the ends of the extent aren't the first and last.
  Extent { latitudes, longitudes, .. } = group.extent
  if longitudes.low < view.west <= longitudes.high {
    (a, b) = group.open() else panic("a group with two longitudes isn't at one spot")
    return Bounds.of(a, view).union(Bounds.of(b, view), view)
  }

  Bounds {
    south: Latitude(latitudes.low),
    west: Longitude(longitudes.low),
    north: Latitude(latitudes.high),
    east: Longitude(longitudes.high),
  }
}

// The groups' homes have to be in view.
pub fn Bounds.around(groups: [Frozen<Group>], view: View) -> Bounds {
  require not groups.is_empty()

  var bounds = Bounds.of(groups[0], view)
  for group in groups[1..] { bounds = bounds.union(Bounds.of(group, view), view) }

  bounds
}
