// The box to zoom to, to see a marker's homes.
import ./extent { Extent }
import ./home { Home, Latitude, Longitude }
import ./search { View }
import ./tree { Group }

// If `west` is greater than `east`, it crosses the 180th meridian, as a view does.
pub data Bounds { south: Latitude, west: Longitude, north: Latitude, east: Longitude }

// Whether you meet longitude `a` before `b`, going east across the view. Those below its west edge
// are beyond the 180th meridian, so where it crosses that, 180 comes just before -180.
fn meets_first(view: View, a: Longitude, b: Longitude) -> Bool {
  if (a < view.west) == (b < view.west) { a < b } else { a > b }
}

spec fn Bounds.holds(self, home: Home, view: View) -> Bool {
  @south <= home.latitude <= @north
    and not meets_first(view, home.longitude, @west)
    and not meets_first(view, @east, home.longitude)
}

// Whether each edge is at the outermost of the homes.
pub spec fn Bounds.is_around(self, homes: [Home], view: View) -> Bool {
  opaque
  (every home in homes { @holds(home, view) })
    and (any home in homes { home.latitude == @south })
    and (any home in homes { home.longitude == @west })
    and (any home in homes { home.latitude == @north })
    and (any home in homes { home.longitude == @east })
}

proof fn union_is_around(
  a: Bounds,
  b: Bounds,
  in_a: [Home],
  in_b: [Home],
  homes: [Home],
  view: View,
) {
  require a.is_around(in_a, view) and b.is_around(in_b, view)
  require every home: Home {
    homes.count_of(home) == in_a.count_of(home) + in_b.count_of(home)
  }

  claim a.union(b, view).is_around(homes, view)

  prove every home in in_a { homes.has(home) }
  prove every home in in_b { homes.has(home) }
}

fn Bounds.union(self, other: Bounds, view: View) -> Bounds {
  Bounds {
    south: min(@south, other.south),
    west: if meets_first(view, @west, other.west) { @west } else { other.west },
    north: max(@north, other.north),
    east: if meets_first(view, @east, other.east) { other.east } else { @east },
  }
}

// allow(deep-input): it goes no deeper than the tree's cuts, of which there are 64 at most.
fn Bounds.of(group: Frozen<Group>, view: View) -> Bounds {
  decreases group.count
  claim terminates
  claim result.is_around(group.homes(), view)

  // Across the 180th meridian, the homes at the ends of the extent aren't the first and last.
  Extent { latitudes, longitudes, .. } = group.extent
  if longitudes.low < view.west <= longitudes.high {
    (larger, smaller) = group.open() else panic("a group with two longitudes isn't at one spot")
    (of_larger, of_smaller) = (Bounds.of(larger, view), Bounds.of(smaller, view))
    proof union_is_around(
      of_larger,
      of_smaller,
      larger.homes(),
      smaller.homes(),
      group.homes(),
      view,
    )
    return of_larger.union(of_smaller, view)
  }

  Bounds {
    south: Latitude(latitudes.low),
    west: Longitude(longitudes.low),
    north: Latitude(latitudes.high),
    east: Longitude(longitudes.high),
  }
}

// The groups' homes have to be in view.
pub fn Bounds.around(groups: [Frozen<Group>], view: View) -> Bounds {
  require not groups.is_empty()
  claim result.is_around(groups.flat_map(group => group.homes()), view)

  var bounds = Bounds.of(groups[0], view)
  for at in 1..groups.size {
    invariant bounds.is_around(groups[..at].flat_map(group => group.homes()), view)

    bounds = bounds.union(Bounds.of(groups[at], view), view)
  }

  bounds
}
