import ./home { Home }
import ./homes { degree, homes_at_degrees }
import ./samples { SampleHome, SampleSearch, homes_from }
import ./search { Search }
import ./tree { Tree }

fn groups_of(homes: [Home], size: Size) -> List<Frozen<Group>> {
  homes.chunks(size)
    .list()
    .filter_map(some_homes => Tree.new(some_homes, 2).select(SampleSearch {}.search()))
}

// The west and east of the box around homes at these longitudes, in a view with these edges.
fn sides(west: Int, east: Int, longitudes: [Int]) -> (Int, Int) {
  homes = homes_at_degrees(longitudes.map(longitude => (0, longitude)))
  view = View(0, Longitude(west * degree), 0, Longitude(east * degree))
  bounds = Bounds.around(groups_of(homes, 2), view)
  (Int(bounds.west) / degree, Int(bounds.east) / degree)
}

test sides {
  -10, 10, [3, -4, 5, 0]            => (-4, 5)
  170, -170, [-179, 180, 179, -180] => (179, -179)
  170, -170, [-175, -179]           => (-179, -175)
  90, 80, [1, 179, -179, 90]        => (90, 1)
  -180, 180, [179, -179]            => (-179, 179)
  -180, 180, [180, -180]            => (-180, 180)
  170, -170, [-180, 180]            => (180, -180)
  170, 180, [-180, 175, 180]        => (175, -180)
  -180, -170, [-180, -175, 180]     => (180, -175)
  -180, -170, [-175, -180]          => (-180, -175)
  180, 180, [-180, 180]             => (180, -180)
  -180, -180, [-180, 180]           => (180, -180)
}

test "a view of the box has every home, and one is on each of its edges" (
  samples: List<SampleHome>,
  sample: SampleSearch,
) {
  search = sample.search()
  homes = homes_from(samples).filter(home => search.matches(home))
  if homes.is_empty() { return }
  Bounds { south, west, north, east } = Bounds.around(groups_of(homes, 5), search.view)
  zoomed = Search { ..search, view: View(south, west, north, east) }
  expect homes.all(home => zoomed.matches(home))
  expect [south, north].all(edge => homes.any(home => home.latitude == edge))
  expect [west, east].all(edge => homes.any(home => home.longitude == edge))
}
