import ./homes { home_at }
import ./samples { SampleHome, SampleSearch, homes_from }
import ./tree { Tree }

const world = View {
  south: -900_000_000,
  west: -1_800_000_000,
  north: 900_000_000,
  east: 1_800_000_000,
}

test "a home is drawn where a web map draws it" {
  // At zoom level 3, the world is 2,048 pixels wide, and Chicago is at (525, 761).
  screen = Screen(world, 2048, 2048, 32)
  expect screen.pixel_of(home_at(418_500_000, -876_500_000)) == Pixel { x: 525, y: 761 }
  expect screen.pixel_of(home_at(0, 0)) == Pixel { x: 1024, y: 1024 }
  expect screen.pixel_of(home_at(900_000_000, -1_800_000_000)) == Pixel { x: 0, y: 0 }
  expect screen.pixel_of(home_at(-860_000_000, 1_800_000_000)) == Pixel { x: 2048, y: 2048 }
}

test "homes on either side of the 180th meridian are drawn side by side" {
  screen = Screen(View { ..world, west: 1_790_000_000, east: -1_790_000_000 }, 200, 200, 32)
  expect screen.pixel_of(home_at(0, 1_799_000_000)).x == 90
  expect screen.pixel_of(home_at(0, -1_799_000_000)).x == 110
}

test "a view of one point is drawn at the corner" {
  screen = Screen(View { south: 5, west: 5, north: 5, east: 5 }, 800, 600, 32)
  expect screen.pixel_of(home_at(5, 5)) == Pixel { x: 0, y: 0 }
}

test "homes in view are on screen, and no further apart than their spread" (
  samples: List<SampleHome>,
  sample: SampleSearch,
  width: Length,
  height: Length,
) {
  search = sample.search()
  homes = homes_from(samples).filter(home => search.matches(home))
  group = Tree.new(homes).select(search) else return
  screen = Screen(search.view, width, height, 1)
  spread = screen.spread_of(group)
  pixels = homes.map(home => screen.pixel_of(home))
  for a in pixels {
    expect 0 <= a.x <= width and 0 <= a.y <= height
    expect pixels.all(b => a.x - b.x <= spread.width and a.y - b.y <= spread.height)
  }
}

// slow/every_latitude.stet tries the latitudes in between.
test "northing never falls, from pole to pole" {
  for latitude in -900_000_000..900_000_000 by 10_000 {
    expect northing(latitude) <= northing(latitude + 1) <= northing(latitude + 10_000)
  }
}

test "markers that only touch don't overlap" {
  origin = Pixel { x: 0, y: 0 }
  expect overlap(origin, Pixel { x: 31, y: 31 }, 32)
  expect not overlap(origin, Pixel { x: 32, y: 0 }, 32)
  expect not overlap(origin, Pixel { x: 0, y: 32 }, 32)
}
