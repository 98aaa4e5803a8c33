import random
import ./home { Home }
import ./homes { degree, home_at, homes_at_degrees }
import ./protocol
import ./samples { Level, SampleHome, SampleSearch, Step, homes_from }
import ./screen { Spread, overlap }
import ./search { Search, View }
import ./towns { Region }
import ./tree { Tree }

const no_limit = 10_000

// Lays out homes on the equator, on a screen where a degree is a pixel and a marker is ten wide.
// Each marker is given as its longitude and its count.
fn along_equator(degrees: [Int], max_markers: Size) -> List<(Int, Int)> {
  homes = homes_at_degrees(degrees.map(longitude => (0, longitude)))
  search = SampleSearch {}.search()
  group = Tree.new(homes, 1).select(search) else panic("every home matches")
  lay_out(group, Screen(search.view, 360, 360, 10), max_markers).markers
    .map(marker => (Int(marker.anchor().longitude) / degree, marker.count()))
    .sorted()
}

test "the most spread-out group is opened first, even if another has more homes" {
  degrees = [-170, -160, -150, -140, 50, 170]
  expect along_equator(degrees, 1) == [(-170, 6)]
  expect along_equator(degrees, 2) == [(-170, 4), (50, 2)]
  expect along_equator(degrees, 3) == [(-170, 4), (50, 1), (170, 1)]
  expect along_equator(degrees, 4) == [(-170, 2), (-150, 2), (50, 1), (170, 1)]
}

test "homes that would overlap are merged, even from different halves of the tree" {
  expect along_equator([-100, -4, 5, 100], no_limit) == [(-100, 1), (5, 2), (100, 1)]
  expect along_equator([-100, -5, 5, 100], no_limit) == [(-100, 1), (-5, 1), (5, 1), (100, 1)]
}

test "a home that overlaps two markers joins the nearer" {
  expect along_equator([0, 0, 0, 7, 16, 16], no_limit) == [(0, 4), (16, 2)]
  expect along_equator([0, 0, 0, 9, 16, 16], no_limit) == [(0, 3), (16, 3)]
}

// Lays out homes that are drawn at these pixels, where a marker is ten wide. The view is so small
// and so near the equator that its rows are evenly spaced. Each marker is given as its x, its y and
// its count, in the reply's order.
fn at_pixels(pixels: [(Int, Int)], max_markers: Size) -> List<(Int, Int, Int)> {
  homes = List.filled_by(pixels.size, i => {
    home_at(999_500 - pixels[i].1 * 1000, 500 + pixels[i].0 * 1000, id: i)
  })

  view = View { south: 0, west: 0, north: 1_000_000, east: 1_000_000 }
  search = Search { ..SampleSearch {}.search(), view }
  group = Tree.new(homes, 1).select(search) else panic("every home matches")
  lay_out(group, Screen(view, 1000, 1000, 10), max_markers).markers.map(marker => {
    (x, y) = pixels[Int(marker.anchor().id)]
    (x, y, marker.count())
  })
}

// Which of two towns is opened first, when each is a pair of homes this far apart across and down.
fn first_opened(western: (Int, Int), eastern: (Int, Int)) -> Str {
  pixels = [(0, 0), western, (800, 0), (800 + eastern.0, eastern.1)]
  if at_pixels(pixels, 3)[2].0 < 800 { "western" } else { "eastern" }
}

test "a group's spread is its diagonal, so a north-south coast counts like an east-west one" {
  (wider, narrower) = each(
    ((0, 100), (99, 0)),
    ((100, 0), (0, 99)),
    ((0, 100), (0, 99)),
    ((60, 80), (99, 0)),   // Its diagonal is 100, though each of its sides is shorter than 99.
    ((0, 101), (60, 80)),  // Their sum is longer than 101.
  )
  expect first_opened(wider, narrower) == "western"
  expect first_opened(narrower, wider) == "eastern"
}

// The tree puts the lone home with the eastern town, so it has to be merged once that's opened.
test "a home that leaves its group between two markers joins the nearer, above or below" {
  towns = [(0, 1), (0, 1), (0, 17), (0, 17)]
  expect at_pixels(towns + [(9, 8), (17, 18), (17, 18)], no_limit).sorted()
    == [(0, 1, 3), (0, 17, 2), (17, 18, 2)]
  expect at_pixels(towns + [(9, 10), (17, 0), (17, 0)], no_limit).sorted()
    == [(0, 1, 2), (0, 17, 3), (17, 0, 2)]
}

// On a screen of 120 pixels, the samples' columns are 10 apart.
type SmallMarkerSize = Int where 1 <= it <= 45
type SmallLimit = Int where 1 <= it <= 12

data Scene {
  samples: List<SampleHome>,
  sample: SampleSearch,
  marker_size: SmallMarkerSize,
  leaf_size: Level,
}

fn Scene.screen(self) -> Screen { Screen(@sample.search().view, 120, 120, @marker_size) }

fn Scene.matching(self) -> List<Home> {
  search = @sample.search()
  homes_from(@samples).filter(home => search.matches(home))
}

fn Scene.layout(self, max_markers: Size) -> Layout? {
  group = try Tree.new(homes_from(@samples), @leaf_size).select(@sample.search())
  lay_out(group, @screen(), max_markers)
}

fn Scene.would_overlap(self, a: Home, b: Home) -> Bool {
  overlap(@screen().pixel_of(a), @screen().pixel_of(b), @marker_size)
}

test "markers count the matching homes, show only their prices, and don't overlap" (
  scene: Scene,
  limit: SmallLimit,
) {
  markers = scene.layout(limit)?.markers else []
  matching = scene.matching()
  expect markers.size <= limit and markers.sum(marker => marker.count()) == matching.size
  for i, marker in markers {
    homes = marker.leaves().flat_map(leaf => copy leaf)
    prices = homes.filter_map(home => home.price).map(price => Int(price))
    expect homes.has(marker.anchor()) and homes.all(home => matching.has(home))
    expect marker.prices()?.low == prices.min() and marker.prices()?.high == prices.max()
    expect not markers[..i].any(other => scene.would_overlap(marker.anchor(), other.anchor()))
  }
}

test "the markers' leaves hold each matching home once, even those that were merged" (
  scene: Scene,
  limit: SmallLimit,
) {
  markers = scene.layout(limit)?.markers else []
  shares = markers.map(marker => marker.leaves().flat_map(leaf => copy leaf))
  expect shares.map(share => share.size) == markers.map(marker => marker.count())
  expect shares.flat_map(share => share).sorted_by(home => home.id) == scene.matching()
}

test "a smaller limit gives the first of the same markers, and says if there are more" (
  scene: Scene,
  limit: SmallLimit,
) {
  full = scene.layout(no_limit) else return
  limited = scene.layout(limit) else panic("the same homes match")
  expect limited.markers.map(marker => marker.anchor())
    == full.markers.first_items(limit).map(marker => marker.anchor())
  expect limited.has_more_detail == (full.markers.size > limit) and not full.has_more_detail
}

test "given room, a home that overlaps no other has its own pin" (scene: Scene) {
  markers = scene.layout(no_limit)?.markers else []
  matching = scene.matching()
  for home in matching {
    if matching.count(other => scene.would_overlap(home, other)) == 1 {
      expect markers.any(marker => marker.anchor() == home and marker.count() == 1)
    }
  }
}

// One home for each spot that the group has homes at.
fn spots_in(group: Frozen<Group>) -> List<Home> {
  (larger, smaller) = group.open() else return [group.find_anchor()]
  spots_in(larger) + spots_in(smaller)
}

// This goes by where each home is drawn, and doesn't use `spread_of`.
fn measured_spread(group: Frozen<Group>, screen: Screen) -> Spread {
  pixels = spots_in(group).map(home => screen.pixel_of(home))
  Spread {
    width: gap_between(pixels.map(pixel => pixel.x)),
    height: gap_between(pixels.map(pixel => pixel.y)),
  }
}

fn gap_between(positions: [Int]) -> Int {
  sorted = positions.sorted()
  sorted[sorted.size - 1] - sorted[0]
}

fn expect_most_spread_out_first(homes: Frozen<Group>, screen: Screen) {
  full = lay_out(homes, screen, no_limit).markers
  for limit in 1..min(full.size, 30) {
    // A run stops just before it would open the group that gives the next marker.
    groups = lay_out(homes, screen, limit).markers.flat_map(marker => marker.groups)
    next = groups.first_where(
      group => group.open() is some((_, leaving)) and leaving.find_anchor() == full[limit].anchor()
    ) else panic("a new marker comes from one of the groups")
    opened = measured_spread(next, screen)
    for group in groups {
      Spread { width, height } = measured_spread(group, screen)
      expect max(width, height) < screen.marker_size
        or width.pow(2) + height.pow(2) <= opened.width.pow(2) + opened.height.pow(2)
    }
  }
}

test "at any zoom, each new marker comes from the most spread-out group" (
  seed: u32,
  leaf_size: Level,
) {
  set_time_limit(120s)
  region = Region.from_seed(seed)
  query = (protocol.parse_map_request(region.query.bytes()) else panic("it's a request")).query()
  homes = Tree.new(region.homes, leaf_size * leaf_size).select(query.search) else return
  expect_most_spread_out_first(homes, query.screen)
}

test "wherever a map of the world is cut, each new marker comes from the most spread-out group" (
  seed: u32,
  cut: Step,
) {
  var rng = random.new(seed)
  samples = List.filled_by(12, _ => SampleHome {
    row: Step(rng.below(13) - 6),
    column: Step(rng.below(13) - 6),
    price: 1,
    bedrooms: 1,
  })

  search = SampleSearch { columns: (cut, if cut == -6 { 6 } else { Step(cut - 1) }) }.search()
  homes = Tree.new(homes_from(samples)).select(search) else return
  expect_most_spread_out_first(homes, Screen(search.view, 120, 120, 5))
}
