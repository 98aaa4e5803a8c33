// Where homes are drawn on the house hunter's screen, which shows the view in Web Mercator.
import ./canvas { Canvas, columns_keep_order, northing_never_falls, rows_keep_order }
import ./extent { Range }
import ./home { Home, Latitude, units_per_degree }
import ./search { View }
import ./tree { Group }

const full_turn = 360 * units_per_degree

// Web Mercator ends here, and anything nearer a pole is drawn on that edge.
const max_degrees_from_equator = 85.0511287798

pub type Length = Int where 1 <= it <= 65_535  // in pixels

// Counted from the screen's top left corner.
pub data Pixel { x: Int, y: Int }

// How far apart the outermost homes of a group are drawn, in pixels.
pub data Spread { width: Int, height: Int }

pub fn Spread.diagonal_squared(self) -> Int { @width * @width + @height * @height }

pub type Screen {
  view: View,
  width: Length,
  height: Length,
  pub readonly marker_size: Length,
  top: Int,     // the northing of the view's north edge
  bottom: Int,  // and of its south edge
}
  claim @top == northing(@view.north) and @bottom == northing(@view.south)

pub spec fn Screen.canvas(self) -> Canvas {
  View { south, west, north, east } = @view
  Canvas { south, west, north, east, width: @width, height: @height, marker_size: @marker_size }
}

pub spec fn Screen.draws_at(self, home: Home, pixel: Pixel) -> Bool {
  pixel.x == @canvas().column(home.longitude) and pixel.y == @canvas().row(home.latitude)
}

// The distance north of the equator on a Mercator map, on which a full turn is as wide as it is
// here.
pub fn northing(latitude: Int) -> Int {
  claim never panics
  claim terminates

  degrees = (F64(latitude) / F64(units_per_degree)).clamp(
    -max_degrees_from_equator,
    max_degrees_from_equator,
  )
  units = degrees.to_radians().tan().asinh().to_degrees() * F64(units_per_degree)
  units.round().to_int_clamped(-full_turn / 2, full_turn / 2)  // A Mercator map is square.
}

// A view with no width or no height is drawn along one edge.
fn scale(distance: Int, whole: Int, length: Length) -> Int {
  if whole == 0 { 0 } else { distance * length / whole }
}

pub fn Screen.new(view: View, width: Length, height: Length, marker_size: Length) -> Screen {
  Screen {
    view,
    width,
    height,
    marker_size,
    top: northing(view.north),
    bottom: northing(view.south),
  }
}

// The distance east of the view's west edge.
fn Screen.easting(self, longitude: Int) -> Int {
  longitude - @view.west + if longitude < @view.west { full_turn } else { 0 }
}

fn Screen.x_of(self, longitude: Int) -> Int {
  claim result == @canvas().column(longitude)

  scale(@easting(longitude), @easting(@view.east), @width)
}

fn Screen.y_of(self, latitude: Int) -> Int {
  claim if Latitude.of(latitude) is not none { result == @canvas().row(latitude) }

  scale(@top - northing(latitude), @top - @bottom, @height)
}

// The home has to be in view.
pub fn Screen.pixel_of(self, home: Home) -> Pixel {
  claim @draws_at(home, result)

  Pixel { x: @x_of(home.longitude), y: @y_of(home.latitude) }
}

// The first and last of the columns that a group's homes are drawn in.
// allow(deep-input): it goes no deeper than the tree's cuts, of which there are 64 at most.
fn Screen.columns_of(self, group: Frozen<Group>) -> Range {
  decreases group.count
  claim terminates
  claim every home in group.homes() { result.has(@canvas().column(home.longitude)) }

  // Across the 180th meridian, the homes at the ends of the extent aren't the outermost on screen.
  Range { low, high } = group.extent.longitudes
  if low < @view.west <= high {
    (larger, smaller) = group.open() else panic("a group with two longitudes isn't at one spot")
    return @columns_of(larger).union(@columns_of(smaller))
  }

  prove every home in group.homes() {
    @canvas().column(low) <= @canvas().column(home.longitude) <= @canvas().column(high)
  } by {
    columns_keep_order(@canvas(), low, home.longitude)
    columns_keep_order(@canvas(), home.longitude, high)
  }

  Range { low: @x_of(low), high: @x_of(high) }
}

fn Screen.rows_of(self, group: Frozen<Group>) -> Range {
  claim if northing_never_falls() {
    every home in group.homes() {
      if @canvas().shows(home) { result.has(@canvas().row(home.latitude)) }
    }
  }

  Range { low, high } = group.extent.latitudes
  prove every home in group.homes() {
    if northing_never_falls() and @canvas().shows(home) {
      @canvas().row(high) <= @canvas().row(home.latitude) <= @canvas().row(low)
    }
  } by {
    // Rows count down the screen, so the highest latitude has the first of them.
    rows_keep_order(@canvas(), low, home.latitude)
    rows_keep_order(@canvas(), home.latitude, high)  // The same goes for the northern edge.
  }

  Range { low: @y_of(high), high: @y_of(low) }
}

// The group's homes have to be in view.
pub fn Screen.spread_of(self, group: Frozen<Group>) -> Spread {
  claim if northing_never_falls() {
    every a in group.homes() {
      every b in group.homes() {
        if @canvas().shows(a) and @canvas().shows(b) {
          @canvas().column(a.longitude) - @canvas().column(b.longitude) <= result.width
            and @canvas().row(a.latitude) - @canvas().row(b.latitude) <= result.height
        }
      }
    }
  }

  (columns, rows) = (@columns_of(group), @rows_of(group))
  Spread { width: columns.high - columns.low, height: rows.high - rows.low }
}

// Whether a marker at one pixel is wholly beside or above a marker at the other.
pub spec fn is_clear_of(a: Pixel, b: Pixel, marker_size: Int) -> Bool {
  a.x + marker_size <= b.x
    or b.x + marker_size <= a.x
    or a.y + marker_size <= b.y
    or b.y + marker_size <= a.y
}

// Whether markers at these two pixels would overlap. Squares that only touch don't.
pub fn overlap(a: Pixel, b: Pixel, marker_size: Length) -> Bool {
  claim result == not is_clear_of(a, b, marker_size)

  (a.x - b.x).abs() < marker_size and (a.y - b.y).abs() < marker_size
}
