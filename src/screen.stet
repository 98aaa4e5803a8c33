// Where homes are drawn on the house hunter's screen, which shows the view in Web Mercator.
import ./canvas { Canvas }
import ./extent { Extent }
import ./home { Home, units_per_degree }
import ./search { View }

const full_turn = 360 * units_per_degree

// Web Mercator ends here, and anything nearer a pole is drawn on that edge.
const max_degrees_from_equator = 85.0511287798

pub type Length = Int where 1 <= it <= 65_535  // in pixels

// Counted from the screen's top left corner.
pub data Pixel { x: Int, y: Int }

// How far apart the outermost homes of a group are drawn, in pixels.
pub data Spread { width: Int, height: Int }

pub fn Spread.diagonal_squared(self) -> Int { @width * @width + @height * @height }

pub type Screen {
  view: View,
  width: Length,
  height: Length,
  pub readonly marker_size: Length,
  top: Int,     // the northing of the view's north edge
  bottom: Int,  // and of its south edge
}
  claim @top == northing(@view.north) and @bottom == northing(@view.south)

pub spec fn Screen.canvas(self) -> Canvas {
  View { south, west, north, east } = @view
  Canvas { south, west, north, east, width: @width, height: @height, marker_size: @marker_size }
}

pub spec fn Screen.draws_at(self, home: Home, pixel: Pixel) -> Bool {
  pixel.x == @canvas().column(home.longitude) and pixel.y == @canvas().row(home.latitude)
}

// The distance north of the equator on a Mercator map, on which a full turn is as wide as it is
// here.
pub fn northing(latitude: Int) -> Int {
  degrees = (F64(latitude) / F64(units_per_degree)).clamp(
    -max_degrees_from_equator,
    max_degrees_from_equator,
  )
  units = degrees.to_radians().tan().asinh().to_degrees() * F64(units_per_degree)
  units.round().to_int(-full_turn, full_turn) else panic("a Mercator map is square")
}

// A view with no width or no height is drawn along one edge.
fn scale(distance: Int, whole: Int, length: Length) -> Int {
  if whole == 0 { 0 } else { distance * length / whole }
}

pub fn Screen.new(view: View, width: Length, height: Length, marker_size: Length) -> Screen {
  Screen {
    view,
    width,
    height,
    marker_size,
    top: northing(view.north),
    bottom: northing(view.south),
  }
}

// The distance east of the view's west edge.
fn Screen.easting(self, longitude: Int) -> Int {
  longitude - @view.west + if longitude < @view.west { full_turn } else { 0 }
}

fn Screen.x_of(self, longitude: Int) -> Int {
  scale(@easting(longitude), @easting(@view.east), @width)
}

fn Screen.y_of(self, latitude: Int) -> Int {
  scale(@top - northing(latitude), @top - @bottom, @height)
}

// The home has to be in view.
pub fn Screen.pixel_of(self, home: Home) -> Pixel {
  claim @draws_at(home, result)

  Pixel { x: @x_of(home.longitude), y: @y_of(home.latitude) }
}

// The extent has to be that of homes in view. If they're on both sides of the 180th meridian, it
// doesn't tell how far apart they are, so they're taken to span the screen.
pub fn Screen.spread_of(self, extent: Extent) -> Spread {
  Extent { latitudes, longitudes, .. } = extent
  is_on_both_sides = longitudes.low < @view.west <= longitudes.high
  Spread {
    width: if is_on_both_sides { @width } else { @x_of(longitudes.high) - @x_of(longitudes.low) },
    height: @y_of(latitudes.low) - @y_of(latitudes.high),
  }
}

// Whether a marker at one pixel is wholly beside or above a marker at the other.
pub spec fn is_clear_of(a: Pixel, b: Pixel, marker_size: Int) -> Bool {
  a.x + marker_size <= b.x
    or b.x + marker_size <= a.x
    or a.y + marker_size <= b.y
    or b.y + marker_size <= a.y
}

// Whether markers at these two pixels would overlap. Squares that only touch don't.
pub fn overlap(a: Pixel, b: Pixel, marker_size: Length) -> Bool {
  claim result == not is_clear_of(a, b, marker_size)

  (a.x - b.x).abs() < marker_size and (a.y - b.y).abs() < marker_size
}
