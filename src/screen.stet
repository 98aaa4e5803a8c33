// Where homes are drawn on the house hunter's screen, which shows the view in Web Mercator.
import ./canvas {
  Canvas, column_is_on_screen, columns_keep_order, northing_never_falls, rows_keep_order,
}
import ./extent { Extent }
import ./home { Home, Latitude, units_per_degree }
import ./search { View }

const full_turn = 360 * units_per_degree

// Web Mercator ends here, and anything nearer a pole is drawn on that edge.
const max_degrees_from_equator = 85.0511287798

pub type Length = Int where 1 <= it <= 65_535  // in pixels

// Counted from the screen's top left corner.
pub data Pixel { x: Int, y: Int }

// How far apart the outermost homes of a group are drawn, in pixels.
pub data Spread { width: Int, height: Int }

pub fn Spread.diagonal_squared(self) -> Int { @width * @width + @height * @height }

pub type Screen {
  view: View,
  width: Length,
  height: Length,
  pub readonly marker_size: Length,
  top: Int,     // the northing of the view's north edge
  bottom: Int,  // and of its south edge
}
  claim @top == northing(@view.north) and @bottom == northing(@view.south)

pub spec fn Screen.canvas(self) -> Canvas {
  View { south, west, north, east } = @view
  Canvas { south, west, north, east, width: @width, height: @height, marker_size: @marker_size }
}

pub spec fn Screen.draws_at(self, home: Home, pixel: Pixel) -> Bool {
  pixel.x == @canvas().column(home.longitude) and pixel.y == @canvas().row(home.latitude)
}

// The distance north of the equator on a Mercator map, on which a full turn is as wide as it is
// here.
pub fn northing(latitude: Int) -> Int {
  claim never panics
  claim terminates

  degrees = (F64(latitude) / F64(units_per_degree)).clamp(
    -max_degrees_from_equator,
    max_degrees_from_equator,
  )
  units = degrees.to_radians().tan().asinh().to_degrees() * F64(units_per_degree)
  units.round().to_int_clamped(-full_turn / 2, full_turn / 2)  // A Mercator map is square.
}

// A view with no width or no height is drawn along one edge.
fn scale(distance: Int, whole: Int, length: Length) -> Int {
  if whole == 0 { 0 } else { distance * length / whole }
}

pub fn Screen.new(view: View, width: Length, height: Length, marker_size: Length) -> Screen {
  Screen {
    view,
    width,
    height,
    marker_size,
    top: northing(view.north),
    bottom: northing(view.south),
  }
}

// The distance east of the view's west edge.
fn Screen.easting(self, longitude: Int) -> Int {
  longitude - @view.west + if longitude < @view.west { full_turn } else { 0 }
}

fn Screen.x_of(self, longitude: Int) -> Int {
  claim result == @canvas().column(longitude)

  scale(@easting(longitude), @easting(@view.east), @width)
}

fn Screen.y_of(self, latitude: Int) -> Int {
  claim if Latitude.of(latitude) is not none { result == @canvas().row(latitude) }

  scale(@top - northing(latitude), @top - @bottom, @height)
}

// The home has to be in view.
pub fn Screen.pixel_of(self, home: Home) -> Pixel {
  claim @draws_at(home, result)

  Pixel { x: @x_of(home.longitude), y: @y_of(home.latitude) }
}

spec fn Screen.is_drawn_within(self, home: Home, extent: Extent) -> Bool {
  Extent { latitudes, longitudes, .. } = extent
  canvas = @canvas()
  (column, row) = (canvas.column(home.longitude), canvas.row(home.latitude))
  canvas.row(latitudes.high) <= row <= canvas.row(latitudes.low)
    and if longitudes.low < @view.west <= longitudes.high {
      0 <= column <= @width
    } else {
      canvas.column(longitudes.low) <= column <= canvas.column(longitudes.high)
    }
}

proof fn drawn_within(screen: Screen, home: Home, extent: Extent) {
  require northing_never_falls() and extent.holds(home) and screen.canvas().shows(home)
  claim screen.is_drawn_within(home, extent)

  Extent { latitudes, longitudes, .. } = extent
  canvas = screen.canvas()
  rows_keep_order(canvas, latitudes.low, home.latitude)
  rows_keep_order(canvas, home.latitude, latitudes.high)
  if longitudes.low < canvas.west <= longitudes.high {
    // Across the 180th meridian the extent says nothing, but the screen's edges do.
    column_is_on_screen(canvas, home)
  } else {
    columns_keep_order(canvas, longitudes.low, home.longitude)
    columns_keep_order(canvas, home.longitude, longitudes.high)
  }
}

// The extent has to be that of homes in view. If they're on both sides of the 180th meridian, it
// doesn't tell how far apart they are, so they're taken to span the screen.
pub fn Screen.spread_of(self, extent: Extent) -> Spread {
  proved require extent.is_on_globe()
  claim if northing_never_falls() {
    every a: Home {
      every b: Home {
        if extent.holds(a) and extent.holds(b) and @canvas().shows(a) and @canvas().shows(b) {
          @canvas().column(a.longitude) - @canvas().column(b.longitude) <= result.width
            and @canvas().row(a.latitude) - @canvas().row(b.latitude) <= result.height
        }
      }
    }
  }

  prove every home: Home {
    if northing_never_falls() and extent.holds(home) and @canvas().shows(home) {
      @is_drawn_within(home, extent)
    }
  } by {
    drawn_within(self, home, extent)
  }

  Extent { latitudes, longitudes, .. } = extent
  is_on_both_sides = longitudes.low < @view.west <= longitudes.high
  Spread {
    width: if is_on_both_sides { @width } else { @x_of(longitudes.high) - @x_of(longitudes.low) },
    height: @y_of(latitudes.low) - @y_of(latitudes.high),
  }
}

// Whether a marker at one pixel is wholly beside or above a marker at the other.
pub spec fn is_clear_of(a: Pixel, b: Pixel, marker_size: Int) -> Bool {
  a.x + marker_size <= b.x
    or b.x + marker_size <= a.x
    or a.y + marker_size <= b.y
    or b.y + marker_size <= a.y
}

// Whether markers at these two pixels would overlap. Squares that only touch don't.
pub fn overlap(a: Pixel, b: Pixel, marker_size: Length) -> Bool {
  claim result == not is_clear_of(a, b, marker_size)

  (a.x - b.x).abs() < marker_size and (a.y - b.y).abs() < marker_size
}
