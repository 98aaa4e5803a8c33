// Where the client draws a place, for claims. None of this is compiled. The only code that it calls
// is `northing`, whose floats the prover can't follow.
import ./home { Home }
import ./screen

const pole = 900_000_000
const full_turn = 3_600_000_000

spec fn northing(latitude: Int) -> Int { screen.northing(latitude.clamp(-pole, pole)) }

// Whether a place that's further north is never drawn lower. This isn't proved, so the claims that
// need it have it as a condition, and slow/every_latitude.stet checks it.
pub spec fn northing_never_falls() -> Bool {
  opaque
  every a in -pole..=pole {
    every b in -pole..=pole {
      if a <= b { northing(a) <= northing(b) }
    }
  }
}

pub spec data Place { latitude: Int, longitude: Int }

pub spec fn place_of(home: Home) -> Place {
  Place { latitude: home.latitude, longitude: home.longitude }
}

// The edges of the view, and sizes in pixels.
pub spec data Canvas {
  south: Int,
  west: Int,
  north: Int,
  east: Int,
  width: Int,
  height: Int,
  marker_size: Int,
}

spec fn Canvas.east_of_edge(self, longitude: Int) -> Int {
  if longitude >= @west { longitude - @west } else { longitude + full_turn - @west }
}

spec fn Canvas.south_of_edge(self, latitude: Int) -> Int { northing(@north) - northing(latitude) }

// Which of `length` pixels a distance falls in, if they span `whole`.
spec fn pixel_at(distance: Int, whole: Int, length: Int) -> Int {
  if whole == 0 { 0 } else { distance * length / whole }
}

pub spec fn Canvas.column(self, longitude: Int) -> Int {
  opaque
  pixel_at(@east_of_edge(longitude), @east_of_edge(@east), @width)
}

pub spec fn Canvas.row(self, latitude: Int) -> Int {
  opaque
  pixel_at(@south_of_edge(latitude), @south_of_edge(@south), @height)
}

// Whether markers at these two places would overlap.
pub spec fn Canvas.overlaps(self, a: Place, b: Place) -> Bool {
  (@column(a.longitude) - @column(b.longitude)).abs() < @marker_size
    and (@row(a.latitude) - @row(b.latitude)).abs() < @marker_size
}

// Whether this is one of the homes, and overlaps no other.
pub spec fn Canvas.is_alone(self, home: Home, homes: [Home]) -> Bool {
  homes.count_of(home) == 1 and every other in homes {
    other == home or not @overlaps(place_of(home), place_of(other))
  }
}

pub spec fn Canvas.shows(self, home: Home) -> Bool {
  @south <= home.latitude <= @north and @east_of_edge(home.longitude) <= @east_of_edge(@east)
}

pub proof fn columns_keep_order(canvas: Canvas, west: Int, east: Int) {
  require canvas.width >= 0 and canvas.west - canvas.east <= full_turn
  require west <= east and not (west < canvas.west <= east)
  claim canvas.column(west) <= canvas.column(east)
}

pub proof fn rows_keep_order(canvas: Canvas, south: Int, north: Int) {
  require northing_never_falls() and canvas.height >= 0 and canvas.south <= canvas.north
  require south <= north
  claim canvas.row(north) <= canvas.row(south)

  prove northing(south.clamp(-pole, pole)) <= northing(north.clamp(-pole, pole))
  prove northing(canvas.south.clamp(-pole, pole)) <= northing(canvas.north.clamp(-pole, pole))
}
