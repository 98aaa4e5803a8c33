// Where the client draws a place, for claims. None of this is compiled. The only code that it calls
// is `northing`, whose floats the prover can't follow.
import ./home { Home }
import ./screen { northing }

const pole = 900_000_000
const full_turn = 3_600_000_000

pub spec data Place { latitude: Int, longitude: Int }

pub spec fn place_of(home: Home) -> Place {
  Place { latitude: home.latitude, longitude: home.longitude }
}

// The edges of the view, and sizes in pixels.
pub spec data Canvas {
  south: Int,
  west: Int,
  north: Int,
  east: Int,
  width: Int,
  height: Int,
  marker_size: Int,
}

spec fn Canvas.east_of_edge(self, longitude: Int) -> Int {
  if longitude >= @west { longitude - @west } else { longitude + full_turn - @west }
}

spec fn Canvas.south_of_edge(self, latitude: Int) -> Int {
  northing(@north.clamp(-pole, pole)) - northing(latitude.clamp(-pole, pole))
}

// Which of `length` pixels a distance falls in, if they span `whole`.
spec fn pixel_at(distance: Int, whole: Int, length: Int) -> Int {
  if whole == 0 { 0 } else { distance * length / whole }
}

pub spec fn Canvas.column(self, longitude: Int) -> Int {
  opaque
  pixel_at(@east_of_edge(longitude), @east_of_edge(@east), @width)
}

pub spec fn Canvas.row(self, latitude: Int) -> Int {
  opaque
  pixel_at(@south_of_edge(latitude), @south_of_edge(@south), @height)
}

// Whether markers at these two places would overlap.
pub spec fn Canvas.overlaps(self, a: Place, b: Place) -> Bool {
  (@column(a.longitude) - @column(b.longitude)).abs() < @marker_size
    and (@row(a.latitude) - @row(b.latitude)).abs() < @marker_size
}
