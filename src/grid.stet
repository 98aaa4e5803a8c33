// The pixels that have markers, kept so that a marker that's in the way is quick to find.
import ./screen { Length, Pixel, is_clear_of, overlap }

// A cell is as large as a marker, so it holds one at most, and a marker can only overlap those in
// the nine cells around it. Markers are numbered in the order they were added.
pub type Grid {
  pub readonly marker_size: Length,
  pub readonly pixels: List<Pixel> = [],
  cells: Map<(Int, Int), Size> = Map(),
}
  claim every index, pixel in @pixels { @cells.get(cell_of(pixel, @marker_size)) == index }
  claim every i in 0..@pixels.size {
    every j in 0..i { is_clear_of(@pixels[i], @pixels[j], @marker_size) }
  }

pub fn Grid.new(marker_size: Length) -> Grid { Grid { marker_size } }

fn cell_of(pixel: Pixel, marker_size: Length) -> (Int, Int) {
  (pixel.x.floor_div(marker_size), pixel.y.floor_div(marker_size))
}

fn distance_squared(a: Pixel, b: Pixel) -> Int { (a.x - b.x).pow(2) + (a.y - b.y).pow(2) }

// Whether `nearest` is as near as each marker that `pixel` overlaps in the columns before `x`, or
// in that one above row `y`. If it's none, there must be no such marker.
spec fn Grid.is_nearest_before(self, pixel: Pixel, nearest: Size?, x: Int, y: Int) -> Bool {
  every other in @pixels {
    (column, row) = cell_of(other, @marker_size)
    if (column < x or (column == x and row < y)) and not is_clear_of(pixel, other, @marker_size) {
      nearest is some(best) and best < @pixels.size and is_as_near(pixel, @pixels[best], other)
    }
  }
}

// Whether `a` is at least as near to `pixel` as `b` is, in a straight line.
spec fn is_as_near(pixel: Pixel, a: Pixel, b: Pixel) -> Bool {
  opaque
  (a.x - pixel.x) * (a.x - pixel.x) + (a.y - pixel.y) * (a.y - pixel.y)
    <= (b.x - pixel.x) * (b.x - pixel.x) + (b.y - pixel.y) * (b.y - pixel.y)
}

// Returns the nearest of the markers that one at `pixel` would overlap.
pub fn Grid.find_overlap(self, pixel: Pixel) -> Size? {
  claim if result is some(index) {
    index < @pixels.size and not is_clear_of(pixel, @pixels[index], @marker_size)
  }

  claim if result is none {
    every other in @pixels { is_clear_of(pixel, other, @marker_size) }
  }

  claim if result is some(index) {
    every other in @pixels {
      is_clear_of(pixel, other, @marker_size) or is_as_near(pixel, @pixels[index], other)
    }
  }

  (column, row) = cell_of(pixel, @marker_size)
  var nearest: Size? = none
  for x in column - 1..column + 2 {
    invariant @is_nearest_before(pixel, nearest, x, row - 1)

    for y in row - 1..row + 2 {
      invariant @is_nearest_before(pixel, nearest, x, y)

      index = @cells.get((x, y)) else continue
      other = @pixels[index]
      if not overlap(pixel, other, @marker_size) { continue }
      if nearest is some(best)
          and distance_squared(pixel, @pixels[best]) <= distance_squared(pixel, other) {
        continue
      }

      nearest = index
    }
  }

  prove every other in @pixels {
    is_clear_of(pixel, other, @marker_size) or cell_of(other, @marker_size).0 < column + 2
  }

  prove @is_nearest_before(pixel, nearest, column + 2, row - 1)
  nearest
}

pub fn Grid.add(edit self, pixel: Pixel) {
  proved require every other in @pixels { is_clear_of(pixel, other, @marker_size) }
  claim @pixels == old @pixels + [pixel]

  @cells[cell_of(pixel, @marker_size)] = @pixels.size
  @pixels.push(pixel)
}
