// Chooses the markers for one reply.
//
// It starts with one marker for all the homes, and keeps opening the group that's most spread out
// on screen. The half with the group's anchor stays where it is. The other half gets a new marker,
// or is merged into the one that it would overlap. So markers never move or disappear, and a
// smaller limit only stops the same work sooner.
part limits, pins

import ./canvas { Canvas, northing_never_falls, place_of }
import ./grid { Grid }
import ./home { Home }
import ./marker { Marker, times_counted, total_count }
import ./screen { Pixel, Screen }
import ./tree { Group }

pub data Layout {
  markers: List<Marker>,
  has_more_detail: Bool,  // whether a higher limit would give more markers
}

pub spec fn are_apart(markers: [Marker], canvas: Canvas) -> Bool {
  opaque
  every i in 0..markers.size {
    every j in 0..i {
      not canvas.overlaps(place_of(markers[i].anchor()), place_of(markers[j].anchor()))
    }
  }
}

// Whether each of the homes that overlaps no other has a marker to itself.
pub spec fn pins_lone_homes(markers: [Marker], homes: [Home], canvas: Canvas) -> Bool {
  opaque
  every home in homes {
    if canvas.is_alone(home, homes) {
      any marker in markers { marker.homes() == [home] }
    }
  }
}

// A group that's worth opening, which is `markers[marker].groups[slot]`.
data Candidate { diagonal_squared: Int, marker: Size, slot: Size }

fn is_more_spread_out(a: Candidate, b: Candidate) -> Bool {
  a.diagonal_squared > b.diagonal_squared
}

// A group that fits under one marker stays closed, since all of its homes overlap each other.
fn offer(edit queue: Heap<Candidate>, screen: Screen, markers: [Marker], marker: Size, slot: Size) {
  proved require others_are_queued(markers, queue.items(), screen.canvas(), marker, slot)
  claim all_are_queued(markers, queue.items(), screen.canvas())

  spread = screen.spread_of(markers[marker].groups[slot])
  if spread.width < screen.marker_size and spread.height < screen.marker_size { return }
  queue.push(
    Candidate { diagonal_squared: spread.diagonal_squared(), marker, slot },
    is_more_spread_out,
  )
}

pub fn lay_out(homes: Frozen<Group>, screen: Screen, max_markers: Size) -> Layout {
  require max_markers >= 1
  proved require every home in homes.homes() { screen.canvas().shows(home) }
  claim every home: Home {
    times_counted(result.markers, home) == homes.homes().count_of(home)
  }

  claim total_count(result.markers) == homes.count
  claim result.markers.size <= max_markers
  claim if result.has_more_detail { result.markers.size == max_markers }
  claim are_apart(result.markers, screen.canvas())
  claim if northing_never_falls() and not result.has_more_detail {
    pins_lone_homes(result.markers, homes.homes(), screen.canvas())
  }

  var markers: List<Marker> = [Marker(homes, homes.find_anchor())]
  var grid = Grid(screen.marker_size), queue = Heap<Candidate>()
  grid.add(screen.pixel_of(markers[0].anchor()))
  offer(edit queue, screen, markers, 0, 0)

  while queue.pop(is_more_spread_out) is some(Candidate { marker, slot, .. }) {
    invariant every home: Home { times_counted(markers, home) == homes.homes().count_of(home) }
    invariant total_count(markers) == homes.count
    invariant markers.size <= max_markers and grid.pixels.size == markers.size
    invariant grid.marker_size == screen.marker_size
    invariant are_drawn_at(markers, grid.pixels, screen)
    invariant are_gathered(markers, screen.canvas())
    invariant all_are_queued(markers, queue.items(), screen.canvas())

    prove others_are_queued(markers, queue.items(), screen.canvas(), marker, slot)
    (staying, leaving) =
      markers[marker].groups[slot].open() else panic("a group with a spread isn't at one spot")
    anchor = leaving.find_anchor()
    prove leaving.homes().size == leaving.count
    pixel = screen.pixel_of(anchor)
    in_the_way = grid.find_overlap(pixel)
    if in_the_way is none and markers.size == max_markers {
      proof clear_pixels_are_apart(markers, grid, screen)
      return Layout { markers, has_more_detail: true }
    }

    markers[marker].shrink(slot, staying)
    prove total_count(markers) == homes.count - leaving.count
    prove are_drawn_at(markers, grid.pixels, screen)
    prove are_gathered(markers, screen.canvas())
    offer(edit queue, screen, markers, marker, slot)
    if in_the_way is some(other) {
      prove other < markers.size and screen.draws_at(markers[other].anchor(), grid.pixels[other])
      prove screen.canvas().overlaps(place_of(markers[other].anchor()), place_of(leaving.anchor()))
      markers[other].merge(leaving)
      offer(edit queue, screen, markers, other, markers[other].groups.size - 1)
    } else {
      markers.push(Marker(leaving, anchor))
      grid.add(pixel)
      offer(edit queue, screen, markers, markers.size - 1, 0)
    }
  }

  proof lone_homes_have_pins(markers, homes.homes(), screen.canvas())
  Layout { markers, has_more_detail: false }
}
