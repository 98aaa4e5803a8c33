// Chooses the markers for one reply.
//
// It starts with one marker for all the homes, and keeps opening the group that's most spread out
// on screen. The half with the group's anchor stays where it is. The other half gets a new marker,
// or is merged into the one that it would overlap. So markers never move or disappear, and a
// smaller limit only stops the same work sooner.
import ./grid { Grid }
import ./marker { Marker }
import ./screen { Screen }
import ./tree { Group }

pub data Layout {
  markers: List<Marker>,
  has_more_detail: Bool,  // whether a higher limit would give more markers
}

// A group that's worth opening, which is `markers[marker].groups[slot]`.
data Candidate { diagonal_squared: Int, marker: Size, slot: Size }

fn is_more_spread_out(a: Candidate, b: Candidate) -> Bool {
  a.diagonal_squared > b.diagonal_squared
}

// A group that fits under one marker stays closed, since all of its homes overlap each other.
fn offer(edit queue: Heap<Candidate>, screen: Screen, markers: [Marker], marker: Size, slot: Size) {
  spread = screen.spread_of(markers[marker].groups[slot].extent)
  if spread.width < screen.marker_size and spread.height < screen.marker_size { return }
  queue.push(
    Candidate { diagonal_squared: spread.diagonal_squared(), marker, slot },
    is_more_spread_out,
  )
}

// All of the homes have to be in the screen's view.
pub fn lay_out(homes: Frozen<Group>, screen: Screen, max_markers: Size) -> Layout {
  require max_markers >= 1

  var markers: List<Marker> = [Marker { groups: [homes] }]
  var grid = Grid(screen.marker_size), queue = Heap<Candidate>()
  grid.add(screen.pixel_of(homes.anchor))
  offer(edit queue, screen, markers, 0, 0)

  while queue.pop(is_more_spread_out) is some(Candidate { marker, slot, .. }) {
    (staying, leaving) =
      markers[marker].groups[slot].open() else panic("a group with a spread isn't at one spot")
    pixel = screen.pixel_of(leaving.anchor)
    if grid.find_overlap(pixel) is some(other) {
      markers[other].groups.push(leaving)
      offer(edit queue, screen, markers, other, markers[other].groups.size - 1)
    } else if markers.size < max_markers {
      markers.push(Marker { groups: [leaving] })
      grid.add(pixel)
      offer(edit queue, screen, markers, markers.size - 1, 0)
    } else {
      return Layout { markers, has_more_detail: true }
    }

    markers[marker].groups[slot] = staying
    offer(edit queue, screen, markers, marker, slot)
  }

  Layout { markers, has_more_detail: false }
}
