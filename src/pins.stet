// Why a home that overlaps no other ends up with its own pin. When nothing is left to open, each
// home overlaps its group's anchor, and that overlaps its marker's. So no other home can share a
// marker with a lone one.
part of layout

// Whether the group's homes all overlap each other, so that there's no need to open it.
spec fn is_settled(group: Frozen<Group>, canvas: Canvas) -> Bool {
  opaque
  if northing_never_falls() {
    every a in group.homes() {
      every b in group.homes() {
        if canvas.shows(a) and canvas.shows(b) { canvas.overlaps(place_of(a), place_of(b)) }
      }
    }
  } else {
    true
  }
}

spec fn is_queued(queue: [Candidate], marker: Int, slot: Int) -> Bool {
  any candidate in queue { candidate.marker == marker and candidate.slot == slot }
}

// Whether each group that isn't settled is waiting to be opened.
spec fn all_are_queued(markers: [Marker], queue: [Candidate], canvas: Canvas) -> Bool {
  others_are_queued(markers, queue, canvas, -1, -1)
}

// The same, apart from the group at `markers[marker].groups[slot]`.
spec fn others_are_queued(
  markers: [Marker],
  queue: [Candidate],
  canvas: Canvas,
  marker: Int,
  slot: Int,
) -> Bool {
  every i, each in markers {
    every j, group in each.groups {
      (i == marker and j == slot) or is_settled(group, canvas) or is_queued(queue, i, j)
    }
  }
}

spec fn are_gathered(markers: [Marker], canvas: Canvas) -> Bool {
  every marker in markers { marker.is_gathered(canvas) }
}

spec fn are_drawn_at(markers: [Marker], pixels: [Pixel], screen: Screen) -> Bool {
  markers.size == pixels.size
    and every i, marker in markers { screen.draws_at(marker.anchor(), pixels[i]) }
}

proof fn clear_pixels_are_apart(markers: [Marker], grid: Grid, screen: Screen) {
  require are_drawn_at(markers, grid.pixels, screen) and grid.marker_size == screen.marker_size
  claim are_apart(markers, screen.canvas())
}

proof fn lone_home_has_pin(marker: Marker, home: Home, homes: [Home], canvas: Canvas) {
  require northing_never_falls() and canvas.is_alone(home, homes)
  require marker.homes().count_of(home) == 1
  require every other in marker.homes() { homes.has(other) and canvas.shows(other) }
  require marker.is_gathered(canvas) and every group in marker.groups { is_settled(group, canvas) }
  claim marker.homes() == [home]

  prove every group in marker.groups {
    every other in group.homes() { marker.homes().has(other) }
  }

  prove every group in marker.groups { group.homes().has(group.anchor()) }

  // The home is alone in its group, so it's that group's anchor.
  prove every group in marker.groups {
    if group.homes().has(home) {
      every other in group.homes() { other == home }
    }
  }

  prove any group in marker.groups { group.homes().has(home) }
  prove any group in marker.groups { group.anchor() == home }

  // That overlaps the marker's anchor, which is therefore the same home.
  prove canvas.overlaps(place_of(home), place_of(marker.anchor())) and homes.has(marker.anchor())
  prove marker.anchor() == home

  // And so is the anchor of any other group that was merged into the marker.
  prove every group in marker.groups {
    homes.has(group.anchor()) and canvas.overlaps(place_of(home), place_of(group.anchor()))
  }

  prove every group in marker.groups { group.anchor() == home }
}

proof fn lone_homes_have_pins(markers: [Marker], homes: [Home], canvas: Canvas) {
  require every home: Home { times_counted(markers, home) == homes.count_of(home) }
  require every home in homes { canvas.shows(home) }
  require every marker in markers {
    marker.is_gathered(canvas) and every group in marker.groups { is_settled(group, canvas) }
  }

  claim if northing_never_falls() { pins_lone_homes(markers, homes, canvas) }

  prove every home in homes {
    if northing_never_falls() and canvas.is_alone(home, homes) {
      any marker in markers { marker.homes() == [home] }
    }
  } by {
    if markers.first_where(marker => marker.homes().count_of(home) > 0) is some(marker) {
      lone_home_has_pin(marker, home, homes, canvas)
    }
  }
}
