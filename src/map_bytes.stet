// Why what's proved of a map's markers holds of the reply's bytes.
part of answer

proof fn apart_in_bytes(reply: [u8], markers: [Marker], screen: Screen, canvas: Canvas) {
  require screen.canvas() == canvas
  require marker_count(reply) == markers.size and are_apart(markers, screen.canvas())
  require every i, marker in markers { wire.is_at(record_in(reply, i), marker.anchor()) }
  claim wire.has_no_overlap(reply, canvas)
}

proof fn pins_in_bytes(
  reply: [u8],
  markers: [Marker],
  homes: [Home],
  screen: Screen,
  canvas: Canvas,
) {
  require screen.canvas() == canvas and marker_count(reply) == markers.size
  require every i, marker in markers { wire.describes(record_in(reply, i), marker.homes()) }
  claim if pins_lone_homes(markers, homes, screen.canvas()) {
    wire.has_lone_pins(reply, homes, canvas)
  }
}

proof fn smaller_summary(tree: Tree, small: Query, large: Query) {
  require identical(small.search, large.search) and identical(small.screen, large.screen)
  require small.max_markers <= large.max_markers and small.shows_matches() and large.shows_matches()
  claim if summarize(tree, small) returns less and summarize(tree, large) returns more {
    less.markers.size <= more.markers.size
  }

  if tree.select(small.search) returns some(matching) {
    fewer_markers_fit(matching, small.screen, small.max_markers, large.max_markers)
  }
}
