// Turns one datagram into its reply. Nothing here waits or uses a port.
part answer_maps, answer_pages, map_bytes, page_bytes

import ./bounds { Bounds }
import ./canvas { Canvas, northing_never_falls }
import ./home { Home }
import ./layout { Layout, are_apart, fewer_markers_fit, lay_out, pins_lone_homes }
import ./marker { Marker, times_counted, total_count }
import ./page { Page, Paging, page_is_run, pick_page }
import ./protocol { MapRequest, PageRequest, Query, Refusal }
import ./screen { Screen }
import ./search { View }
import ./tree { Tree }
import ./wire {
  AskedMap, AskedPage, Sharing, asked_map_in, asked_page_in, is_map_reply, is_map_request,
  is_page_reply, is_page_request, is_valid_map_request, marker_count, record_in,
}

// Returns none if the datagram isn't a request, or if its byte limit can't even hold a refusal.
pub fn reply_to(datagram: [u8], tree: Tree) -> List<u8>? {
  // So the claims on those two cover every reply.
  claim if datagram.starts_with("LST?") {
    result == page_reply(datagram, tree)
  } else {
    result == map_reply(datagram, tree)
  }

  if datagram.starts_with(protocol.page_request_tag) {
    page_reply(datagram, tree)
  } else {
    map_reply(datagram, tree)
  }
}

// A page is of one of its map's markers, so both kinds of request come through here.
fn summarize(tree: Tree, query: Query) -> Layout {
  proved require query.shows_matches()

  // Each listing that matches is counted once, and no other is counted at all.
  claim every home: Home {
    times_counted(result.markers, home)
      == if query.search.matches(home) { tree.homes().count_of(home) } else { 0 }
  }

  claim total_count(result.markers) == tree.homes().count(home => query.search.matches(home))
  claim result.markers.size <= query.max_markers
  claim if result.has_more_detail { result.markers.size == query.max_markers }
  claim are_apart(result.markers, query.screen.canvas())
  claim if northing_never_falls() and not result.has_more_detail {
    pins_lone_homes(
      result.markers,
      tree.homes().filter(home => query.search.matches(home)),
      query.screen.canvas(),
    )
  }

  matching = tree.select(query.search) else return Layout { markers: [], has_more_detail: false }
  lay_out(matching, query.screen, query.max_markers)
}

// The markers of a request's map, or none if it's refused.
spec fn markers_for(request: MapRequest, tree: Tree) -> [Marker] {
  if request.query() returns query { summarize(tree, query).markers } else { [] }
}

// Which homes are counted in which marker. A map's claims and its pages' both use this, so they
// speak of the same homes.
spec fn sharing_for(map_request: [u8], tree: Tree) -> Sharing {
  request = protocol.parse_map_request(map_request) else return Sharing { shares: [] }
  Sharing { shares: markers_for(request, tree).map(marker => marker.homes()) }
}
