// Turns one datagram into its reply. Nothing here waits or uses a port.
part page_bytes

import ./bounds { Bounds }
import ./canvas { Canvas, northing_never_falls }
import ./home { Home }
import ./layout { Layout, are_apart, fewer_markers_fit, lay_out, pins_lone_homes }
import ./marker { Marker, times_counted, total_count }
import ./page { Page, Paging, page_is_run, pick_page }
import ./protocol { PageRequest, Query, Refusal, MapRequest }
import ./screen { Screen }
import ./search { View }
import ./tree { Tree }
import ./wire {
  AskedMap, AskedPage, Sharing, asked_map_in, asked_page_in, is_page_reply, is_page_request,
  is_map_reply, is_map_request, is_valid_map_request, marker_count, record_in,
}

fn summarize(tree: Tree, query: Query) -> Layout {
  proved require query.shows_matches()

  // Each listing that matches is counted once, and no other is counted at all.
  claim every home: Home {
    times_counted(result.markers, home)
      == if query.search.matches(home) { tree.homes().count_of(home) } else { 0 }
  }

  claim total_count(result.markers) == tree.homes().count(home => query.search.matches(home))
  claim result.markers.size <= query.max_markers
  claim if result.has_more_detail { result.markers.size == query.max_markers }
  claim are_apart(result.markers, query.screen.canvas())
  claim if northing_never_falls() and not result.has_more_detail {
    pins_lone_homes(
      result.markers,
      tree.homes().filter(home => query.search.matches(home)),
      query.screen.canvas(),
    )
  }

  matching = tree.select(query.search) else return Layout { markers: [], has_more_detail: false }
  lay_out(matching, query.screen, query.max_markers)
}

// The markers of a request's map, or none if it's refused.
spec fn markers_for(request: MapRequest, tree: Tree) -> [Marker] {
  if request.query() returns query { summarize(tree, query).markers } else { [] }
}

// Which homes are counted in which marker. A map's claims and its pages' both use this, so they
// speak of the same homes.
spec fn sharing_for(map_request: [u8], tree: Tree) -> Sharing {
  request = protocol.parse_map_request(map_request) else return Sharing { shares: [] }
  Sharing { shares: markers_for(request, tree).map(marker => marker.homes()) }
}

// Returns none if the datagram isn't a request, or if its byte limit can't even hold a refusal.
pub fn reply_to(datagram: [u8], tree: Tree) -> List<u8>? {
  // So the claims on those two cover every reply.
  claim if datagram.starts_with("LST?") {
    result == page_reply(datagram, tree)
  } else {
    result == map_reply(datagram, tree)
  }

  if datagram.starts_with(protocol.page_request_tag) {
    page_reply(datagram, tree)
  } else {
    map_reply(datagram, tree)
  }
}

fn map_reply(datagram: [u8], tree: Tree) -> List<u8>? {
  // A reply fits the limit that the request ends with, and one datagram.
  claim if result is some(reply) {
    datagram.be16(40) is some(byte_limit) and reply.size <= byte_limit and reply.size <= 65_507
  }

  // Only a request gets a reply, and every request does if its limit holds a refusal.
  claim (result is not none)
    == (is_map_request(datagram) and asked_map_in(datagram).byte_limit >= 9)

  // A request that makes no sense is refused, with its id and the reason.
  claim if result is some(reply) and asked_map_in(datagram).refusal() is some(status) {
    reply.size == 9 and is_map_reply(reply, asked_map_in(datagram).id, status)
  }

  // Any other is answered, and its total depends only on its view and filters.
  claim if is_valid_map_request(datagram) {
    result is some(reply)
      and reply.size == 15 + 21 * marker_count(reply)
      and wire.total_in(reply) == tree.homes().count(home => asked_map_in(datagram).wants(home))
  }

  // The answer has the request's id, and only says that there's more if another marker won't fit.
  claim if is_valid_map_request(datagram) and result is some(reply) {
    asked = asked_map_in(datagram)
    is_map_reply(reply, asked.id, 0)
      or (is_map_reply(reply, asked.id, 1) and reply.size + 21 > min(asked.byte_limit, 65_507))
  }

  // Each wanted home is in exactly one marker, whose place, count and prices come from its homes.
  claim if is_valid_map_request(datagram) and result is some(reply) {
    sharing_for(datagram, tree).explains(reply, asked_map_in(datagram), tree.homes())
  }

  // Those markers' bytes are in the reply, which is how a request for a page names one.
  claim if is_valid_map_request(datagram)
      and result is some(reply)
      and protocol.parse_map_request(datagram) returns some(request) {
    markers_for(request, tree).size == marker_count(reply)
      and every i, marker in markers_for(request, tree) {
        protocol.spells_marker(record_in(reply, i), marker)
      }
  }

  // No two markers overlap, where the request's screen draws the coordinates in their bytes.
  claim if is_valid_map_request(datagram) and result is some(reply) {
    wire.has_no_overlap(reply, asked_map_in(datagram).canvas())
  }

  // With status 0, which it has if there's room, a wanted home that overlaps no other has its pin.
  claim if northing_never_falls()
      and result is some(reply)
      and is_map_reply(reply, asked_map_in(datagram).id, 0) {
    asked = asked_map_in(datagram)
    wire.has_lone_pins(reply, tree.homes().filter(home => asked.wants(home)), asked.canvas())
  }

  request = try protocol.parse_map_request(datagram)
  query = request.query() catch refusal {
    reply = protocol.encode_map_refusal(request.id, refusal)
    return if reply.size <= request.byte_limit { reply } else { none }
  }

  layout = summarize(tree, query)
  reply = protocol.encode_map(request.id, layout)
  spec sharing = Sharing { shares: layout.markers.map(marker => marker.homes()) }
  proof apart_in_bytes(reply, layout.markers, query.screen, asked_map_in(datagram).canvas())
  spec wanted = tree.homes().filter(home => asked_map_in(datagram).wants(home))
  proof pins_in_bytes(reply, layout.markers, wanted, query.screen, asked_map_in(datagram).canvas())
  prove sharing.explains(reply, asked_map_in(datagram), tree.homes())
  reply
}

fn page_reply(datagram: [u8], tree: Tree) -> List<u8>? {
  // A page fits the limit that the request ends with, and one datagram.
  claim if result is some(reply) {
    datagram.be16(77) is some(byte_limit) and reply.size <= byte_limit and reply.size <= 65_507
  }

  // Only a request gets a reply, and every request does if its page's limit holds a refusal.
  claim (result is not none)
    == (is_page_request(datagram) and asked_page_in(datagram).byte_limit >= 9)

  // A request that makes no sense is refused, with its id and the lowest status that applies.
  claim if result is some(reply) and asked_page_in(datagram).refusal() is some(status) {
    reply.size == 9 and is_page_reply(reply, asked_map_in(datagram).id, status)
  }

  request = try protocol.parse_page_request(datagram)
  open_marker(request, tree) catch refusal {
    reply = protocol.encode_page_refusal(request.map.id, refusal)
    return if reply.size <= request.byte_limit { reply } else { none }
  }
}

// The map is laid out again for each page, so nothing is kept between requests.
fn open_marker(request: PageRequest, tree: Tree) -> List<u8> fails Refusal {
  claim if request.asked().refusal() is some(status) { fails refusal and refusal.status == status }
  claim if succeeds { 31 <= result.size <= min(Int(request.byte_limit), 65_507) }
  claim if succeeds {
    any marker in markers_for(request.map, tree) {
      protocol.spells_marker(request.marker, marker)
        and request.asked().is_answered_by(result, marker.homes())
    }
  }

  claim if request.asked().refusal() is none and fails refusal {
    refusal is :no_such_marker and every marker in markers_for(request.map, tree) {
      not protocol.spells_marker(request.marker, marker)
    }
  }

  query = request.map.query()
  paging = request.paging()
  layout = summarize(tree, query)
  marker = layout.markers.first_where(each => request.names(each)) else fail :no_such_marker
  list_marker(request, marker, paging, query.search.view)
}

fn list_marker(request: PageRequest, marker: Marker, paging: Paging, view: View) -> List<u8> {
  proved require protocol.is_as_asked(paging, request.asked())
  proved require request.asked().map.refusal() is none
  proved require view.west == request.asked().map.canvas().west
  claim 31 <= result.size <= min(Int(request.byte_limit), 65_507)
  claim request.asked().is_answered_by(result, marker.homes())

  page = pick_page(marker.leaves(), paging)
  bounds = Bounds.around(marker.groups, view)
  reply = protocol.encode_page(request.map.id, page, bounds)
  prove every ordered: List<Home> {
    if request.asked().arranges(marker.homes(), ordered) { request.asked().lists(reply, ordered) }
  } by {
    page_in_bytes(reply, request.asked(), page, bounds, paging, marker.homes(), ordered)
  }

  reply
}

// Take a map, and a request for a page that repeats the map's fields and makes sense.
pub proof fn page_opens_marker_of_map(map_request: [u8], page_request: [u8], tree: Tree) {
  require is_map_request(map_request) and is_page_request(page_request)
  require map_request[8..] == page_request[8..42] and asked_page_in(page_request).refusal() is none

  // If the map has the marker, the page is of just the homes that the map counts in it.
  claim if map_reply(map_request, tree) returns some(map)
      and page_reply(page_request, tree) returns some(page) {
    asked = asked_page_in(page_request)
    every i, homes in sharing_for(map_request, tree).shares {
      if record_in(map, i) == asked.marker { asked.is_answered_by(page, homes) }
    }
  }

  // If the map doesn't have the marker, the status is 7.
  claim if map_reply(map_request, tree) returns some(map)
      and page_reply(page_request, tree) returns some(page) {
    asked = asked_page_in(page_request)
    (any i in 0..marker_count(map) { record_in(map, i) == asked.marker })
      or (page.size == 9 and is_page_reply(page, asked.map.id, 7))
  }

  same_map(map_request, page_request)
  if protocol.parse_map_request(map_request) returns some(a)
      and protocol.parse_page_request(page_request) returns some(b) {
    prove identical(a, MapRequest { ..b.map, id: a.id })
    spec markers = markers_for(a, tree)
    prove identical(markers, markers_for(b.map, tree))
    if map_reply(map_request, tree) returns some(map) {
      prove every i, marker in markers {
        protocol.spells_marker(b.marker, marker) == (record_in(map, i) == b.marker)
      } by {
        protocol.one_spelling(record_in(map, i), b.marker, marker)
      }

      prove every i in 0..markers.size {
        every j in 0..i { record_in(map, i) != record_in(map, j) }
      }
    }
  }
}

// A map of a page's box, with the same filters, is answered and has every home of the marker.
pub proof fn box_shows_whole_marker(map_request: [u8], page_request: [u8], tree: Tree, index: Int) {
  require is_map_request(map_request) and is_page_request(page_request)
  require map_request[8..] == page_request[8..42] and asked_page_in(page_request).refusal() is none
  claim if map_reply(map_request, tree) returns some(map)
      and page_reply(page_request, tree) returns some(page)
      and sharing_for(map_request, tree).shares.get(index) is some(homes)
      and record_in(map, index) == asked_page_in(page_request).marker {
    zoomed = asked_map_in(page_request).zoomed_to_box_in(page)
    zoomed.refusal() is none and every home in homes { zoomed.wants(home) }
  }

  same_map(map_request, page_request)
  page_opens_marker_of_map(map_request, page_request, tree)
  if map_reply(map_request, tree) returns some(map)
      and page_reply(page_request, tree) returns some(page)
      and sharing_for(map_request, tree).shares.get(index) is some(homes)
      and record_in(map, index) == asked_page_in(page_request).marker {
    shares_are_wanted(
      sharing_for(map_request, tree),
      map,
      asked_map_in(map_request),
      tree.homes(),
      index,
    )
    wire.zooming_loses_no_home(asked_map_in(page_request), page, homes)
  }
}

// A home with no price is never in a marker if the request sets a price filter. If it sets none,
// the home is counted just as it would be with a price.
pub proof fn unpriced_home_needs_no_filter(request: [u8], tree: Tree, home: Home) {
  require is_valid_map_request(request) and home.price is none
  claim if map_reply(request, tree) returns some(_) {
    counted = sharing_for(request, tree).shares.sum(share => share.count_of(home))
    if request.be32(24) != 0 or request.be32(28) != 0xffff_ffff {
      counted == 0
    } else if asked_map_in(request).wants(Home { ..home, price: 1 }) {
      counted == tree.homes().count_of(home)
    } else {
      counted == 0
    }
  }
}

// Of two requests that differ only in their byte limits, the one with the smaller limit gets the
// same total, and no more markers.
pub proof fn smaller_limit_gives_less(small: [u8], large: [u8], tree: Tree) {
  require is_valid_map_request(small) and is_map_request(large) and small[..40] == large[..40]
  require asked_map_in(small).byte_limit <= asked_map_in(large).byte_limit
  claim if reply_to(small, tree) returns some(less) and reply_to(large, tree) returns some(more) {
    wire.total_in(less) == wire.total_in(more) and marker_count(less) <= marker_count(more)
  }

  prove identical(asked_map_in(small), AskedMap {
    ..asked_map_in(large),
    byte_limit: asked_map_in(small).byte_limit,
  })

  prove is_valid_map_request(large)

  if protocol.parse_map_request(small) returns some(a)
      and protocol.parse_map_request(large) returns some(b) {
    prove identical(a, protocol.MapRequest { ..b, byte_limit: a.byte_limit })
    if a.query() returns lower and b.query() returns higher {
      prove identical(lower.search, higher.search) and identical(lower.screen, higher.screen)
      smaller_summary(tree, lower, higher)
    }
  }
}

proof fn smaller_summary(tree: Tree, small: Query, large: Query) {
  require identical(small.search, large.search) and identical(small.screen, large.screen)
  require small.max_markers <= large.max_markers and small.shows_matches() and large.shows_matches()
  claim if summarize(tree, small) returns less and summarize(tree, large) returns more {
    less.markers.size <= more.markers.size
  }

  if tree.select(small.search) returns some(matching) {
    fewer_markers_fit(matching, small.screen, small.max_markers, large.max_markers)
  }
}

proof fn apart_in_bytes(reply: [u8], markers: [Marker], screen: Screen, canvas: Canvas) {
  require screen.canvas() == canvas
  require marker_count(reply) == markers.size and are_apart(markers, screen.canvas())
  require every i, marker in markers { wire.is_at(record_in(reply, i), marker.anchor()) }
  claim wire.has_no_overlap(reply, canvas)
}

proof fn pins_in_bytes(
  reply: [u8],
  markers: [Marker],
  homes: [Home],
  screen: Screen,
  canvas: Canvas,
) {
  require screen.canvas() == canvas and marker_count(reply) == markers.size
  require every i, marker in markers { wire.describes(record_in(reply, i), marker.homes()) }
  claim if pins_lone_homes(markers, homes, screen.canvas()) {
    wire.has_lone_pins(reply, homes, canvas)
  }
}
