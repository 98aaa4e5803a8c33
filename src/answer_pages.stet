// Answers a request for a page, with the claims that a client relies on.
part of answer

fn page_reply(datagram: [u8], tree: Tree) -> List<u8>? {
  // A page fits the limit that the request ends with, and one datagram.
  claim if result is some(reply) {
    datagram.be16(77) is some(byte_limit) and reply.size <= byte_limit and reply.size <= 65_507
  }

  // Only a request gets a reply, and every request does if its page's limit holds a refusal.
  claim (result is not none)
    == (is_page_request(datagram) and asked_page_in(datagram).byte_limit >= 9)

  // A request that makes no sense is refused, with its id and the lowest status that applies.
  claim if result is some(reply) and asked_page_in(datagram).refusal() is some(status) {
    reply.size == 9 and is_page_reply(reply, asked_map_in(datagram).id, status)
  }

  request = try protocol.parse_page_request(datagram)
  open_marker(request, tree) catch refusal {
    reply = protocol.encode_page_refusal(request.map.id, refusal)
    return if reply.size <= request.byte_limit { reply } else { none }
  }
}

// The map is laid out again for each page, so nothing is kept between requests.
fn open_marker(request: PageRequest, tree: Tree) -> List<u8> fails Refusal {
  claim if request.asked().refusal() is some(status) { fails refusal and refusal.status == status }
  claim if succeeds { 31 <= result.size <= min(Int(request.byte_limit), 65_507) }
  claim if succeeds {
    any marker in markers_for(request.map, tree) {
      protocol.spells_marker(request.marker, marker)
        and request.asked().is_answered_by(result, marker.homes())
    }
  }

  claim if request.asked().refusal() is none and fails refusal {
    refusal is :no_such_marker and every marker in markers_for(request.map, tree) {
      not protocol.spells_marker(request.marker, marker)
    }
  }

  query = request.map.query()
  paging = request.paging()
  layout = summarize(tree, query)
  marker = layout.markers.first_where(each => request.names(each)) else fail :no_such_marker
  list_marker(request, marker, paging, query.search.view)
}

fn list_marker(request: PageRequest, marker: Marker, paging: Paging, view: View) -> List<u8> {
  proved require protocol.is_as_asked(paging, request.asked())
  proved require request.asked().map.refusal() is none
  proved require view.west == request.asked().map.canvas().west
  claim 31 <= result.size <= min(Int(request.byte_limit), 65_507)
  claim request.asked().is_answered_by(result, marker.homes())

  page = pick_page(marker.leaves(), paging)
  bounds = Bounds.around(marker.groups, view)
  reply = protocol.encode_page(request.map.id, page, bounds)
  prove every ordered: List<Home> {
    if request.asked().arranges(marker.homes(), ordered) { request.asked().lists(reply, ordered) }
  } by {
    page_in_bytes(reply, request.asked(), page, bounds, paging, marker.homes(), ordered)
  }

  reply
}

// Take a map, and a request for a page that repeats the map's fields and makes sense.
pub proof fn page_opens_marker_of_map(map_request: [u8], page_request: [u8], tree: Tree) {
  require is_map_request(map_request) and is_page_request(page_request)
  require map_request[8..] == page_request[8..42] and asked_page_in(page_request).refusal() is none

  // If the map has the marker, the page is of just the homes that the map counts in it.
  claim if map_reply(map_request, tree) returns some(map)
      and page_reply(page_request, tree) returns some(page) {
    asked = asked_page_in(page_request)
    every i, homes in sharing_for(map_request, tree).shares {
      if record_in(map, i) == asked.marker { asked.is_answered_by(page, homes) }
    }
  }

  // If the map doesn't have the marker, the status is 7.
  claim if map_reply(map_request, tree) returns some(map)
      and page_reply(page_request, tree) returns some(page) {
    asked = asked_page_in(page_request)
    (any i in 0..marker_count(map) { record_in(map, i) == asked.marker })
      or (page.size == 9 and is_page_reply(page, asked.map.id, 7))
  }

  same_map(map_request, page_request)
  if protocol.parse_map_request(map_request) returns some(a)
      and protocol.parse_page_request(page_request) returns some(b) {
    prove identical(a, MapRequest { ..b.map, id: a.id })
    spec markers = markers_for(a, tree)
    prove identical(markers, markers_for(b.map, tree))
    if map_reply(map_request, tree) returns some(map) {
      prove every i, marker in markers {
        protocol.spells_marker(b.marker, marker) == (record_in(map, i) == b.marker)
      } by {
        protocol.one_spelling(record_in(map, i), b.marker, marker)
      }

      prove every i in 0..markers.size {
        every j in 0..i { record_in(map, i) != record_in(map, j) }
      }
    }
  }
}

// A map of a page's box, with the same filters, is answered and has every home of the marker.
pub proof fn box_shows_whole_marker(map_request: [u8], page_request: [u8], tree: Tree, index: Int) {
  require is_map_request(map_request) and is_page_request(page_request)
  require map_request[8..] == page_request[8..42] and asked_page_in(page_request).refusal() is none
  claim if map_reply(map_request, tree) returns some(map)
      and page_reply(page_request, tree) returns some(page)
      and sharing_for(map_request, tree).shares.get(index) is some(homes)
      and record_in(map, index) == asked_page_in(page_request).marker {
    zoomed = asked_map_in(page_request).zoomed_to_box_in(page)
    zoomed.refusal() is none and every home in homes { zoomed.wants(home) }
  }

  same_map(map_request, page_request)
  page_opens_marker_of_map(map_request, page_request, tree)
  if map_reply(map_request, tree) returns some(map)
      and page_reply(page_request, tree) returns some(page)
      and sharing_for(map_request, tree).shares.get(index) is some(homes)
      and record_in(map, index) == asked_page_in(page_request).marker {
    shares_are_wanted(
      sharing_for(map_request, tree),
      map,
      asked_map_in(map_request),
      tree.homes(),
      index,
    )
    wire.zooming_loses_no_home(asked_map_in(page_request), page, homes)
  }
}
