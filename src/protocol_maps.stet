// The bytes of a request for a map, and of its reply.
part of protocol

const map_request_tag = "MAP?"
const map_reply_tag = "MAP!"

const map_request_size = 42
const map_header_size = 15
const marker_bytes = 21  // A pin and a cluster are the same size.

const kind_pin: u8 = 0
const kind_cluster: u8 = 1

const no_price_filter = Range { low: 0, high: u32.max_value() }

// A request for a map, whose fields haven't been checked yet.
pub data MapRequest {
  id: u32,
  south: i32,
  west: i32,
  north: i32,
  east: i32,
  prices: Range,
  bedrooms: Range,
  width: u16,
  height: u16,
  marker_size: u16,
  byte_limit: u16,
}

// Returns none if the datagram isn't a request for a map.
pub fn parse_map_request(datagram: [u8]) -> MapRequest? {
  claim (result is not none) == (datagram.size == 42 and datagram.starts_with("MAP?"))
  claim if result is some(request) { datagram.be16(40) == request.byte_limit }
  claim if result is some(request) { request.asked() == wire.asked_map_in(datagram) }

  if datagram.size != map_request_size { return none }
  var fields = cursor.new(try datagram.strip_prefix(map_request_tag))
  read_map_request(edit fields) catch _ { panic("a request's size covers its fields") }
}

fn read_map_request(edit fields: cursor.Cursor) -> MapRequest {
  MapRequest {
    id: fields.be32(),
    south: i32.wrap(fields.be32()),
    west: i32.wrap(fields.be32()),
    north: i32.wrap(fields.be32()),
    east: i32.wrap(fields.be32()),
    prices: Range { low: fields.be32(), high: fields.be32() },
    bedrooms: Range { low: fields.u8(), high: fields.u8() },
    width: fields.be16(),
    height: fields.be16(),
    marker_size: fields.be16(),
    byte_limit: fields.be16(),
  }
}

// A request for a map that makes sense.
pub data Query { search: Search, screen: Screen, max_markers: Size } where max_markers >= 1

pub fn MapRequest.query(self) -> Query fails Refusal {
  claim succeeds == (@asked().refusal() is none)
  claim if fails refusal { @asked().refusal() == Int(refusal.status) }
  claim if succeeds {
    every home: Home { result.search.matches(home) == @asked().wants(home) }
  }

  claim if succeeds {
    result.screen.canvas() == @asked().canvas() and result.shows_matches()
  }

  claim if succeeds {
    0 <= min(Int(@byte_limit), 65_507) - (15 + 21 * result.max_markers) < 21
  }

  view = @view() else fail :bad_view
  if @prices.low > @prices.high or @bedrooms.low > @bedrooms.high { fail :bad_filter }
  screen = @screen(view) else fail :bad_screen
  if @byte_limit < map_header_size + marker_bytes { fail :limit_too_small }
  prices: Range? = if @prices == no_price_filter { none } else { @prices }
  Query {
    search: Search { view, prices, bedrooms: @bedrooms },
    screen,
    max_markers: (min(Int(@byte_limit), max_datagram_size) - map_header_size) / marker_bytes,
  }
}

fn MapRequest.view(self) -> View? {
  if @south > @north { return none }
  View(
    try Latitude.of(@south),
    try Longitude.of(@west),
    try Latitude.of(@north),
    try Longitude.of(@east),
  )
}

fn MapRequest.screen(self, view: View) -> Screen? {
  Screen(view, try Length.of(@width), try Length.of(@height), try Length.of(@marker_size))
}

pub fn encode_map_refusal(id: u32, refusal: Refusal) -> List<u8> {
  claim result.size == 9 and wire.is_map_reply(result, id, refusal.status)

  begin_reply(map_reply_tag, id, refusal.status)
}

fn encode_marker(marker: Marker) -> List<u8> {
  claim result.size == marker_bytes and describes(result, marker.homes())
  claim is_at(result, marker.anchor())

  var bytes = List<u8>()
  (anchor, count) = (marker.anchor(), marker.count())
  bytes.push(if count == 1 { kind_pin } else { kind_cluster })
  bytes.put_be32(u32.wrap(anchor.latitude))
  bytes.put_be32(u32.wrap(anchor.longitude))
  if count == 1 {
    bytes.put_be64(anchor.id)
    bytes.put_be32(anchor.price else price_on_request)
  } else {
    prices = marker.prices() else Range { low: price_on_request, high: price_on_request }
    bytes.put_be32(u32(count))
    bytes.put_be32(u32(prices.low))
    bytes.put_be32(u32(prices.high))
  }

  bytes
}

pub fn encode_map(id: u32, layout: Layout) -> List<u8> {
  claim result.size == 15 + 21 * layout.markers.size
  claim wire.is_map_reply(result, id, if layout.has_more_detail { 1 } else { 0 })
  claim wire.total_in(result) == total_count(layout.markers)
  claim wire.marker_count(result) == layout.markers.size
  claim every i, marker in layout.markers {
    describes(record_in(result, i), marker.homes()) and is_at(record_in(result, i), marker.anchor())
  }

  status = if layout.has_more_detail { status_has_more } else { status_complete }
  var bytes = begin_reply(map_reply_tag, id, status)
  bytes.put_be32(u32(layout.markers.sum(marker => marker.count())))
  bytes.put_be16(u16(layout.markers.size))
  spec header = bytes
  for done, marker in layout.markers {
    invariant bytes.size == 15 + 21 * done and bytes[..15] == header
    invariant every i in 0..done {
      describes(record_in(bytes, i), layout.markers[i].homes())
        and is_at(record_in(bytes, i), layout.markers[i].anchor())
    }

    bytes.append(encode_marker(marker))
  }

  bytes
}
