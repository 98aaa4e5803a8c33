// The bytes of requests and replies. README.md has their layout.
import cursor
import ./bounds { Bounds }
import ./extent { Range }
import ./home { Home, Latitude, Longitude, Price }
import ./layout { Layout }
import ./marker { Marker, total_count }
import ./page { Key, Order, Page, Paging }
import ./screen { Length, Screen }
import ./search { Search, View }
import ./wire { AskedMap, AskedPage, describes, entry_in, is_at, is_entry_for, record_in }

// The tags differ so that a server never answers a reply, and two can't keep each other busy.
const map_request_tag = "MAP?"
const map_reply_tag = "MAP!"
pub const page_request_tag = "LST?"
const page_reply_tag = "LST!"

const map_request_size = 42
pub const page_request_size = 79
const map_header_size = 15
const page_header_size = 31
const home_bytes = 21
const marker_bytes = 21           // A pin and a cluster are the same size.
const max_datagram_size = 65_507  // the most that UDP carries over IPv4

// A reply's status is one of these two, or a Refusal's.
const status_complete: u8 = 0
const status_has_more: u8 = 1

const kind_pin: u8 = 0
const kind_cluster: u8 = 1

const price_on_request: u32 = 0
const no_price_filter = Range { low: 0, high: u32.max_value() }

pub table Refusal | status: u8 {
  bad_view        | 2
  bad_filter      | 3
  bad_screen      | 4
  limit_too_small | 5
  bad_paging      | 6
  no_such_marker  | 7
}

// A request for a map, whose fields haven't been checked yet.
pub data MapRequest {
  id: u32,
  south: i32,
  west: i32,
  north: i32,
  east: i32,
  prices: Range,
  bedrooms: Range,
  width: u16,
  height: u16,
  marker_size: u16,
  byte_limit: u16,
}

pub spec fn MapRequest.asked(self) -> AskedMap {
  AskedMap {
    id: @id,
    south: @south,
    west: @west,
    north: @north,
    east: @east,
    min_price: @prices.low,
    max_price: @prices.high,
    min_bedrooms: @bedrooms.low,
    max_bedrooms: @bedrooms.high,
    width: @width,
    height: @height,
    marker_size: @marker_size,
    byte_limit: @byte_limit,
  }
}

// Returns none if the datagram isn't a request for a map.
pub fn parse_map_request(datagram: [u8]) -> MapRequest? {
  claim (result is not none) == (datagram.size == 42 and datagram.starts_with("MAP?"))
  claim if result is some(request) { datagram.be16(40) == request.byte_limit }
  claim if result is some(request) { request.asked() == wire.asked_map_in(datagram) }

  if datagram.size != map_request_size { return none }
  var fields = cursor.new(try datagram.strip_prefix(map_request_tag))
  read_map_request(edit fields) catch _ { panic("a request's size covers its fields") }
}

fn read_map_request(edit fields: cursor.Cursor) -> MapRequest {
  MapRequest {
    id: fields.be32(),
    south: i32.wrap(fields.be32()),
    west: i32.wrap(fields.be32()),
    north: i32.wrap(fields.be32()),
    east: i32.wrap(fields.be32()),
    prices: Range { low: fields.be32(), high: fields.be32() },
    bedrooms: Range { low: fields.u8(), high: fields.u8() },
    width: fields.be16(),
    height: fields.be16(),
    marker_size: fields.be16(),
    byte_limit: fields.be16(),
  }
}

// A request for a map that makes sense.
pub data Query { search: Search, screen: Screen, max_markers: Size } where max_markers >= 1

pub spec fn Query.shows_matches(self) -> Bool {
  every home: Home {
    if @search.matches(home) { @screen.canvas().shows(home) }
  }
}

pub fn MapRequest.query(self) -> Query fails Refusal {
  claim succeeds == (@asked().refusal() is none)
  claim if fails refusal { @asked().refusal() == Int(refusal.status) }
  claim if succeeds {
    every home: Home { result.search.matches(home) == @asked().wants(home) }
  }

  claim if succeeds {
    result.screen.canvas() == @asked().canvas() and result.shows_matches()
  }

  claim if succeeds {
    0 <= min(Int(@byte_limit), 65_507) - (15 + 21 * result.max_markers) < 21
  }

  view = @view() else fail :bad_view
  if @prices.low > @prices.high or @bedrooms.low > @bedrooms.high { fail :bad_filter }
  screen = @screen(view) else fail :bad_screen
  if @byte_limit < map_header_size + marker_bytes { fail :limit_too_small }
  prices: Range? = if @prices == no_price_filter { none } else { @prices }
  Query {
    search: Search { view, prices, bedrooms: @bedrooms },
    screen,
    max_markers: (min(Int(@byte_limit), max_datagram_size) - map_header_size) / marker_bytes,
  }
}

fn MapRequest.view(self) -> View? {
  if @south > @north { return none }
  View(
    try Latitude.of(@south),
    try Longitude.of(@west),
    try Latitude.of(@north),
    try Longitude.of(@east),
  )
}

fn MapRequest.screen(self, view: View) -> Screen? {
  Screen(view, try Length.of(@width), try Length.of(@height), try Length.of(@marker_size))
}

// A request for a page of one marker's homes, whose fields haven't been checked yet.
pub data PageRequest {
  map: MapRequest,  // Its id is this request's.
  marker: List<u8>,
  order: u8,
  start: u8,
  after: Key,
  byte_limit: u16,
}

pub spec fn PageRequest.asked(self) -> AskedPage {
  AskedPage {
    map: @map.asked(),
    marker: @marker,
    order: @order,
    start: @start,
    price: @after.price else 0,
    id: @after.id,
    byte_limit: @byte_limit,
  }
}

// Returns none if the datagram isn't a request for a page.
pub fn parse_page_request(datagram: [u8]) -> PageRequest? {
  claim (result is not none) == wire.is_page_request(datagram)
  claim if result is some(request) { request.asked() == wire.asked_page_in(datagram) }

  if datagram.size != page_request_size { return none }
  var fields = cursor.new(try datagram.strip_prefix(page_request_tag))
  read_page_request(edit fields) catch _ { panic("a request's size covers its fields") }
}

fn read_page_request(edit fields: cursor.Cursor) -> PageRequest {
  PageRequest {
    map: read_map_request(edit fields),
    marker: fields.bytes(marker_bytes),
    order: fields.u8(),
    start: fields.u8(),
    after: Key { price: Price.of(fields.be32()), id: fields.be64() },
    byte_limit: fields.be16(),
  }
}

// Whether it's a request of either kind, even one that will be refused.
pub fn is_request(datagram: [u8]) -> Bool {
  claim result == (wire.is_map_request(datagram) or wire.is_page_request(datagram))

  parse_map_request(datagram) is not none or parse_page_request(datagram) is not none
}

pub spec fn is_as_asked(paging: Paging, asked: AskedPage) -> Bool {
  0 <= min(asked.byte_limit, 65_507) - (31 + 21 * paging.max_homes) < 21
    and asked.order == (if paging.order is :cheapest_first { 0 } else { 1 })
    and if paging.after is some(key) {
      asked.start == 1 and asked.price == (key.price else 0) and asked.id == key.id
    } else {
      asked.start == 0
    }
}

// The map's refusals have lower statuses, so ask for its query first.
pub fn PageRequest.paging(self) -> Paging fails Refusal {
  claim if @asked().map.refusal() is none {
    if fails refusal {
      @asked().refusal() == Int(refusal.status)
    } else {
      @asked().refusal() is none
    }
  }

  claim if succeeds { is_as_asked(result, @asked()) }

  if @byte_limit < page_header_size + home_bytes { fail :limit_too_small }
  order: Order = match @order {
    0 => :cheapest_first
    1 => :dearest_first
    else => fail :bad_paging
  }

  after: Key? = match @start {
    0 => none
    1 => @after
    else => fail :bad_paging
  }

  Paging {
    order,
    after,
    max_homes: (min(Int(@byte_limit), max_datagram_size) - page_header_size) / home_bytes,
  }
}

pub spec fn spells_marker(record: [u8], marker: Marker) -> Bool {
  record.size == 21 and describes(record, marker.homes()) and is_at(record, marker.anchor())
}

pub proof fn one_spelling(a: [u8], b: [u8], marker: Marker) {
  require spells_marker(a, marker)
  claim spells_marker(b, marker) == (a == b)

  if spells_marker(b, marker) {
    prove a.be32(9) == b.be32(9) and a.be32(13) == b.be32(13) and a.be32(17) == b.be32(17)
  }
}

pub fn PageRequest.names(self, marker: Marker) -> Bool {
  claim result == spells_marker(@marker, marker)

  record = encode_marker(marker)
  proof one_spelling(record, @marker, marker)
  record == @marker
}

fn begin_reply(tag: [u8], id: u32, status: u8) -> List<u8> {
  var bytes = copy tag
  bytes.put_be32(id)
  bytes.push(status)
  bytes
}

pub fn encode_map_refusal(id: u32, refusal: Refusal) -> List<u8> {
  claim result.size == 9 and wire.is_map_reply(result, id, refusal.status)

  begin_reply(map_reply_tag, id, refusal.status)
}

fn encode_marker(marker: Marker) -> List<u8> {
  claim result.size == marker_bytes and describes(result, marker.homes())
  claim is_at(result, marker.anchor())

  var bytes = List<u8>()
  (anchor, count) = (marker.anchor(), marker.count())
  bytes.push(if count == 1 { kind_pin } else { kind_cluster })
  bytes.put_be32(u32.wrap(anchor.latitude))
  bytes.put_be32(u32.wrap(anchor.longitude))
  if count == 1 {
    bytes.put_be64(anchor.id)
    bytes.put_be32(anchor.price else price_on_request)
  } else {
    prices = marker.prices() else Range { low: price_on_request, high: price_on_request }
    bytes.put_be32(u32(count))
    bytes.put_be32(u32(prices.low))
    bytes.put_be32(u32(prices.high))
  }

  bytes
}

pub fn encode_map(id: u32, layout: Layout) -> List<u8> {
  claim result.size == 15 + 21 * layout.markers.size
  claim wire.is_map_reply(result, id, if layout.has_more_detail { 1 } else { 0 })
  claim wire.total_in(result) == total_count(layout.markers)
  claim wire.marker_count(result) == layout.markers.size
  claim every i, marker in layout.markers {
    describes(record_in(result, i), marker.homes()) and is_at(record_in(result, i), marker.anchor())
  }

  status = if layout.has_more_detail { status_has_more } else { status_complete }
  var bytes = begin_reply(map_reply_tag, id, status)
  bytes.put_be32(u32(layout.markers.sum(marker => marker.count())))
  bytes.put_be16(u16(layout.markers.size))
  spec header = bytes
  for done, marker in layout.markers {
    invariant bytes.size == 15 + 21 * done and bytes[..15] == header
    invariant every i in 0..done {
      describes(record_in(bytes, i), layout.markers[i].homes())
        and is_at(record_in(bytes, i), layout.markers[i].anchor())
    }

    bytes.append(encode_marker(marker))
  }

  bytes
}

pub fn encode_page_refusal(id: u32, refusal: Refusal) -> List<u8> {
  claim result.size == 9 and wire.is_page_reply(result, id, refusal.status)

  begin_reply(page_reply_tag, id, refusal.status)
}

fn encode_home(home: Home) -> List<u8> {
  claim result.size == home_bytes and is_entry_for(result, home)

  var bytes = List<u8>()
  bytes.put_be32(u32.wrap(home.latitude))
  bytes.put_be32(u32.wrap(home.longitude))
  bytes.put_be64(home.id)
  bytes.put_be32(home.price else price_on_request)
  bytes.push(home.bedrooms)
  bytes
}

pub spec fn spells_page(bytes: [u8], id: Int, page: Page, bounds: Bounds) -> Bool {
  Bounds { south, west, north, east } = bounds
  bytes.size == 31 + 21 * page.homes.size
    and wire.is_page_reply(bytes, id, if page.has_more { 1 } else { 0 })
    and wire.count_before(bytes) == page.skipped
    and wire.home_count(bytes) == page.homes.size
    and wire.box_in(bytes) == wire.Edges { south, west, north, east }
    and every i, home in page.homes { is_entry_for(entry_in(bytes, i), home) }
}

pub fn encode_page(id: u32, page: Page, bounds: Bounds) -> List<u8> {
  claim spells_page(result, id, page, bounds)

  status = if page.has_more { status_has_more } else { status_complete }
  var bytes = begin_reply(page_reply_tag, id, status)
  bytes.put_be32(u32(page.skipped))
  bytes.put_be16(u16(page.homes.size))
  bytes.put_be32(u32.wrap(bounds.south))
  bytes.put_be32(u32.wrap(bounds.west))
  bytes.put_be32(u32.wrap(bounds.north))
  bytes.put_be32(u32.wrap(bounds.east))
  spec header = bytes
  for done, home in page.homes {
    invariant bytes.size == 31 + 21 * done and bytes[..31] == header
    invariant every i in 0..done { is_entry_for(entry_in(bytes, i), page.homes[i]) }

    bytes.append(encode_home(home))
  }

  bytes
}
