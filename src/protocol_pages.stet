// The bytes of a request for a page, and of its reply.
part of protocol

pub const page_request_tag = "LST?"
const page_reply_tag = "LST!"

const page_request_size = 79
const page_header_size = 31
const home_bytes = 21

// A request for a page of one marker's homes, whose fields haven't been checked yet.
pub data PageRequest {
  map: MapRequest,  // Its id is this request's.
  marker: List<u8>,
  order: u8,
  start: u8,
  after: Key,
  byte_limit: u16,
}

// Returns none if the datagram isn't a request for a page.
pub fn parse_page_request(datagram: [u8]) -> PageRequest? {
  claim (result is not none) == wire.is_page_request(datagram)
  claim if result is some(request) { request.asked() == wire.asked_page_in(datagram) }

  if datagram.size != page_request_size { return none }
  var fields = cursor.new(try datagram.strip_prefix(page_request_tag))
  read_page_request(edit fields) catch _ { panic("a request's size covers its fields") }
}

fn read_page_request(edit fields: cursor.Cursor) -> PageRequest {
  PageRequest {
    map: read_map_request(edit fields),
    marker: fields.bytes(marker_bytes),
    order: fields.u8(),
    start: fields.u8(),
    after: Key { price: Price.of(fields.be32()), id: fields.be64() },
    byte_limit: fields.be16(),
  }
}

// The map's refusals have lower statuses, so ask for its query first.
pub fn PageRequest.paging(self) -> Paging fails Refusal {
  claim if @asked().map.refusal() is none {
    if fails refusal {
      @asked().refusal() == Int(refusal.status)
    } else {
      @asked().refusal() is none
    }
  }

  claim if succeeds { is_as_asked(result, @asked()) }

  if @byte_limit < page_header_size + home_bytes { fail :limit_too_small }
  order: Order = match @order {
    0 => :cheapest_first
    1 => :dearest_first
    else => fail :bad_paging
  }

  after: Key? = match @start {
    0 => none
    1 => @after
    else => fail :bad_paging
  }

  Paging {
    order,
    after,
    max_homes: (min(Int(@byte_limit), max_datagram_size) - page_header_size) / home_bytes,
  }
}

pub fn PageRequest.names(self, marker: Marker) -> Bool {
  claim result == spells_marker(@marker, marker)

  record = encode_marker(marker)
  proof one_spelling(record, @marker, marker)
  record == @marker
}

pub fn encode_page_refusal(id: u32, refusal: Refusal) -> List<u8> {
  claim result.size == 9 and wire.is_page_reply(result, id, refusal.status)

  begin_reply(page_reply_tag, id, refusal.status)
}

fn encode_home(home: Home) -> List<u8> {
  claim result.size == home_bytes and is_entry_for(result, home)

  var bytes = List<u8>()
  bytes.put_be32(u32.wrap(home.latitude))
  bytes.put_be32(u32.wrap(home.longitude))
  bytes.put_be64(home.id)
  bytes.put_be32(home.price else price_on_request)
  bytes.push(home.bedrooms)
  bytes
}

pub fn encode_page(id: u32, page: Page, bounds: Bounds) -> List<u8> {
  claim spells_page(result, id, page, bounds)

  status = if page.has_more { status_has_more } else { status_complete }
  var bytes = begin_reply(page_reply_tag, id, status)
  bytes.put_be32(u32(page.skipped))
  bytes.put_be16(u16(page.homes.size))
  bytes.put_be32(u32.wrap(bounds.south))
  bytes.put_be32(u32.wrap(bounds.west))
  bytes.put_be32(u32.wrap(bounds.north))
  bytes.put_be32(u32.wrap(bounds.east))
  spec header = bytes
  for done, home in page.homes {
    invariant bytes.size == 31 + 21 * done and bytes[..31] == header
    invariant every i in 0..done { is_entry_for(entry_in(bytes, i), page.homes[i]) }

    bytes.append(encode_home(home))
  }

  bytes
}
