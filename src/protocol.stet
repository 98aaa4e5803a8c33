// The bytes of requests and replies. README.md has their layout.
import cursor
import ./extent { Range }
import ./home { Latitude, Longitude }
import ./search { Search, View }

// The tags differ so that a server never answers a reply, and two can't keep each other busy.
const request_tag = "MAP?"
const reply_tag = "MAP!"

pub const request_size = 36

pub table Refusal | status: u8 {
  bad_view        | 2
  bad_filter      | 3
}

// A request whose fields haven't been checked yet.
pub data Request {
  id: u32,
  south: i32,
  west: i32,
  north: i32,
  east: i32,
  prices: Range,
  bedrooms: Range,
  byte_limit: u16,
}

// Returns none if the datagram isn't a request.
pub fn parse_request(datagram: [u8]) -> Request? {
  if datagram.size != request_size { return none }
  var fields = cursor.new(try datagram.strip_prefix(request_tag))
  read_request(edit fields) catch _ { panic("a request's size covers its fields") }
}

fn read_request(edit fields: cursor.Cursor) -> Request {
  Request {
    id: fields.be32(),
    south: i32.wrap(fields.be32()),
    west: i32.wrap(fields.be32()),
    north: i32.wrap(fields.be32()),
    east: i32.wrap(fields.be32()),
    prices: Range { low: fields.be32(), high: fields.be32() },
    bedrooms: Range { low: fields.u8(), high: fields.u8() },
    byte_limit: fields.be16(),
  }
}

pub fn Request.search(self) -> Search fails Refusal {
  view = @view() else fail :bad_view
  if @prices.low > @prices.high or @bedrooms.low > @bedrooms.high { fail :bad_filter }
  Search { view, prices: @prices, bedrooms: @bedrooms }
}

fn Request.view(self) -> View? {
  if @south > @north { return none }
  View {
    south: try Latitude.of(@south),
    west: try Longitude.of(@west),
    north: try Latitude.of(@north),
    east: try Longitude.of(@east),
  }
}

fn begin_reply(id: u32, status: u8) -> List<u8> {
  var bytes = copy reply_tag.bytes
  bytes.put_be32(id)
  bytes.push(status)
  bytes
}

pub fn encode_refusal(id: u32, refusal: Refusal) -> List<u8> { begin_reply(id, refusal.status) }

pub fn encode_total(id: u32, total: Size) -> List<u8> {
  var bytes = begin_reply(id, 0)
  bytes.put_be32(u32(total))
  bytes
}
