// The web tier's side of the protocol, for tests. It uses none of the server's code.
import cursor
import math { pi }

// By default, this asks for every home in the world. Coordinates are in degrees.
pub data Query {
  id: u32 = 7,
  south: F64 = -90.0,
  west: F64 = -180.0,
  north: F64 = 90.0,
  east: F64 = 180.0,
  min_price: u32 = 0,
  max_price: u32 = 4_294_967_295,
  min_bedrooms: u8 = 0,
  max_bedrooms: u8 = 255,
  width: u16 = 1024,
  height: u16 = 768,
  marker_size: u16 = 32,
  byte_limit: u16 = 1200,
}

pub const world = Query { width: 1280, height: 800 }

fn to_units(degrees: F64) -> Int { (degrees * 1e7).round().to_int() else panic("it's finite") }

pub fn Query.bytes(self) -> List<u8> {
  var bytes = copy "MAP?".bytes
  bytes.put_be32(@id)
  for degrees in [@south, @west, @north, @east] { bytes.put_be32(u32.wrap(to_units(degrees))) }

  bytes.put_be32(@min_price)
  bytes.put_be32(@max_price)
  bytes.extend([@min_bedrooms, @max_bedrooms])
  for number in [@width, @height, @marker_size, @byte_limit] { bytes.put_be16(number) }

  bytes
}

// A latitude and a longitude, in ten-millionths of a degree.
pub type Place = (i32, i32)

pub fn Query.east_of_edge(self, longitude: Int) -> Int {
  distance = longitude - to_units(@west)
  if distance < 0 { distance + to_units(360.0) } else { distance }
}

// A price of 0 is on request.
pub fn Query.wants(self, place: Place, price: u32, bedrooms: u8) -> Bool {
  to_units(@south) <= place.0 <= to_units(@north)
    and @east_of_edge(place.1) <= @east_of_edge(to_units(@east))
    and @min_price <= price <= @max_price
    and (price > 0 or @max_price == 4_294_967_295)
    and @min_bedrooms <= bedrooms <= @max_bedrooms
}

// The server's map is in whole units too, which shows on a view that's a few centimeters high.
fn mercator(degrees: F64) -> Int {
  radians = degrees.clamp(-85.0511287798, 85.0511287798).to_radians()
  to_units((pi / 4.0 + radians / 2.0).tan().ln().to_degrees())
}

fn Query.draw(self, place: Place) -> (Int, Int) {
  (across, down) = (@east_of_edge(to_units(@east)), mercator(@north) - mercator(@south))
  (
    @east_of_edge(place.1) * @width / max(across, 1),
    (mercator(@north) - mercator(F64(place.0) / 1e7)) * @height / max(down, 1),
  )
}

// How far apart two places are drawn, across or down, whichever is more.
pub fn Query.pixels_between(self, a: Place, b: Place) -> Int { gap(@draw(a), @draw(b)) }

fn gap(a: (Int, Int), b: (Int, Int)) -> Int { max((a.0 - b.0).abs(), (a.1 - b.1).abs()) }

// For each of these places, whether a marker there would overlap none at the others.
pub fn Query.are_alone(self, places: [Place]) -> List<Bool> {
  pixels = places.map(place => @draw(place))
  pixels.map(a => pixels.count(b => gap(a, b) < @marker_size) == 1)
}

pub type Mark =
  | pin(latitude: i32, longitude: i32, id: u64, price: u32)
  | cluster(latitude: i32, longitude: i32, count: u32, min_price: u32, max_price: u32)

pub fn Mark.count(self) -> Int {
  match self {
    :pin(_, _, _, _) => 1
    :cluster(_, _, count, _, _) => count
  }
}

pub fn Mark.place(self) -> Place {
  match self {
    :pin(latitude, longitude, _, _) | :cluster(latitude, longitude, _, _, _) =>
      (latitude, longitude)
  }
}

fn read_mark(edit fields: cursor.Cursor) -> Mark {
  (kind, latitude, longitude) = (fields.u8(), i32.wrap(fields.be32()), i32.wrap(fields.be32()))
  match kind {
    0 => :pin(latitude, longitude, fields.be64(), fields.be32())
    1 => :cluster(latitude, longitude, fields.be32(), fields.be32(), fields.be32())
    else => panic("there's no marker of kind {kind}")
  }
}

pub data Summary { id: u32, status: u8, total: u32, marks: List<Mark> }

pub fn decode_map(reply: [u8]) -> Summary {
  var fields = cursor.new(reply)
  expect fields.bytes(4) == "MAP!"
  var summary = Summary { id: fields.be32(), status: fields.u8(), total: fields.be32(), marks: [] }
  for _ in 0..Int(fields.be16()) { summary.marks.push(read_mark(edit fields)) }

  expect fields.is_at_end() and summary.marks.sum(mark => mark.count()) == summary.total
  summary
}

pub fn map_refusal(status: u8) -> List<u8> { ['M', 'A', 'P', '!', 0, 0, 0, 7, status] }

fn Mark.bytes(self) -> List<u8> {
  var bytes: List<u8> = [if self is :pin(_, _, _, _) { 0 } else { 1 }]
  for coordinate in [@place().0, @place().1] { bytes.put_be32(u32.wrap(coordinate)) }

  match self {
    :pin(_, _, id, price) => {
      bytes.put_be64(id)
      bytes.put_be32(price)
    }
    :cluster(_, _, count, low, high) => for number in [count, low, high] { bytes.put_be32(number) }
  }

  bytes
}

// By default, this asks for the first page of the marker's homes, cheapest first.
pub data Opening {
  map: Query,
  mark: Mark,
  order: u8 = 0,
  start: u8 = 0,
  price: u32 = 0,
  id: u64 = 0,
  byte_limit: u16 = 1200,
}

pub fn Opening.after(self, price: u32, id: u64) -> Opening {
  Opening { ..self, start: 1, price, id }
}

pub fn Opening.bytes(self) -> List<u8> {
  var bytes = concat(["LST?", @map.bytes()[4..], @mark.bytes()])
  bytes.extend([@order, @start])
  bytes.put_be32(@price)
  bytes.put_be64(@id)
  bytes.put_be16(@byte_limit)
  bytes
}

pub data Listing { place: Place, id: u64, price: u32, bedrooms: u8 }

// The box is its south, west, north and east, in degrees.
pub data Page { id: u32, status: u8, before: u32, box: (F64, F64, F64, F64), homes: List<Listing> }

pub fn Page.ids(self) -> List<u64> { @homes.map(home => home.id) }

fn read_degrees(edit fields: cursor.Cursor) -> F64 { F64(i32.wrap(fields.be32())) / 1e7 }

pub fn decode_page(reply: [u8]) -> Page {
  var fields = cursor.new(reply)
  expect fields.bytes(4) == "LST!"
  (id, status, before, count) = (fields.be32(), fields.u8(), fields.be32(), fields.be16())
  (south, west) = (read_degrees(edit fields), read_degrees(edit fields))
  (north, east) = (read_degrees(edit fields), read_degrees(edit fields))
  var homes = List<Listing>()
  for _ in 0..Int(count) {
    place = (i32.wrap(fields.be32()), i32.wrap(fields.be32()))
    homes.push(Listing { place, id: fields.be64(), price: fields.be32(), bedrooms: fields.u8() })
  }

  expect fields.is_at_end()
  Page { id, status, before, box: (south, west, north, east), homes }
}

pub fn page_refusal(status: u8) -> List<u8> { ['L', 'S', 'T', '!', 0, 0, 0, 7, status] }
