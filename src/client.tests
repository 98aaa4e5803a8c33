// The web tier's side of the protocol, for tests. It uses none of the server's code.
import cursor

// By default, this asks for every home in the world. Coordinates are in degrees.
pub data Query {
  id: u32 = 7,
  south: F64 = -90.0,
  west: F64 = -180.0,
  north: F64 = 90.0,
  east: F64 = 180.0,
  min_price: u32 = 0,
  max_price: u32 = 4_294_967_295,
  min_bedrooms: u8 = 0,
  max_bedrooms: u8 = 255,
  byte_limit: u16 = 1200,
}

pub fn Query.bytes(self) -> List<u8> {
  var bytes = copy "MAP?".bytes
  bytes.put_be32(@id)
  for degrees in [@south, @west, @north, @east] {
    bytes.put_be32(u32.wrap((degrees * 1e7).round().to_int() else panic("it's finite")))
  }

  bytes.put_be32(@min_price)
  bytes.put_be32(@max_price)
  bytes.extend([@min_bedrooms, @max_bedrooms])
  bytes.put_be16(@byte_limit)
  bytes
}

pub data Summary { id: u32, status: u8, total: u32 }

pub fn decode(reply: [u8]) -> Summary {
  var fields = cursor.new(reply)
  expect fields.bytes(4) == "MAP!"
  summary = Summary { id: fields.be32(), status: fields.u8(), total: fields.be32() }
  expect fields.is_at_end()
  summary
}

pub fn refusal(status: u8) -> List<u8> { ['M', 'A', 'P', '!', 0, 0, 0, 7, status] }
