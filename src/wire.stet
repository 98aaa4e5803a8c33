// What the bytes of a request and a reply mean, as README.md gives them, for the claims on
// `map_reply` and `page_reply`. None of this is compiled. It doesn't call the code that it judges,
// and has its own numbers, so that one slip can't change both.
part wire_pages

import ./canvas { Canvas, Place, place_of }
import ./extent { Range, is_price_range_of }
import ./home { Home }

const degree = 10_000_000

spec fn u8_at(bytes: [u8], at: Int) -> Int { bytes.get(at) else 0 }

spec fn u16_at(bytes: [u8], at: Int) -> Int { bytes.be16(at) else 0 }

spec fn u32_at(bytes: [u8], at: Int) -> Int { bytes.be32(at) else 0 }

spec fn u64_at(bytes: [u8], at: Int) -> Int { bytes.be64(at) else 0 }

spec fn i32_at(bytes: [u8], at: Int) -> Int {
  if u32_at(bytes, at) < 1 << 31 { u32_at(bytes, at) } else { u32_at(bytes, at) - (1 << 32) }
}

pub spec fn is_map_request(datagram: [u8]) -> Bool {
  datagram.size == 42 and datagram.starts_with("MAP?")
}

pub spec data AskedMap {
  id: Int,
  south: Int,
  west: Int,
  north: Int,
  east: Int,
  min_price: Int,
  max_price: Int,
  min_bedrooms: Int,
  max_bedrooms: Int,
  width: Int,
  height: Int,
  marker_size: Int,
  byte_limit: Int,
}

pub spec fn asked_map_in(request: [u8]) -> AskedMap {
  AskedMap {
    id: u32_at(request, 4),
    south: i32_at(request, 8),
    west: i32_at(request, 12),
    north: i32_at(request, 16),
    east: i32_at(request, 20),
    min_price: u32_at(request, 24),
    max_price: u32_at(request, 28),
    min_bedrooms: u8_at(request, 32),
    max_bedrooms: u8_at(request, 33),
    width: u16_at(request, 34),
    height: u16_at(request, 36),
    marker_size: u16_at(request, 38),
    byte_limit: u16_at(request, 40),
  }
}

// The status that the request has to be refused with, if any.
pub spec fn AskedMap.refusal(self) -> Int? {
  if not (-90 * degree <= @south <= @north <= 90 * degree) { return 2 }
  if @west.abs() > 180 * degree or @east.abs() > 180 * degree { return 2 }
  if @min_price > @max_price or @min_bedrooms > @max_bedrooms { return 3 }
  if @width == 0 or @height == 0 or @marker_size == 0 { return 4 }
  if @byte_limit < 36 { 5 } else { none }
}

pub spec fn is_valid_map_request(datagram: [u8]) -> Bool {
  is_map_request(datagram) and asked_map_in(datagram).refusal() is none
}

// Whether you meet this meridian on the way east from the view's west edge to its east edge.
// Longitudes that are a full turn apart, as 180 and -180 are, name the same one.
spec fn AskedMap.spans(self, longitude: Int) -> Bool {
  end = if @west <= @east { @east } else { @east + 360 * degree }
  @west <= longitude - 360 * degree <= end
    or @west <= longitude <= end
    or @west <= longitude + 360 * degree <= end
}

// A home on request is sent with a price of 0.
pub spec fn sent_price(home: Home) -> Int { home.price else 0 }

spec fn AskedMap.allows_price_of(self, home: Home) -> Bool {
  if home.price is some(price) {
    @min_price <= price <= @max_price
  } else {
    @min_price == 0 and @max_price == 4_294_967_295
  }
}

// Whether the home is in view and passes the filters.
pub spec fn AskedMap.wants(self, home: Home) -> Bool {
  @south <= home.latitude <= @north
    and @spans(home.longitude)
    and @allows_price_of(home)
    and @min_bedrooms <= home.bedrooms <= @max_bedrooms
}

// Unless the view is of the whole world, an edge on the 180th meridian is written as a crossing of
// it. That's the same edge, but a home at either of its longitudes is then drawn on it.
pub spec fn AskedMap.canvas(self) -> Canvas {
  is_whole_world = @east - @west == 360 * degree
  Canvas {
    south: @south,
    west: if @west.abs() == 180 * degree and not is_whole_world { 180 * degree } else { @west },
    north: @north,
    east: if @east.abs() == 180 * degree and not is_whole_world { -180 * degree } else { @east },
    width: @width,
    height: @height,
    marker_size: @marker_size,
  }
}

// Whether these bytes begin as a reply to the map's request with this id does.
pub spec fn is_map_reply(reply: [u8], id: Int, status: Int) -> Bool {
  reply.size >= 9
    and reply.starts_with("MAP!")
    and u32_at(reply, 4) == id
    and u8_at(reply, 8) == status
}

pub spec fn total_in(reply: [u8]) -> Int { u32_at(reply, 9) }

pub spec fn marker_count(reply: [u8]) -> Int { u16_at(reply, 13) }

// The 21 bytes of a reply's marker.
pub spec fn record_in(reply: [u8], index: Int) -> [u8] {
  start = 15 + 21 * index
  if 0 <= index and start + 21 <= reply.size { reply[start..][..21] } else { [] }
}

pub spec fn place_in(record: [u8]) -> Place {
  Place { latitude: i32_at(record, 1), longitude: i32_at(record, 5) }
}

pub spec fn is_at(record: [u8], home: Home) -> Bool { place_in(record) == place_of(home) }

pub spec fn is_pin_for(record: [u8], home: Home) -> Bool {
  record.get(0) == 0
    and is_at(record, home)
    and record.be64(9) == home.id
    and record.be32(17) is some(price)
    and price == sent_price(home)
}

// Whether a client that reads this record learns the truth about the marker's homes.
pub spec fn describes(record: [u8], homes: [Home]) -> Bool {
  if homes.size == 1 {
    is_pin_for(record, homes[0])
  } else {
    record.get(0) == 1
      and (any home in homes { is_at(record, home) })
      and record.be32(9) is some(count)
      and count == homes.size
      and record.be32(13) is some(low)
      and record.be32(17) is some(high)
      and is_price_range_of(if low == 0 and high == 0 { none } else { Range { low, high } }, homes)
  }
}

// A home on request never makes a cluster look cheap, or hides the prices of its other homes.
pub proof fn cluster_shows_no_false_bargain(record: [u8], homes: [Home]) {
  require describes(record, homes) and homes.size > 1
  claim if any home in homes { home.price is not none } {
    u32_at(record, 13) > 0 and any home in homes { sent_price(home) == u32_at(record, 13) }
  }
}

pub spec fn has_no_overlap(reply: [u8], canvas: Canvas) -> Bool {
  opaque
  every i in 0..marker_count(reply) {
    every j in 0..i {
      not canvas.overlaps(place_in(record_in(reply, i)), place_in(record_in(reply, j)))
    }
  }
}

// Whether each of these homes that overlaps no other has its own pin.
pub spec fn has_lone_pins(reply: [u8], homes: [Home], canvas: Canvas) -> Bool {
  opaque
  every home in homes {
    if canvas.is_alone(home, homes) {
      any i in 0..marker_count(reply) { is_pin_for(record_in(reply, i), home) }
    }
  }
}

// The homes that each of a reply's markers stands for. The reply doesn't list them.
pub spec data Sharing { shares: List<List<Home>> }

// Whether each wanted listing is in exactly one share, no other home is in any, and each marker
// describes its share.
pub spec fn Sharing.explains(self, reply: [u8], asked: AskedMap, listings: [Home]) -> Bool {
  @shares.size == marker_count(reply)
    and (every i, share in @shares { describes(record_in(reply, i), share) })
    and every home: Home {
      @shares.sum(share => share.count_of(home))
        == if asked.wants(home) { listings.count_of(home) } else { 0 }
    }
}
