// What the bytes of a request for a page mean, and those of its reply.
part of wire

pub spec fn is_page_request(datagram: [u8]) -> Bool {
  datagram.size == 79 and datagram.starts_with("LST?")
}

pub spec data AskedPage {
  map: Asked,
  marker: List<u8>,
  order: Int,
  start: Int,
  price: Int,
  id: Int,
  byte_limit: Int,
}

pub spec fn asked_page_in(request: [u8]) -> AskedPage {
  AskedPage {
    map: asked_in(request),
    marker: if request.size >= 63 { request[42..63] } else { [] },
    order: u8_at(request, 63),
    start: u8_at(request, 64),
    price: u32_at(request, 65),
    id: u64_at(request, 69),
    byte_limit: u16_at(request, 77),
  }
}

// The status that the request has to be refused with, whatever the listings are.
pub spec fn AskedPage.refusal(self) -> Int? {
  if @map.refusal() is some(status) { return status }
  if @byte_limit < 52 { return 5 }
  if @order > 1 or @start > 1 { 6 } else { none }
}

pub spec fn is_page_reply(reply: [u8], id: Int, status: Int) -> Bool {
  reply.size >= 9
    and reply.starts_with("LST!")
    and u32_at(reply, 4) == id
    and u8_at(reply, 8) == status
}

// How far east of the view's west edge a longitude is. A view of the whole world has 180 and -180
// at its two ends, and in any other they're one place.
spec fn Asked.distance_east(self, longitude: Int) -> Int {
  (distance, turn) = (longitude - @west, 360 * degree)
  if @east - @west == turn { return distance }
  if distance < 0 { distance + turn } else if distance >= turn { distance - turn } else { distance }
}

// Whether longitude `a` comes no later than `b`, going east across the view. At one place, 180 is
// first.
spec fn Asked.meets_in_order(self, a: Int, b: Int) -> Bool {
  @distance_east(a) < @distance_east(b) or (@distance_east(a) == @distance_east(b) and a >= b)
}

// The same request for a map, with the page's box as its view.
pub spec fn Asked.zoomed_to_box_in(self, page: [u8]) -> Asked {
  Asked {
    ..self,
    south: i32_at(page, 15),
    west: i32_at(page, 19),
    north: i32_at(page, 23),
    east: i32_at(page, 27),
  }
}

// Whether each edge of the box is at the outermost of the homes.
pub spec fn Asked.has_tightest_box(self, page: [u8], homes: [Home]) -> Bool {
  opaque
  Asked { south, west, north, east, .. } = @zoomed_to_box_in(page)
  (every home in homes {
    south <= home.latitude <= north
      and @meets_in_order(west, home.longitude)
      and @meets_in_order(home.longitude, east)
  })
    and (any home in homes { home.latitude == south })
    and (any home in homes { home.longitude == west })
    and (any home in homes { home.latitude == north })
    and (any home in homes { home.longitude == east })
}

// Zooming to a marker's box is never refused, and never loses one of its homes.
pub proof fn zooming_loses_no_home(asked: Asked, page: [u8], homes: [Home]) {
  require asked.refusal() is none and asked.has_tightest_box(page, homes)
  require every home in homes { asked.wants(home) }
  claim asked.zoomed_to_box_in(page).refusal() is none
  claim every home in homes { asked.zoomed_to_box_in(page).wants(home) }
}
