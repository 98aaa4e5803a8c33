// What the bytes of a request for a page mean, and those of its reply.
part of wire

pub spec fn is_page_request(datagram: [u8]) -> Bool {
  datagram.size == 79 and datagram.starts_with("LST?")
}

pub spec data AskedPage {
  map: AskedMap,
  marker: List<u8>,
  order: Int,
  start: Int,
  price: Int,
  id: Int,
  byte_limit: Int,
}

pub spec fn asked_page_in(request: [u8]) -> AskedPage {
  AskedPage {
    map: asked_map_in(request),
    marker: if request.size >= 63 { request[42..63] } else { [] },
    order: u8_at(request, 63),
    start: u8_at(request, 64),
    price: u32_at(request, 65),
    id: u64_at(request, 69),
    byte_limit: u16_at(request, 77),
  }
}

// The status that the request has to be refused with, whatever the listings are.
pub spec fn AskedPage.refusal(self) -> Int? {
  if @map.refusal() is some(status) { return status }
  if @byte_limit < 52 { return 5 }
  if @order > 1 or @start > 1 { 6 } else { none }
}

pub spec fn is_page_reply(reply: [u8], id: Int, status: Int) -> Bool {
  reply.size >= 9
    and reply.starts_with("LST!")
    and u32_at(reply, 4) == id
    and u8_at(reply, 8) == status
}

// Whether one price and id come before another, in the order that's asked for. A price of 0 is on
// request, and comes after any other.
spec fn AskedPage.puts_before(self, price: Int, id: Int, other_price: Int, other_id: Int) -> Bool {
  (price == other_price and id < other_id)
    or (price != 0 and other_price == 0)
    or (@order == 0 and 0 < price < other_price)
    or (@order == 1 and price > other_price > 0)
}

// Whether `ordered` is these homes in that order. There's one such list if no id is repeated.
pub spec fn AskedPage.arranges(self, homes: [Home], ordered: [Home]) -> Bool {
  is_permutation(ordered, homes) and every j in 0..ordered.size {
    every i in 0..j {
      @puts_before(sent_price(ordered[i]), ordered[i].id, sent_price(ordered[j]), ordered[j].id)
    }
  }
}

// Whichever order is asked for, no home with a price comes after one on request.
pub proof fn on_request_homes_come_last(asked: AskedPage, homes: [Home], ordered: [Home]) {
  require asked.arranges(homes, ordered)
  claim every j in 0..ordered.size {
    every i in 0..j { ordered[i].price is not none or ordered[j].price is none }
  }
}

pub spec fn AskedPage.goes_past(self, home: Home) -> Bool {
  @start == 1 and not @puts_before(@price, @id, sent_price(home), home.id)
}

pub spec fn count_before(page: [u8]) -> Int { u32_at(page, 9) }

pub spec fn home_count(page: [u8]) -> Int { u16_at(page, 13) }

// The 21 bytes of a page's home.
pub spec fn entry_in(page: [u8], index: Int) -> [u8] {
  start = 31 + 21 * index
  if 0 <= index and start + 21 <= page.size { page[start..][..21] } else { [] }
}

pub spec fn is_entry_for(entry: [u8], home: Home) -> Bool {
  i32_at(entry, 0) == home.latitude
    and i32_at(entry, 4) == home.longitude
    and entry.be64(8) == home.id
    and u32_at(entry, 16) == sent_price(home)
    and entry.get(20) == home.bedrooms
}

// Whether the page starts where it was asked to in `ordered`, has as many of the next homes as fit,
// and says whether more follow.
pub spec fn AskedPage.lists(self, page: [u8], ordered: [Home]) -> Bool {
  end = count_before(page) + home_count(page)
  count_before(page) == ordered.count(home => @goes_past(home))
    and end <= ordered.size
    and page.size == 31 + 21 * home_count(page)
    and (end == ordered.size or page.size + 21 > min(@byte_limit, 65_507))
    and is_page_reply(page, @map.id, if end < ordered.size { 1 } else { 0 })
    and every i in 0..home_count(page) {
      is_entry_for(entry_in(page, i), ordered[count_before(page) + i])
    }
}

// Whether the page is the right one for a marker with these homes.
pub spec fn AskedPage.is_answered_by(self, page: [u8], homes: [Home]) -> Bool {
  opaque
  @map.has_tightest_box(page, homes) and every ordered: List<Home> {
    if @arranges(homes, ordered) { @lists(page, ordered) }
  }
}

// The first page starts at the first home. While more follow, a page isn't empty, and going on
// after its last entry starts just where it ended. So pages that are read in turn list each home
// once.
pub proof fn pages_follow_on(asked: AskedPage, page: [u8], homes: [Home], ordered: [Home]) {
  require asked.refusal() is none
    and asked.order >= 0
    and asked.arranges(homes, ordered)
    and asked.lists(page, ordered)
  claim if asked.start == 0 { count_before(page) == 0 }
  claim if is_page_reply(page, asked.map.id, 1) { home_count(page) > 0 }
  claim if home_count(page) > 0 {
    last = entry_in(page, home_count(page) - 1)
    next = AskedPage { ..asked, start: 1, price: u32_at(last, 16), id: u64_at(last, 8) }
    ordered.count(home => next.goes_past(home)) == count_before(page) + home_count(page)
  }

  if home_count(page) > 0 {
    spec end = count_before(page) + home_count(page)
    spec last = entry_in(page, home_count(page) - 1)
    spec next = AskedPage { ..asked, start: 1, price: u32_at(last, 16), id: u64_at(last, 8) }
    prove ordered[..end].count(home => next.goes_past(home)) == end
    prove ordered[end..].count(home => next.goes_past(home)) == 0
  }
}

// How far east of the view's west edge a longitude is. A view of the whole world has 180 and -180
// at its two ends, and in any other they're one place.
spec fn AskedMap.distance_east(self, longitude: Int) -> Int {
  (distance, turn) = (longitude - @west, 360 * degree)
  if @east - @west == turn { return distance }
  if distance < 0 { distance + turn } else if distance >= turn { distance - turn } else { distance }
}

// Whether longitude `a` comes no later than `b`, going east across the view. At one place, 180 is
// first.
spec fn AskedMap.meets_in_order(self, a: Int, b: Int) -> Bool {
  @distance_east(a) < @distance_east(b) or (@distance_east(a) == @distance_east(b) and a >= b)
}

pub spec data Edges { south: Int, west: Int, north: Int, east: Int }

pub spec fn box_in(page: [u8]) -> Edges {
  Edges {
    south: i32_at(page, 15),
    west: i32_at(page, 19),
    north: i32_at(page, 23),
    east: i32_at(page, 27),
  }
}

// The same request for a map, with the page's box as its view.
pub spec fn AskedMap.zoomed_to_box_in(self, page: [u8]) -> AskedMap {
  Edges { south, west, north, east } = box_in(page)
  AskedMap { ..self, south, west, north, east }
}

// Whether each edge of the box is at the outermost of the homes.
pub spec fn AskedMap.has_tightest_box(self, page: [u8], homes: [Home]) -> Bool {
  opaque
  Edges { south, west, north, east } = box_in(page)
  (every home in homes {
    south <= home.latitude <= north
      and @meets_in_order(west, home.longitude)
      and @meets_in_order(home.longitude, east)
  })
    and (any home in homes { home.latitude == south })
    and (any home in homes { home.longitude == west })
    and (any home in homes { home.latitude == north })
    and (any home in homes { home.longitude == east })
}

// Zooming to a marker's box is never refused, and never loses one of its homes.
pub proof fn zooming_loses_no_home(asked: AskedMap, page: [u8], homes: [Home]) {
  require asked.refusal() is none and asked.has_tightest_box(page, homes)
  require every home in homes { asked.wants(home) }
  claim asked.zoomed_to_box_in(page).refusal() is none
  claim every home in homes { asked.zoomed_to_box_in(page).wants(home) }
}
