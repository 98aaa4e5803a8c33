// What the protocol's values say in the terms of wire.stet, for claims. None of this is compiled.
part of protocol

pub spec fn MapRequest.asked(self) -> AskedMap {
  AskedMap {
    id: @id,
    south: @south,
    west: @west,
    north: @north,
    east: @east,
    min_price: @prices.low,
    max_price: @prices.high,
    min_bedrooms: @bedrooms.low,
    max_bedrooms: @bedrooms.high,
    width: @width,
    height: @height,
    marker_size: @marker_size,
    byte_limit: @byte_limit,
  }
}

pub spec fn Query.shows_matches(self) -> Bool {
  every home: Home {
    if @search.matches(home) { @screen.canvas().shows(home) }
  }
}

pub spec fn PageRequest.asked(self) -> AskedPage {
  AskedPage {
    map: @map.asked(),
    marker: @marker,
    order: @order,
    start: @start,
    price: @after.price else 0,
    id: @after.id,
    byte_limit: @byte_limit,
  }
}

pub spec fn is_as_asked(paging: Paging, asked: AskedPage) -> Bool {
  0 <= min(asked.byte_limit, 65_507) - (31 + 21 * paging.max_homes) < 21
    and asked.order == (if paging.order is :cheapest_first { 0 } else { 1 })
    and if paging.after is some(key) {
      asked.start == 1 and asked.price == (key.price else 0) and asked.id == key.id
    } else {
      asked.start == 0
    }
}

pub spec fn spells_marker(record: [u8], marker: Marker) -> Bool {
  record.size == 21 and describes(record, marker.homes()) and is_at(record, marker.anchor())
}

pub proof fn one_spelling(a: [u8], b: [u8], marker: Marker) {
  require spells_marker(a, marker)
  claim spells_marker(b, marker) == (a == b)

  if spells_marker(b, marker) {
    prove a.be32(9) == b.be32(9) and a.be32(13) == b.be32(13) and a.be32(17) == b.be32(17)
  }
}

pub spec fn spells_page(bytes: [u8], id: Int, page: Page, bounds: Bounds) -> Bool {
  Bounds { south, west, north, east } = bounds
  bytes.size == 31 + 21 * page.homes.size
    and wire.is_page_reply(bytes, id, if page.has_more { 1 } else { 0 })
    and wire.count_before(bytes) == page.skipped
    and wire.home_count(bytes) == page.homes.size
    and wire.box_in(bytes) == wire.Edges { south, west, north, east }
    and every i, home in page.homes { is_entry_for(entry_in(bytes, i), home) }
}
