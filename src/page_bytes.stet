// Why what's proved of a page and its box holds of their bytes, in the words of wire.stet.
part of answer

proof fn box_in_bytes(reply: [u8], asked: Asked, bounds: Bounds, homes: [Home], view: View) {
  require asked.refusal() is none and view.west == asked.canvas().west
  require bounds.is_around(homes, view)
  require wire.box_in(reply)
    == wire.Edges { south: bounds.south, west: bounds.west, north: bounds.north, east: bounds.east }
  claim asked.has_tightest_box(reply, homes)
}

proof fn page_in_bytes(
  reply: [u8],
  asked: AskedPage,
  page: Page,
  bounds: Bounds,
  paging: Paging,
  homes: [Home],
  ordered: [Home],
) {
  require protocol.spells_page(reply, asked.map.id, page, bounds)
    and protocol.is_as_asked(paging, asked)
  require page.is_from(homes, paging) and asked.arranges(homes, ordered)
  claim asked.lists(reply, ordered)

  prove paging.order.arranges(homes, ordered)

  page_is_run(page, homes, ordered, paging)
  prove page.skipped == homes.count(home => asked.goes_past(home))
  prove page.skipped == ordered.count(home => asked.goes_past(home))
}
