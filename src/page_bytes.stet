// Why what's proved of a page and its box holds of their bytes, and of the map that they came from.
part of answer

proof fn page_in_bytes(
  reply: [u8],
  asked: AskedPage,
  page: Page,
  bounds: Bounds,
  paging: Paging,
  homes: [Home],
  ordered: [Home],
) {
  require protocol.spells_page(reply, asked.map.id, page, bounds)
    and protocol.is_as_asked(paging, asked)
  require page.is_from(homes, paging) and asked.arranges(homes, ordered)
  claim asked.lists(reply, ordered)

  page_is_run(page, homes, ordered, paging)
}

proof fn same_map(map_request: [u8], page_request: [u8]) {
  require is_map_request(map_request) and is_page_request(page_request)
  require map_request[8..] == page_request[8..42]
  claim identical(asked_map_in(map_request), AskedMap {
    ..asked_map_in(page_request),
    id: asked_map_in(map_request).id,
  })
}

proof fn shares_are_wanted(
  sharing: Sharing,
  map: [u8],
  asked: AskedMap,
  listings: [Home],
  index: Int,
) {
  require sharing.explains(map, asked, listings) and 0 <= index < sharing.shares.size
  claim every home in sharing.shares[index] { asked.wants(home) }
}
