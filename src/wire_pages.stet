// What the bytes of a request for a page mean, and those of its reply.
part of wire

pub spec fn is_page_request(datagram: [u8]) -> Bool {
  datagram.size == 79 and datagram.starts_with("LST?")
}

pub spec data AskedPage {
  map: Asked,
  marker: List<u8>,
  order: Int,
  start: Int,
  price: Int,
  id: Int,
  byte_limit: Int,
}

pub spec fn asked_page_in(request: [u8]) -> AskedPage {
  AskedPage {
    map: asked_in(request),
    marker: if request.size >= 63 { request[42..63] } else { [] },
    order: u8_at(request, 63),
    start: u8_at(request, 64),
    price: u32_at(request, 65),
    id: u64_at(request, 69),
    byte_limit: u16_at(request, 77),
  }
}

// The status that the request has to be refused with, whatever the listings are.
pub spec fn AskedPage.refusal(self) -> Int? {
  if @map.refusal() is some(status) { return status }
  if @byte_limit < 52 { return 5 }
  if @order > 1 or @start > 1 { 6 } else { none }
}

pub spec fn is_page_reply(reply: [u8], id: Int, status: Int) -> Bool {
  reply.size >= 9
    and reply.starts_with("LST!")
    and u32_at(reply, 4) == id
    and u8_at(reply, 8) == status
}
