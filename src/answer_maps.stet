// Answers a request for a map, with the claims that a client relies on.
part of answer

fn map_reply(datagram: [u8], tree: Tree) -> List<u8>? {
  // A reply fits the limit that the request ends with, and one datagram.
  claim if result is some(reply) {
    datagram.be16(40) is some(byte_limit) and reply.size <= byte_limit and reply.size <= 65_507
  }

  // Only a request gets a reply, and every request does if its limit holds a refusal.
  claim (result is not none)
    == (is_map_request(datagram) and asked_map_in(datagram).byte_limit >= 9)

  // A request that makes no sense is refused, with its id and the reason.
  claim if result is some(reply) and asked_map_in(datagram).refusal() is some(status) {
    reply.size == 9 and is_map_reply(reply, asked_map_in(datagram).id, status)
  }

  // Any other is answered, and its total depends only on its view and filters.
  claim if is_valid_map_request(datagram) {
    result is some(reply)
      and reply.size == 15 + 21 * marker_count(reply)
      and wire.total_in(reply) == tree.homes().count(home => asked_map_in(datagram).wants(home))
  }

  // The answer has the request's id, and only says that there's more if another marker won't fit.
  claim if is_valid_map_request(datagram) and result is some(reply) {
    asked = asked_map_in(datagram)
    is_map_reply(reply, asked.id, 0)
      or (is_map_reply(reply, asked.id, 1) and reply.size + 21 > min(asked.byte_limit, 65_507))
  }

  // Each wanted home is in exactly one marker, whose place, count and prices come from its homes.
  claim if is_valid_map_request(datagram) and result is some(reply) {
    sharing_for(datagram, tree).explains(reply, asked_map_in(datagram), tree.homes())
  }

  // Those markers' bytes are in the reply, which is how a request for a page names one.
  claim if is_valid_map_request(datagram)
      and result is some(reply)
      and protocol.parse_map_request(datagram) returns some(request) {
    markers_for(request, tree).size == marker_count(reply)
      and every i, marker in markers_for(request, tree) {
        protocol.spells_marker(record_in(reply, i), marker)
      }
  }

  // No two markers overlap, where the request's screen draws the coordinates in their bytes.
  claim if is_valid_map_request(datagram) and result is some(reply) {
    wire.has_no_overlap(reply, asked_map_in(datagram).canvas())
  }

  // With status 0, which it has if there's room, a wanted home that overlaps no other has its pin.
  claim if northing_never_falls()
      and result is some(reply)
      and is_map_reply(reply, asked_map_in(datagram).id, 0) {
    asked = asked_map_in(datagram)
    wire.has_lone_pins(reply, tree.homes().filter(home => asked.wants(home)), asked.canvas())
  }

  request = try protocol.parse_map_request(datagram)
  query = request.query() catch refusal {
    reply = protocol.encode_map_refusal(request.id, refusal)
    return if reply.size <= request.byte_limit { reply } else { none }
  }

  layout = summarize(tree, query)
  reply = protocol.encode_map(request.id, layout)
  spec sharing = Sharing { shares: layout.markers.map(marker => marker.homes()) }
  proof apart_in_bytes(reply, layout.markers, query.screen, asked_map_in(datagram).canvas())
  spec wanted = tree.homes().filter(home => asked_map_in(datagram).wants(home))
  proof pins_in_bytes(reply, layout.markers, wanted, query.screen, asked_map_in(datagram).canvas())
  prove sharing.explains(reply, asked_map_in(datagram), tree.homes())
  reply
}

// Of two requests that differ only in their byte limits, the one with the smaller limit gets the
// same total, and no more markers.
pub proof fn smaller_limit_gives_less(small: [u8], large: [u8], tree: Tree) {
  require is_valid_map_request(small) and is_map_request(large) and small[..40] == large[..40]
  require asked_map_in(small).byte_limit <= asked_map_in(large).byte_limit
  claim if reply_to(small, tree) returns some(less) and reply_to(large, tree) returns some(more) {
    wire.total_in(less) == wire.total_in(more) and marker_count(less) <= marker_count(more)
  }

  prove identical(asked_map_in(small), AskedMap {
    ..asked_map_in(large),
    byte_limit: asked_map_in(small).byte_limit,
  })

  prove is_valid_map_request(large)

  if protocol.parse_map_request(small) returns some(a)
      and protocol.parse_map_request(large) returns some(b) {
    prove identical(a, protocol.MapRequest { ..b, byte_limit: a.byte_limit })
    if a.query() returns lower and b.query() returns higher {
      prove identical(lower.search, higher.search) and identical(lower.screen, higher.screen)
      smaller_summary(tree, lower, higher)
    }
  }
}

// A home on request is never in a marker if the request sets a price filter. If it sets none,
// the home is counted just as it would be with a price.
pub proof fn on_request_home_needs_no_filter(request: [u8], tree: Tree, home: Home) {
  require is_valid_map_request(request) and home.price is none
  claim if map_reply(request, tree) returns some(_) {
    counted = sharing_for(request, tree).shares.sum(share => share.count_of(home))
    if request.be32(24) != 0 or request.be32(28) != 0xffff_ffff {
      counted == 0
    } else if asked_map_in(request).wants(Home { ..home, price: 1 }) {
      counted == tree.homes().count_of(home)
    } else {
      counted == 0
    }
  }
}
