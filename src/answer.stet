// Turns one datagram into its reply. Nothing here waits or uses a port.
import ./home { Home }
import ./layout { Layout, are_apart, lay_out }
import ./marker { times_counted, total_count }
import ./protocol { Query }
import ./tree { Tree }
import ./wire { asked_in, is_reply, is_request, is_valid_request, total_in }

fn summarize(tree: Tree, query: Query) -> Layout {
  // Each listing that matches is counted once, and no other is counted at all.
  claim every home: Home {
    times_counted(result.markers, home)
      == if query.search.matches(home) { tree.homes().count_of(home) } else { 0 }
  }

  claim total_count(result.markers) == tree.homes().count(home => query.search.matches(home))
  claim result.markers.size <= query.max_markers
  claim are_apart(result.markers, query.screen)

  matching = tree.select(query.search) else return Layout { markers: [], has_more_detail: false }
  lay_out(matching, query.screen, query.max_markers)
}

// Returns none if the datagram isn't a request, or if its byte limit can't even hold a refusal.
pub fn reply_to(datagram: [u8], tree: Tree) -> List<u8>? {
  // A reply fits the limit that the request ends with, and one datagram.
  claim if result is some(reply) {
    datagram.be16(40) is some(byte_limit) and reply.size <= byte_limit and reply.size <= 65_507
  }

  // Only a request gets a reply, and every request does if its limit holds a refusal.
  claim (result is not none) == (is_request(datagram) and asked_in(datagram).byte_limit >= 9)

  // A request that makes no sense is refused, with its id and the reason.
  claim if result is some(reply) and asked_in(datagram).refusal() is some(status) {
    reply.size == 9 and is_reply(reply, asked_in(datagram).id, status)
  }

  // Any other is answered, and its total depends only on its view and filters.
  claim if is_valid_request(datagram) {
    result is some(reply)
      and reply.size >= 15
      and total_in(reply) == tree.homes().count(home => asked_in(datagram).wants(home))
  }

  request = try protocol.parse_request(datagram)
  query = request.query() catch refusal {
    reply = protocol.encode_refusal(request.id, refusal)
    return if reply.size <= request.byte_limit { reply } else { none }
  }

  protocol.encode_layout(request.id, summarize(tree, query))
}
