// Turns one datagram into its reply. Nothing here waits or uses a port.
import ./layout { Layout, lay_out }
import ./protocol { Query }
import ./tree { Tree }

fn summarize(tree: Tree, query: Query) -> Layout {
  matching = tree.select(query.search) else return Layout { markers: [], has_more_detail: false }
  lay_out(matching, query.screen, query.max_markers)
}

// Returns none if the datagram isn't a request, or if its byte limit can't even hold a refusal.
pub fn reply_to(datagram: [u8], tree: Tree) -> List<u8>? {
  request = try protocol.parse_request(datagram)
  query = request.query() catch refusal {
    reply = protocol.encode_refusal(request.id, refusal)
    return if reply.size <= request.byte_limit { reply } else { none }
  }

  protocol.encode_layout(request.id, summarize(tree, query))
}
