// Turns one datagram into its reply. Nothing here waits or uses a port.
import ./protocol { Request }
import ./tree { Tree }

// Returns none if the datagram isn't a request, or if its byte limit can't hold any reply.
pub fn reply_to(datagram: [u8], tree: Tree) -> List<u8>? {
  request = try protocol.parse_request(datagram)
  reply = count_homes(request, tree) catch refusal { protocol.encode_refusal(request.id, refusal) }
  if reply.size <= request.byte_limit { reply } else { none }
}

fn count_homes(request: Request, tree: Tree) -> List<u8> {
  search = request.search()
  protocol.encode_total(request.id, tree.select(search)?.count else 0)
}
