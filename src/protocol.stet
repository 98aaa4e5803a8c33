// The bytes of requests and replies. README.md has their layout. This file has what maps and pages
// share.
part protocol_maps, protocol_pages, protocol_terms

import cursor
import ./bounds { Bounds }
import ./extent { Range }
import ./home { Home, Latitude, Longitude, Price }
import ./layout { Layout }
import ./marker { Marker, total_count }
import ./page { Key, Order, Page, Paging }
import ./screen { Length, Screen }
import ./search { Search, View }
import ./wire { AskedMap, AskedPage, describes, entry_in, is_at, is_entry_for, record_in }

pub const max_request_size = max(map_request_size, page_request_size)
const max_datagram_size = 65_507  // the most that UDP carries over IPv4

// A reply's status is one of these two, or a Refusal's.
const status_complete: u8 = 0
const status_has_more: u8 = 1

const price_on_request: u32 = 0

pub table Refusal | status: u8 {
  bad_view        | 2
  bad_filter      | 3
  bad_screen      | 4
  limit_too_small | 5
  bad_paging      | 6
  no_such_marker  | 7
}

// Whether it's a request of either kind, even one that will be refused.
pub fn is_request(datagram: [u8]) -> Bool {
  claim result == (wire.is_map_request(datagram) or wire.is_page_request(datagram))

  parse_map_request(datagram) is not none or parse_page_request(datagram) is not none
}

// A reply's tag isn't a request's, so a server never answers a reply, and two can't keep each other
// busy.
fn begin_reply(tag: [u8], id: u32, status: u8) -> List<u8> {
  var bytes = copy tag
  bytes.put_be32(id)
  bytes.push(status)
  bytes
}
