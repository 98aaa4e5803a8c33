// Who gets an answer. A reply can be over a thousand times the size of its request, and a UDP
// sender's address can be forged, so answering everyone would let anyone flood a stranger.
import addr

// `Addr.scope` won't do, since it also calls some 6to4 and NAT64 addresses loopback.
const loopback = [network_of(:v4(0x7f00_0000), 8), network_of(:v6(0, 1), 128)]

fn network_of(first: addr.Addr, bits: Int) -> addr.Net {
  addr.Net.new(first, bits) else panic("the prefix fits the address")
}

// 127.0.0.0/8, the same in its IPv4-mapped form, and ::1.
spec fn is_this_machine(sender: addr.Addr) -> Bool {
  match sender {
    :v4(bits) => bits >> 24 == 127
    :v6(high, low) => high == 0 and (low >> 24 == 0xffff7f or low == 1)
  }
}

// With no networks listed, only this machine is answered.
pub fn is_allowed(sender: addr.Addr, networks: [addr.Net]) -> Bool {
  claim if networks.is_empty() { result == is_this_machine(sender) }

  allowed: [addr.Net] = if networks.is_empty() { loopback } else { networks }
  allowed.any(network => network.contains(sender))
}
