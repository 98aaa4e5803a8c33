// Who gets an answer. A reply can be over a thousand times the size of its request, and a UDP
// sender's address can be forged, so answering everyone would let anyone flood a stranger.
import addr

// With no networks listed, only this machine is answered.
pub fn is_allowed(sender: addr.Addr, networks: [addr.Net]) -> Bool {
  if networks.is_empty() { return sender.unmapped().scope() is :loopback }
  networks.any(network => network.contains(sender))
}
