fn allows(networks: Str, sender: Str) -> Bool {
  is_allowed(addr.parse(sender) else panic("that's an address"), addr.parse_nets(networks))
}

test "by default, only this machine is answered" {
  expect allows("", each("127.0.0.1", "::1", "::ffff:127.0.0.1"))
  expect not allows("", each("10.0.0.1", "203.0.113.9", "2001:db8::1"))
}

test "a 6to4 or NAT64 address isn't this machine's, even with 127.0.0.1 inside it" {
  expect not allows("", each("2002:7f00:1::1", "64:ff9b::7f00:1"))
}

test "if networks are listed, only they are answered" {
  networks = "10.1.0.0/16,2001:db8::/32"
  expect allows(networks, each("10.1.2.3", "::ffff:10.1.2.3", "2001:db8::1"))
  expect not allows(networks, each("10.2.0.1", "127.0.0.1"))
}
