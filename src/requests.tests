// Which datagrams the running server takes up.
import server/scenarios
import ./client { Opening, Query, world }
import ./scenes { ask, first_marker_of, open, send, three_homes, with_server }

with scenarios

test "a datagram that isn't a request gets no reply" {
  with_server(three_homes, () => {
    request = Query {}.bytes()
    expect send(request[..request.size - 1]).is_empty()
    expect send(concat([request, "x"])).is_empty()
    expect send(concat(["MAP!", request[4..]])).is_empty()
    expect ask(Query {}).total == 3
  })
}

test "a request with the other kind's size, or a page limit under 9, gets no reply" {
  with_server(three_homes, () => {
    opening = first_marker_of(world)
    request = opening.bytes()
    expect send(request[..42]).is_empty() and send(request[..78]).is_empty()
    expect send(concat([request, "x"])).is_empty()
    expect send(concat(["MAP?", request[4..]])).is_empty()
    expect send(concat(["LST!", request[4..]])).is_empty()
    expect send(Opening { ..opening, byte_limit: 8 }.bytes()).is_empty()
    expect open(opening).homes.size == 1
  })
}

test "a sender outside the allowed networks gets no reply" {
  with_server(three_homes, allow: ["10.0.0.0/8"], () => {
    expect send(Query {}.bytes()).is_empty()
  })
}

test "a sender in any of the allowed networks is answered" {
  with_server(three_homes, allow: ["10.0.0.0/8", "127.0.0.0/8"], () => {
    expect ask(Query {}).total == 3
  })
}

test "an --allow with no prefix length names just that address" {
  if each(true, false) {
    with_server(three_homes, allow: ["127.0.0.1"], () => scenes.expect_three_homes())
  } else {
    with_server(three_homes, allow: ["127.0.0.2"], () => { expect send(world.bytes()).is_empty() })
  }
}

test "a sender outside the allowed networks gets no page" {
  pin = Opening { map: world, mark: :pin(515_000_000, -1_000_000, 2, 450_000) }
  (network, size) = each(("10.0.0.0/8", 0), ("127.0.0.0/8", 52))
  with_server(three_homes, allow: [network], () => { expect send(pin.bytes()).size == size })
}
