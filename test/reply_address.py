#!/usr/bin/env python3
"""Checks where the built server's replies come from. A connected client hears no other address."""
import socket

from support.client import Query, is_own_address, map_header, udp_socket
from support.listings import write_listings
from support.server import Server, skip


def source_of_reply(host):
    with Server(host=host) as server, udp_socket(host) as client:
        client.setsockopt(socket.SOL_SOCKET, socket.SO_BROADCAST, 1)
        client.settimeout(10)
        client.sendto(Query().map_request(), server.address)
        reply, (source, *_) = client.recvfrom(1200)
        assert reply == map_header(status=0, total=0, marker_count=0)
        return source


if not is_own_address("127.0.0.5"):
    skip("127.0.0.5 isn't this machine's address")

write_listings([])
assert source_of_reply("127.0.0.5") == "127.0.0.5"

# Nothing can come from a broadcast address, but a request that's sent to one is answered.
assert source_of_reply("127.255.255.255") == "127.0.0.1"
if is_own_address("::1"):
    assert source_of_reply("::1") == "::1"
