#!/usr/bin/env python3
"""Sends the built server datagrams that aren't requests, from an address that's allowed."""
from support import noise
from support.client import MAX_DATAGRAM_SIZE, page_reply
from support.listings import LONDON
from support.server import HAS_PROC, skip

ALLOWED = "127.0.0.1"


def is_request(datagram):
    return (datagram[:4], len(datagram)) in [(b"MAP?", 42), (b"LST?", 79)]


def check_any_junk():
    junk = (datagram for datagram in noise.assorted_datagrams() if not is_request(datagram))
    with noise.ignoring(ALLOWED) as (server, client, sender):
        noise.check_each(server, client, sender, junk)


def check_long_junk():
    with noise.ignoring(ALLOWED) as (_, client, sender):
        noise.check_long_junk(client, sender)


def check_padded_requests():
    with noise.ignoring(ALLOWED) as (_, client, sender):
        for request, sizes in [(noise.MAP_REQUEST, [43, 79, 80]), (noise.PAGE_REQUEST, [80])]:
            for size in [*sizes, MAX_DATAGRAM_SIZE]:
                sender.send(request.ljust(size, b"\0"))
        box = (LONDON.latitude, LONDON.longitude) * 2
        assert client.exchange(noise.PAGE_REQUEST) == page_reply(False, 0, box, [LONDON])


def check_memory_in_flood():
    junk = b"x" * MAX_DATAGRAM_SIZE
    with noise.ignoring(ALLOWED) as (server, client, _):
        assert client.exchange(noise.MAP_REQUEST) == noise.MAP_REPLY
        before = server.resident_bytes()
        for _ in range(20_000):
            client.send(junk)
            assert client.exchange(noise.MAP_REQUEST) == noise.MAP_REPLY
        assert (growth := server.resident_bytes() - before) < 5_000_000, f"it grew by {growth}"


check_any_junk()
check_long_junk()
check_padded_requests()
if not HAS_PROC:
    skip("only /proc shows the server's memory")

check_memory_in_flood()
