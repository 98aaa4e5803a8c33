#!/usr/bin/env python3
"""Sends the built server datagrams from outside --allow, while a client asks for maps."""
from support import noise
from support.client import is_own_address
from support.server import skip, wait_until

STRANGER = "127.0.0.2"


def check_any_datagram():
    with noise.ignoring(STRANGER) as (server, client, stranger):
        noise.check_each(server, client, stranger, noise.assorted_datagrams())


def check_bursts_and_streams():
    with noise.ignoring(STRANGER) as (_, client, stranger):
        for datagram in [b"x", b"", noise.MAP_REQUEST]:
            for _ in range(2000):
                stranger.send(datagram)
            client.send(noise.MAP_REQUEST)
            assert noise.is_answered(client, 0.5), f"a burst of {datagram} held up a map"
            noise.check_steady_stream(client, stranger, datagram)


def check_long_junk():
    with noise.ignoring(STRANGER) as (_, client, stranger):
        noise.check_long_junk(client, stranger)


def check_log_of_reload():
    expected_log = "reload: serving 3 homes\nreload: done\n"
    with noise.ignoring(STRANGER, expected_log) as (server, _, stranger):
        stranger.send(b"x" * 80)
        server.reload()
        wait_until(lambda: "reload: done" in server.log(), seconds=10)


if not is_own_address(STRANGER):
    skip(f"{STRANGER} isn't this machine's address")

check_any_datagram()
check_bursts_and_streams()
check_long_junk()
check_log_of_reload()
