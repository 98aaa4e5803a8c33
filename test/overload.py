#!/usr/bin/env python3
"""Gives the built server more work than it can do in time, on a million homes."""
import contextlib
import random
import re
import socket
import time

from support.client import COUNTRY, Client, Query
from support.listings import homes_in_towns, write_listings
from support.server import HAS_PROC, Server, skip, taking_turns, wait_until

HOME_COUNT = 1_000_000
QUICK = Query(COUNTRY)
FILTERED = Query(COUNTRY, bedrooms=(1, 5))
FILTERED_WORLD = Query(bedrooms=(1, 5))
SLOWEST = Query(COUNTRY, screen=(1, 3000, 1), byte_limit=65_535)


def count_dropped(server):
    """Adds up the log's lines, which all have to be about dropped requests."""
    pattern = r"dropped (?:a request|([1-9]\d+|[2-9]) requests): too busy to answer in time"
    matches = [re.fullmatch(pattern, line) for line in server.log().splitlines()]
    assert all(matches)
    return sum(int(match[1] or 1) for match in matches)


@contextlib.contextmanager
def overloaded_server():
    """Gives a new server. It has to drop requests, and log just that, in a line a second."""
    with Server() as server:
        start = time.monotonic()
        yield server
        lines, seconds = len(server.log().splitlines()), time.monotonic() - start
        assert lines <= seconds + 1, f"{lines} lines in {seconds:.1f} s"
        assert count_dropped(server) > 0


def flood(server, query, count):
    with Client(server) as flooder:
        for _ in range(count):
            flooder.send(query.map_request())


def check_drops_add_up():
    """Sends minutes of work and then nothing. Each request is answered or counted in the log."""
    with overloaded_server() as server, Client(server) as client:
        for _ in range(300):
            client.send(SLOWEST.map_request())

        answered, deadline = 0, time.monotonic() + 10
        while (accounted := answered + count_dropped(server)) != 300:
            assert accounted < 300 and time.monotonic() < deadline, f"{accounted} of 300"
            if client.has_reply(0.01):
                client.receive()
                answered += 1


def check_replies_are_fresh(server):
    """Sends a mix of requests. The server may drop them, but not answer them late."""
    rng, start, sent_at, waits = random.Random(2), time.monotonic(), [], []
    with Client(server) as client:
        while (now := time.monotonic() - start) < 7:
            while len(sent_at) < now * 500:
                [query] = rng.choices([QUICK, FILTERED, SLOWEST], [100, 100, 1])
                client.send(query.map_request(request_id=len(sent_at)))
                sent_at.append(time.monotonic())
            if client.has_reply(0.002):
                request_id = int.from_bytes(client.receive()[4:8], "big")
                waits.append(time.monotonic() - sent_at[request_id])

    # The limit is two seconds. The rest allows for this script sharing the cores with the server.
    assert max(waits) < 3.5, f"a reply came after {max(waits):.1f} s"


def check_no_backlog(server):
    """Sends half a minute's work at once, which should all be done or dropped in two seconds."""
    flood(server, FILTERED_WORLD, 3000)
    time.sleep(4)
    with Client(server) as client:
        client.settimeout(3)
        assert client.ask_for_total() == HOME_COUNT


def check_recovery_from_flood(server):
    flood(server, FILTERED_WORLD, 100)
    with Client(server) as client:
        client.settimeout(3)
        for _ in range(10):
            with contextlib.suppress(socket.timeout):  # A busy server may drop a request.
                assert client.ask_for_total() == HOME_COUNT
                return
    raise AssertionError("the server didn't recover")


def check_one_overload_after_another():
    with overloaded_server() as server:
        check_replies_are_fresh(server)
        check_no_backlog(server)
        check_recovery_from_flood(server)


def check_timeout():
    """Freezes the server early in its slowest request, so it's late on any machine."""
    with Server() as server, Client(server) as client:
        server.freeze_during(lambda: client.send(SLOWEST.map_request()), ticks=3)
        time.sleep(2.1)
        server.thaw()
        wait_until(lambda: "dropped a request" in server.log())

        # A late reply would be read here, in place of this one.
        assert client.ask_for_total() == HOME_COUNT


write_listings(homes_in_towns(HOME_COUNT))
with taking_turns():
    check_drops_add_up()
    check_one_overload_after_another()

if not HAS_PROC:
    skip("only /proc shows when a request's work has begun")

check_timeout()
