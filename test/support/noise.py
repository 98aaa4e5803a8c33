"""Checks that datagrams which the server ignores don't disturb a client's maps of THREE_HOMES."""
import contextlib
import random
import time

from .client import MAX_DATAGRAM_SIZE, Client, Query, map_header, pin_for
from .listings import LONDON, THREE_HOMES, write_listings
from .server import Server

MAP_REQUEST = Query().map_request()
MAP_REPLY = map_header(status=0, total=3, marker_count=3) + b"".join(
    pin_for(THREE_HOMES[at]) for at in (0, 2, 1))
PAGE_REQUEST = Query().page_request(pin_for(LONDON))


@contextlib.contextmanager
def ignoring(sender_host, expected_log=""):
    """Gives a new server, a client, and a sender that's only allowed if it's at 127.0.0.1.
    At the end, checks the log, and that nothing but the client's requests was answered."""
    write_listings(THREE_HOMES)
    server = Server("--allow", "127.0.0.1/32")
    with Client(server) as client, Client(server, sender_host) as sender:
        with server:
            yield server, client, sender
            assert not client.has_reply(0.2), "the client got an extra reply"
        assert not sender.has_reply(0), "a datagram wasn't ignored"
        assert server.log() == expected_log


def is_answered(client, seconds):
    if not client.has_reply(seconds):
        return False
    assert client.receive() == MAP_REPLY
    return True


def assorted_datagrams():
    """Has every short size and a sample of the rest, each with several kinds of contents."""
    rng = random.Random(1)
    edges = [2**power + step for power in range(8, 16) for step in (-1, 0, 1)]
    longer = rng.sample(range(200, MAX_DATAGRAM_SIZE), 100)
    for size in [*range(200), *edges, *longer, MAX_DATAGRAM_SIZE]:
        for start in [b"", MAP_REQUEST, PAGE_REQUEST, b"MAP!", b"LST!", MAP_REQUEST * 2]:
            yield (start + rng.randbytes(size))[:size]


def check_each(server, client, sender, datagrams):
    for datagram in datagrams:
        sender.send(datagram)

        # Waiting for a map also keeps the socket's buffer from overflowing.
        client.send(MAP_REQUEST)
        culprit = f"{len(datagram)} bytes that begin {datagram[:8]}"
        assert is_answered(client, 10), f"no map after {culprit}"
        assert server.log() == "", f"{culprit} were logged"


def check_long_junk(client, sender):
    for size in [79, 80, 1400, MAX_DATAGRAM_SIZE]:
        sender.send(b"x" * size)
    client.send(MAP_REQUEST)
    assert is_answered(client, 10)
    check_steady_stream(client, sender, b"x" * 1400)


def check_steady_stream(client, sender, datagram):
    """For five seconds, the sender sends 2,000 datagrams a second, and the client sends 100."""
    start, answered = time.monotonic(), 0
    for tick in range(500):
        time.sleep(max(start + tick / 100 - time.monotonic(), 0))
        for _ in range(20):
            sender.send(datagram)
        client.send(MAP_REQUEST)
        while is_answered(client, 0):
            answered += 1

    while answered < 500 and is_answered(client, 3):
        answered += 1
    assert answered == 500, f"beside a stream of {datagram[:50]}, {answered} of 500 maps came"
