#!/usr/bin/env python3
"""Sends the built server junk, and datagrams from outside --allow, while a client asks for maps."""
import contextlib
import os
import pathlib
import random
import select
import signal
import socket
import struct
import subprocess
import sys
import time

ADDRESS = ("127.0.0.1", int(os.environ["PORT"]))
WORLD = [edge * 10_000_000 for edge in (-90, -180, 90, 180)]
REQUEST = struct.pack(">4sI4i2I2B4H", b"MAP?", 7, *WORLD, 0, 2**32 - 1, 0, 255, 1280, 800, 32, 1200)
LONDON = struct.pack(">2iQI", 515_000_000, -1_000_000, 2, 450_000)
PAGE_REQUEST = b"LST?" + REQUEST[4:] + b"\0" + LONDON + struct.pack(">2BIQH", 0, 0, 0, 0, 1200)
LOG = pathlib.Path("server.log")
LISTINGS = """id,latitude,longitude,bedrooms,price
1,47.6,-122.3,2,500000
2,51.5,-0.1,4,450000
3,-33.9,151.2,3,700000
"""


@contextlib.contextmanager
def serving(stranger, expected_log=""):
    """Gives a new server and a client. Checks the log, and that no reply is left, at the end."""
    command = [os.environ["PROGRAM"], "--listen", "%s:%d" % ADDRESS, "--listings", "homes.csv"]
    with LOG.open("w") as log:
        server = subprocess.Popen(
            command + ["--allow", "127.0.0.1/32"], stdout=subprocess.PIPE, stderr=log)
    try:
        assert server.stdout.readline().startswith(b"listening")
        with socket.socket(socket.AF_INET, socket.SOCK_DGRAM) as client:
            client.connect(ADDRESS)
            client.settimeout(10)
            yield server, client

            assert not select.select([client, stranger], [], [], 0.2)[0], "junk got a reply"
        server.terminate()
        assert server.wait(10) == 0
        assert not select.select([stranger], [], [], 0)[0], "the stranger got a reply"
        assert LOG.read_text() == expected_log, LOG.read_text()
    finally:
        server.kill()


def is_answered(client, seconds):
    if not select.select([client], [], [], seconds)[0]:
        return False
    reply = client.recv(1200)
    assert len(reply) == 78 and reply[:15] == struct.pack(">4sIBIH", b"MAP!", 7, 0, 3, 3)
    return True


def check_burst(client, stranger, junk):
    for _ in range(2000):
        stranger.sendto(junk, ADDRESS)
    client.send(REQUEST)
    assert is_answered(client, 0.5), f"a burst of {junk} held up a map"


def check_steady_stream(client, sender, junk):
    """For five seconds, the sender sends 2,000 datagrams a second, and the client sends 100."""
    start, answered = time.monotonic(), 0
    for tick in range(500):
        time.sleep(max(start + tick / 100 - time.monotonic(), 0))
        for _ in range(20):
            sender.sendto(junk, ADDRESS)
        client.send(REQUEST)
        while is_answered(client, 0):
            answered += 1

    while answered < 500 and is_answered(client, 3):
        answered += 1
    assert answered == 500, f"beside a stream of {junk[:50]}, {answered} of 500 maps were answered"


def check_long_junk(client, sender):
    for size in [79, 80, 1400, 65_507]:
        sender.sendto(b"x" * size, ADDRESS)
    client.send(REQUEST)
    assert is_answered(client, 10)


def check_padded_requests(client):
    for request, sizes in [(REQUEST, [43, 79, 80, 65_507]), (PAGE_REQUEST, [80, 65_507])]:
        for size in sizes:
            client.send(request.ljust(size, b"\0"))
    client.send(PAGE_REQUEST)
    header = struct.pack(">4sIBIH", b"LST!", 7, 0, 0, 1)
    assert client.recv(1200) == header + LONDON[:8] * 2 + LONDON + b"\4"


def is_request(datagram):
    return (datagram[:4], len(datagram)) in [(b"MAP?", 42), (b"LST?", 79)]


def check_any_datagram(client, stranger):
    """Tries every short size and a sample of the rest, each with several kinds of contents."""
    rng = random.Random(1)
    edges = [2**power + step for power in range(8, 16) for step in (-1, 0, 1)]
    for size in [*range(200), *edges, *rng.sample(range(200, 65_507), 100), 65_507]:
        for start in [b"", REQUEST, PAGE_REQUEST, b"MAP!", b"LST!", REQUEST * 2]:
            datagram = (start + rng.randbytes(size))[:size]
            stranger.sendto(datagram, ADDRESS)
            if not is_request(datagram):
                client.send(datagram)

            # Waiting for a map also keeps the socket's buffer from overflowing.
            client.send(REQUEST)
            assert is_answered(client, 10), f"no map after {size} bytes that begin {start}"
            assert LOG.read_text() == "", f"{size} bytes that begin {start}: {LOG.read_text()}"


def reload(server):
    server.send_signal(signal.SIGHUP)
    deadline = time.monotonic() + 10
    while "reload: done" not in LOG.read_text():
        assert time.monotonic() < deadline, LOG.read_text()
        time.sleep(0.01)


def main():
    stranger = socket.socket(socket.AF_INET, socket.SOCK_DGRAM)
    try:
        stranger.bind(("127.0.0.2", 0))
    except OSError:
        pathlib.Path(os.environ["SKIP_FILE"]).write_text("127.0.0.2 isn't this machine's address")
        sys.exit(0)

    pathlib.Path("homes.csv").write_text(LISTINGS)
    with serving(stranger) as (_, client):
        check_any_datagram(client, stranger)

    with serving(stranger) as (_, client):
        for junk in [b"x", b"", REQUEST]:
            check_burst(client, stranger, junk)
            check_steady_stream(client, stranger, junk)

    with serving(stranger) as (_, client):
        for sender in [stranger, client]:
            check_long_junk(client, sender)
            check_steady_stream(client, sender, b"x" * 1400)
        check_padded_requests(client)

    with serving(stranger, "reload: serving 3 homes\nreload: done\n") as (server, _):
        stranger.sendto(b"x" * 80, ADDRESS)
        reload(server)


main()
