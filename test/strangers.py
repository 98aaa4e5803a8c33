#!/usr/bin/env python3
"""Sends the built server datagrams from outside --allow, while an allowed sender asks for maps."""
import os
import pathlib
import select
import socket
import struct
import subprocess
import sys
import time

ADDRESS = ("127.0.0.1", int(os.environ["PORT"]))
WORLD = [edge * 10_000_000 for edge in (-90, -180, 90, 180)]
REQUEST = struct.pack(">4sI4i2I2B4H", b"MAP?", 7, *WORLD, 0, 2**32 - 1, 0, 255, 1280, 800, 32, 1200)
LISTINGS = """id,latitude,longitude,bedrooms,price
1,47.6,-122.3,2,500000
2,51.5,-0.1,4,450000
3,-33.9,151.2,3,700000
"""


def is_answered(client, seconds):
    if not select.select([client], [], [], seconds)[0]:
        return False
    reply = client.recv(1200)
    assert len(reply) == 78 and reply[:15] == struct.pack(">4sIBIH", b"MAP!", 7, 0, 3, 3)
    return True


def check_burst(client, stranger, junk):
    for _ in range(2000):
        stranger.sendto(junk, ADDRESS)
    client.send(REQUEST)
    assert is_answered(client, 0.5), f"a burst of {junk} held up a map"


def check_steady_stream(client, stranger, junk):
    """For five seconds, the stranger sends 2,000 datagrams a second, and the client sends 100."""
    start, answered = time.monotonic(), 0
    for tick in range(500):
        time.sleep(max(start + tick / 100 - time.monotonic(), 0))
        for _ in range(20):
            stranger.sendto(junk, ADDRESS)
        client.send(REQUEST)
        while is_answered(client, 0):
            answered += 1

    while answered < 500 and is_answered(client, 3):
        answered += 1
    assert answered == 500, f"beside a stream of {junk}, {answered} of 500 maps were answered"


def main():
    stranger = socket.socket(socket.AF_INET, socket.SOCK_DGRAM)
    try:
        stranger.bind(("127.0.0.2", 0))
    except OSError:
        pathlib.Path(os.environ["SKIP_FILE"]).write_text("127.0.0.2 isn't this machine's address")
        sys.exit(0)

    pathlib.Path("homes.csv").write_text(LISTINGS)
    command = [os.environ["PROGRAM"], "--listen", "%s:%d" % ADDRESS, "--listings", "homes.csv"]
    with open("server.log", "w") as log:
        server = subprocess.Popen(
            command + ["--allow", "127.0.0.1/32"], stdout=subprocess.PIPE, stderr=log)
    try:
        assert server.stdout.readline().startswith(b"listening")
        client = socket.socket(socket.AF_INET, socket.SOCK_DGRAM)
        client.connect(ADDRESS)
        for junk in [b"x", b"", REQUEST]:
            check_burst(client, stranger, junk)
            check_steady_stream(client, stranger, junk)

        server.terminate()
        assert server.wait(10) == 0
        assert not select.select([stranger], [], [], 0)[0], "the stranger got a reply"
        assert pathlib.Path("server.log").read_text() == ""
    finally:
        server.kill()


main()
