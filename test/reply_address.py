#!/usr/bin/env python3
"""Checks where the built server's replies come from. A connected client hears no other address."""
import os
import pathlib
import socket
import struct
import subprocess

PORT = int(os.environ["PORT"])
WORLD = [edge * 10_000_000 for edge in (-90, -180, 90, 180)]
REQUEST = struct.pack(">4sI4i2I2B4H", b"MAP?", 7, *WORLD, 0, 2**32 - 1, 0, 255, 1280, 800, 32, 1200)
EMPTY_MAP = struct.pack(">4sIBIH", b"MAP!", 7, 0, 0, 0)


def socket_for(address):
    return socket.socket(socket.AF_INET6 if ":" in address else socket.AF_INET, socket.SOCK_DGRAM)


def can_listen_on(address):
    try:
        with socket_for(address) as probe:
            probe.bind((address, 0))
        return True
    except OSError:
        return False


def source_of_reply(address):
    host = f"[{address}]" if ":" in address else address
    command = [os.environ["PROGRAM"], "--listen", f"{host}:{PORT}", "--listings", "homes.csv"]
    with subprocess.Popen(command, stdout=subprocess.PIPE) as server, socket_for(address) as client:
        try:
            assert server.stdout.readline().startswith(b"listening")
            client.setsockopt(socket.SOL_SOCKET, socket.SO_BROADCAST, 1)
            client.settimeout(10)
            client.sendto(REQUEST, (address, PORT))
            reply, (source, *_) = client.recvfrom(1200)
            assert reply == EMPTY_MAP
            return source
        finally:
            server.kill()


def main():
    if not can_listen_on("127.0.0.5"):
        pathlib.Path(os.environ["SKIP_FILE"]).write_text("127.0.0.5 isn't this machine's address")
        return

    pathlib.Path("homes.csv").write_text("id,latitude,longitude,bedrooms,price\n")
    assert source_of_reply("127.0.0.5") == "127.0.0.5"

    # Nothing can come from a broadcast address, but a request that's sent to one is answered.
    assert source_of_reply("127.255.255.255") == "127.0.0.1"
    if can_listen_on("::1"):
        assert source_of_reply("::1") == "::1"


main()
