#!/usr/bin/env python3
"""Replaces the listings and sends SIGHUP while the built server is still reading the old ones."""
import os
import pathlib
import signal
import socket
import struct
import subprocess
import time

ADDRESS = ("127.0.0.1", int(os.environ["PORT"]))
ONE_HOME = "id,latitude,longitude,price,bedrooms\n1,0,0,1,1\n"


def ask_for_total(client):
    view, prices, bedrooms, screen = (-1, -1, 1, 1), (0, 9), (0, 9), (100, 100, 10)
    client.send(struct.pack(">4sI4i2I2B4H", b"MAP?", 7, *view, *prices, *bedrooms, *screen, 1200))
    return int.from_bytes(client.recv(1200)[9:13], "big")


# The old listings are a pipe, so the server is still starting for as long as that's open.
os.mkfifo("homes.csv")
command = [os.environ["PROGRAM"], "--listen", "%s:%d" % ADDRESS, "--listings", "homes.csv"]
server = subprocess.Popen(command, stdout=subprocess.PIPE)
try:
    with open("homes.csv", "w") as old:
        print(ONE_HOME, end="", file=old, flush=True)
        pathlib.Path("new.csv").write_text(ONE_HOME + "2,0,0,1,1\n")
        os.rename("new.csv", "homes.csv")
        server.send_signal(signal.SIGHUP)
    assert server.stdout.readline().startswith(b"listening"), f"it ended with {server.wait()}"

    client = socket.socket(socket.AF_INET, socket.SOCK_DGRAM)
    client.connect(ADDRESS)
    client.settimeout(10)
    deadline = time.monotonic() + 30
    while (total := ask_for_total(client)) != 2:
        assert total == 1 and time.monotonic() < deadline
        time.sleep(0.01)
finally:
    server.kill()
