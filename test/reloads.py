#!/usr/bin/env python3
"""Changes the listings while the built server is reloading a million homes."""
import os
import pathlib
import re
import signal
import socket
import struct
import subprocess
import time

ADDRESS = ("127.0.0.1", int(os.environ["PORT"]))
WORLD = [edge * 10_000_000 for edge in (-90, -180, 90, 180)]
REQUEST = struct.pack(">4sI4i2I2B4H", b"MAP?", 7, *WORLD, 0, 2**32 - 1, 0, 255, 1280, 800, 32, 1200)
HEADER = "id,latitude,longitude,bedrooms,price\n"
THREE_HOMES = HEADER + "1,47.6,-122.3,2,500000\n2,51.5,-0.1,4,450000\n3,-33.9,151.2,3,700000\n"
LISTINGS, LOG = pathlib.Path("homes.csv"), pathlib.Path("server.log")


def rows(start, end):
    return "".join(f"{n},{n % 80}.{n},{n % 170}.{n * 7},2,500000\n" for n in range(start, end))


def ask_for_total(client):
    client.send(REQUEST)
    return int.from_bytes(client.recv(1200)[9:13], "big")


def wait_until(is_done):
    deadline = time.monotonic() + 60
    while not is_done():
        assert time.monotonic() < deadline, LOG.read_text()
        time.sleep(0.001)


def cpu_ticks(process):
    with open(f"/proc/{process.pid}/stat") as file:
        return sum(map(int, file.read().split()[13:15]))


def freeze_in_reload(server):
    """Freezes the server early in a reload, so the file changes during it on any machine."""
    idle = cpu_ticks(server)
    server.send_signal(signal.SIGHUP)
    wait_until(lambda: cpu_ticks(server) >= idle + 5)
    server.send_signal(signal.SIGSTOP)


def check_half_written_file(client, server):
    first_part = HEADER + rows(0, 600_000)
    freeze_in_reload(server)
    LISTINGS.write_text(first_part)
    server.send_signal(signal.SIGCONT)
    wait_until(lambda: "reload: failed" in LOG.read_text())
    time.sleep(10)
    assert (total := ask_for_total(client)) == 1_000_000, f"{total} homes are served"

    with LISTINGS.open("a") as file:
        file.write(rows(600_000, 900_000))
    time.sleep(3)
    assert ask_for_total(client) == 1_000_000

    server.send_signal(signal.SIGHUP)
    wait_until(lambda: "reload: done" in LOG.read_text())
    assert ask_for_total(client) == 900_000
    assert re.findall(r".*\d home.*", LOG.read_text()) == ["reload: serving 900000 homes"]


def check_sighup_during_reload(client, server):
    LISTINGS.write_text(HEADER + rows(0, 1_000_000))
    server.send_signal(signal.SIGHUP)
    wait_until(lambda: ask_for_total(client) == 1_000_000)

    pathlib.Path("new.csv").write_text(THREE_HOMES)
    freeze_in_reload(server)
    os.rename("new.csv", LISTINGS)
    server.send_signal(signal.SIGHUP)
    server.send_signal(signal.SIGCONT)
    wait_until(lambda: ask_for_total(client) == 3)


def main():
    if not os.path.exists("/proc/self/stat"):
        pathlib.Path(os.environ["SKIP_FILE"]).write_text("only /proc shows when a reload has begun")
        return

    LISTINGS.write_text(HEADER + rows(0, 1_000_000))
    command = [os.environ["PROGRAM"], "--listen", "%s:%d" % ADDRESS, "--listings", "homes.csv"]
    with LOG.open("w") as log:
        server = subprocess.Popen(command, stdout=subprocess.PIPE, stderr=log)
    try:
        assert server.stdout.readline().startswith(b"listening")
        client = socket.socket(socket.AF_INET, socket.SOCK_DGRAM)
        client.connect(ADDRESS)
        client.settimeout(10)
        check_half_written_file(client, server)
        check_sighup_during_reload(client, server)
    finally:
        server.kill()


main()
