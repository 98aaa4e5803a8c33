#!/usr/bin/env python3
"""Runs the built server on a million homes, many with no price, and checks it by a plain scan."""
import os
import random
import socket
import struct
import subprocess

ADDRESS = ("127.0.0.1", int(os.environ["PORT"]))
DEGREE = 10_000_000
WORLD = [edge * DEGREE for edge in (-90, -180, 90, 180)]
DEAREST = 2**32 - 1
ANY_PRICE = (0, DEAREST)


def make_homes(count):
    """Returns (latitude, longitude, id, price, bedrooms), as a page does, with 0 for no price."""
    rng, homes = random.Random(1), []
    for number in range(count):
        # No home in the first town has a price, and every home in the last has.
        town = rng.randrange(5)
        has_price = rng.random() < [0, 0.5, 0.9, 0.999, 1][town]
        price = rng.choice([1, DEAREST, rng.randrange(1, 2_000_000)]) if has_price else 0
        latitude, longitude = rng.randrange(DEGREE), town * 30 * DEGREE + rng.randrange(DEGREE)
        homes.append((latitude, longitude, number, price, rng.randrange(7)))
    return homes


def scan(homes, prices, bedrooms):
    return [
        home for home in homes
        if (prices[0] <= home[3] <= prices[1] if home[3] else prices == ANY_PRICE)
        and bedrooms[0] <= home[4] <= bedrooms[1]
    ]


def exchange(client, tag, fields):
    client.send(tag + bytes(4) + fields)
    return client.recv(1 << 16)


def map_fields(prices, bedrooms, byte_limit):
    return struct.pack(">4i2I2B4H", *WORLD, *prices, *bedrooms, 1280, 800, 32, byte_limit)


def check_map(client, homes, prices, bedrooms):
    """Each town is one cluster, which is given as its count and its range."""
    towns = {}
    for home in scan(homes, prices, bedrooms):
        towns.setdefault(home[1] // DEGREE, []).append(home[3])
    expected = {
        town: (len(found), min(filter(None, found), default=0), max(found))
        for town, found in towns.items()
    }
    reply = exchange(client, b"MAP?", map_fields(prices, bedrooms, 1200))
    markers = list(struct.iter_unpack(">B2i3I", reply[15:]))
    assert reply[8] == 0 and len(markers) == len(expected)
    assert {marker[2] // DEGREE: marker[3:] for marker in markers} == expected


def check_pages(client, homes):
    """Opens one cluster of every home, around where the homes with no price begin."""
    fields = map_fields(ANY_PRICE, (0, 255), 36)
    cluster = exchange(client, b"MAP?", fields)[15:]
    priced = sum(home[3] > 0 for home in homes)
    for order, direction in [(0, 1), (1, -1)]:
        ordered = sorted(homes, key=lambda home: (home[3] == 0, direction * home[3], home[2]))
        for before in [0, priced - 100, priced, priced + 1, len(homes) - 100, len(homes)]:
            start = (1, ordered[before - 1][3], ordered[before - 1][2]) if before else (0, 0, 0)
            paging = struct.pack(">2BIQH", order, *start, 65_535)
            page = exchange(client, b"LST?", fields + cluster + paging)
            assert struct.unpack(">BI", page[8:13]) == (before + 3117 < len(homes), before)
            assert list(struct.iter_unpack(">2iQIB", page[31:])) == ordered[before:before + 3117]


def main():
    homes = make_homes(1_000_000)
    with open("homes.csv", "w") as file:
        file.write("id,latitude,longitude,price,bedrooms\n")
        for y, x, n, price, bedrooms in homes:
            cell = price or ["", "   ", '""', "0"][n % 4]
            file.write(f"{n},{y / DEGREE:.7f},{x / DEGREE:.7f},{cell},{bedrooms}\n")

    command = [os.environ["PROGRAM"], "--listen", "%s:%d" % ADDRESS, "--listings", "homes.csv"]
    server = subprocess.Popen(command, stdout=subprocess.PIPE)
    try:
        assert server.stdout.readline().startswith(b"listening")
        client = socket.socket(socket.AF_INET, socket.SOCK_DGRAM)
        client.connect(ADDRESS)
        client.settimeout(10)
        for prices in [ANY_PRICE, (1, DEAREST), (0, DEAREST - 1), (0, 300_000), (0, 0)]:
            for bedrooms in [(0, 255), (2, 4)]:
                check_map(client, homes, prices, bedrooms)
        check_pages(client, homes)
    finally:
        server.kill()


main()
