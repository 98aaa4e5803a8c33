#!/usr/bin/env python3
"""Runs the built server on a million homes, and checks its replies against a plain scan."""
import math
import os
import random
import socket
import struct
import subprocess

ADDRESS = ("127.0.0.1", int(os.environ["PORT"]))
DEGREE = 10_000_000
WORLD = [edge * DEGREE for edge in (-90, -180, 90, 180)]
ANY_PRICE, ANY_BEDROOMS = (0, 2**32 - 1), (0, 255)
HEADER_SIZE, MARKER_SIZE, MAX_DATAGRAM_SIZE = 15, 21, 65_507


def make_homes(count):
    """Returns (id, latitude, longitude, price, bedrooms) for homes in towns of very uneven size."""
    rng = random.Random(1)
    towns = [(rng.uniform(26, 48), rng.uniform(-124, -70)) for _ in range(300)]
    towns[:2] = [(47.6, -122.3), (-16.8, 180)]
    places = rng.choices(towns, [1 / (rank + 1) for rank in range(len(towns))], k=count)
    homes = []
    for number, (latitude, longitude) in enumerate(places):
        scatter = 0 if number % 100 == 0 else 0.1  # Each town has a tower at its center.
        latitude = rng.gauss(latitude, scatter)
        longitude = (rng.gauss(longitude, scatter) + 180) % 360 - 180
        price, bedrooms = int(rng.lognormvariate(13, 0.6)), rng.randrange(7)
        homes.append((number, round(latitude * DEGREE), round(longitude * DEGREE), price, bedrooms))
    return homes


def request(view, prices, bedrooms, screen, byte_limit):
    return struct.pack(">4sI4i2I2B4H", b"MAP?", 7, *view, *prices, *bedrooms, *screen, byte_limit)


def scan(homes, view, prices, bedrooms):
    south, west, north, east = view
    return [
        home for home in homes
        if south <= home[1] <= north
        and (west <= home[2] <= east if west <= east else not east < home[2] < west)
        and prices[0] <= home[3] <= prices[1]
        and bedrooms[0] <= home[4] <= bedrooms[1]
    ]


def draw(view, screen, latitude, longitude):
    """Returns a position on screen, without rounding it to a pixel."""
    def mercator(units):
        return math.log(math.tan(math.pi / 4 + math.radians(units / DEGREE) / 2))

    south, west, north, east = view
    turn = 360 * DEGREE
    across = (longitude - west) % turn / ((east - west) % turn)
    down = (mercator(north) - mercator(latitude)) / (mercator(north) - mercator(south))
    return across * screen[0], down * screen[1]


def check_view(client, homes, degrees, prices, bedrooms, screen):
    """Returns how many markers the largest reply had."""
    view = [round(edge * DEGREE) for edge in degrees]
    matching = scan(homes, view, prices, bedrooms)
    by_id = {home[0]: home for home in matching}
    matching_prices = {home[3] for home in matching}
    places = []
    for byte_limit in [36, 300, 1200, 65_535]:
        client.send(request(view, prices, bedrooms, screen, byte_limit))
        reply = client.recv(1 << 16)
        tag, _, status, total, marker_count = struct.unpack(">4sIBIH", reply[:HEADER_SIZE])
        room = min(byte_limit, MAX_DATAGRAM_SIZE) - len(reply)
        assert tag == b"MAP!" and total == len(matching) > 0
        assert room >= 0 and (status == 0 or status == 1 and room < MARKER_SIZE)

        markers = list(struct.iter_unpack(">B2i3I", reply[HEADER_SIZE:]))
        counted, shown_prices = 0, set()
        for kind, latitude, longitude, a, b, c in markers:
            if kind == 0:
                assert by_id[a << 32 | b][1:4] == (latitude, longitude, c)
            else:
                assert kind == 1 and a > 1 and b <= c
            counted += a if kind else 1
            shown_prices |= {b, c} if kind else {c}
        assert counted == total and len(markers) == marker_count
        assert {min(matching_prices), max(matching_prices)} <= shown_prices <= matching_prices

        assert [marker[1:3] for marker in markers[:len(places)]] == places
        places = [marker[1:3] for marker in markers]

    # The server rounds to whole pixels, which can bring two markers up to a pixel closer.
    drawn = [draw(view, screen, *place) for place in places]
    for i, (x, y) in enumerate(drawn):
        assert all(max(abs(x - u), abs(y - v)) > screen[2] - 1 for u, v in drawn[:i])
    return len(places)


def page_request(map_request, marker, order, after, byte_limit):
    start = (1, *after) if after else (0, 0, 0)
    return b"LST?" + map_request[4:] + marker + struct.pack(">2BIQH", order, *start, byte_limit)


def exchange(client, datagram):
    client.send(datagram)
    return client.recv(1 << 16)


def check_pages(client, homes, bedrooms):
    """Opens one cluster of every matching home, in a view across the 180th meridian."""
    view = [edge * DEGREE for edge in (-90, 10, 90, 9)]
    map_request = request(view, ANY_PRICE, bedrooms, (1280, 800, 32), 36)
    cluster = exchange(client, map_request)[HEADER_SIZE:]
    matching = scan(homes, view, ANY_PRICE, bedrooms)
    latitudes = [home[1] for home in matching]
    longitudes = sorted((home[2] for home in matching), key=lambda x: (x < view[1], x))
    box = [min(latitudes), longitudes[0], max(latitudes), longitudes[-1]]
    for order, direction in [(0, 1), (1, -1)]:
        matching.sort(key=lambda home: (direction * home[3], home[0]))
        for before in [0, len(matching) // 2, len(matching) - 100, len(matching)]:
            after = (matching[before - 1][3], matching[before - 1][0]) if before else None
            for byte_limit, room in [(1200, 55), (65_535, 3117)]:
                page = matching[before:before + room]
                has_more = before + room < len(matching)
                expected = struct.pack(">4sIBIH4i", b"LST!", 7, has_more, before, len(page), *box)
                expected += b"".join(struct.pack(">2iQIB", y, x, n, p, b) for n, y, x, p, b in page)
                asked = page_request(map_request, cluster, order, after, byte_limit)
                assert exchange(client, asked) == expected


def main():
    homes = make_homes(1_000_000)
    with open("homes.csv", "w") as file:
        file.write("id,latitude,longitude,price,bedrooms\n")
        file.writelines(f"{n},{y / DEGREE},{x / DEGREE},{p},{b}\n" for n, y, x, p, b in homes)

    command = [os.environ["PROGRAM"], "--listen", "%s:%d" % ADDRESS, "--listings", "homes.csv"]
    with open("server.log", "w") as log:
        server = subprocess.Popen(command, stdout=subprocess.PIPE, stderr=log)
    try:
        assert server.stdout.readline().startswith(b"listening")
        client = socket.socket(socket.AF_INET, socket.SOCK_DGRAM)
        client.connect(ADDRESS)
        client.settimeout(10)

        country, laptop = (22, -127, 51, -66), (1280, 800, 32)
        for view in [country, (47.5, -122.5, 47.7, -122.1), (47.599, -122.302, 47.601, -122.298),
                     (-17, 179.7, -16.6, -179.7)]:
            check_view(client, homes, view, ANY_PRICE, ANY_BEDROOMS, laptop)
            check_view(client, homes, view, (300_000, 900_000), (2, 4), laptop)
        assert check_view(client, homes, country, ANY_PRICE, (1, 5), (65_535, 65_535, 8)) == 3118
        check_pages(client, homes, ANY_BEDROOMS)
        check_pages(client, homes, (1, 5))

        server.terminate()
        assert server.wait(10) == 0
    finally:
        server.kill()


main()
