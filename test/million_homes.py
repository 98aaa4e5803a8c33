#!/usr/bin/env python3
"""Runs the built server on a million homes, and checks its replies against a plain scan."""
import contextlib
import math
import os
import pathlib
import random
import re
import select
import signal
import socket
import struct
import subprocess
import time

ADDRESS = ("127.0.0.1", int(os.environ["PORT"]))
DEGREE = 10_000_000
WORLD = [edge * DEGREE for edge in (-90, -180, 90, 180)]
ANY_PRICE, ANY_BEDROOMS = (0, 2**32 - 1), (0, 255)
HEADER_SIZE, MARKER_SIZE, MAX_DATAGRAM_SIZE = 15, 21, 65_507


def make_homes(count):
    """Returns (id, latitude, longitude, price, bedrooms) for homes in towns of very uneven size."""
    rng = random.Random(1)
    towns = [(rng.uniform(26, 48), rng.uniform(-124, -70)) for _ in range(300)]
    towns[:2] = [(47.6, -122.3), (-16.8, 180)]
    places = rng.choices(towns, [1 / (rank + 1) for rank in range(len(towns))], k=count)
    homes = []
    for number, (latitude, longitude) in enumerate(places):
        scatter = 0 if number % 100 == 0 else 0.1  # Each town has a tower at its center.
        latitude = rng.gauss(latitude, scatter)
        longitude = (rng.gauss(longitude, scatter) + 180) % 360 - 180
        price, bedrooms = int(rng.lognormvariate(13, 0.6)), rng.randrange(7)
        homes.append((number, round(latitude * DEGREE), round(longitude * DEGREE), price, bedrooms))
    return homes


def request(view, prices, bedrooms, screen, byte_limit):
    return struct.pack(">4sI4i2I2B4H", b"MAP?", 7, *view, *prices, *bedrooms, *screen, byte_limit)


def scan(homes, view, prices, bedrooms):
    south, west, north, east = view
    return [
        home for home in homes
        if south <= home[1] <= north
        and (west <= home[2] <= east if west <= east else not east < home[2] < west)
        and prices[0] <= home[3] <= prices[1]
        and bedrooms[0] <= home[4] <= bedrooms[1]
    ]


def draw(view, screen, latitude, longitude):
    """Returns a position on screen, without rounding it to a pixel."""
    def mercator(units):
        return math.log(math.tan(math.pi / 4 + math.radians(units / DEGREE) / 2))

    south, west, north, east = view
    turn = 360 * DEGREE
    across = (longitude - west) % turn / ((east - west) % turn)
    down = (mercator(north) - mercator(latitude)) / (mercator(north) - mercator(south))
    return across * screen[0], down * screen[1]


def check_view(client, homes, degrees, prices, bedrooms, screen):
    """Returns how many markers the largest reply had."""
    view = [round(edge * DEGREE) for edge in degrees]
    matching = scan(homes, view, prices, bedrooms)
    by_id = {home[0]: home for home in matching}
    matching_prices = {home[3] for home in matching}
    places = []
    for byte_limit in [36, 300, 1200, 65_535]:
        client.send(request(view, prices, bedrooms, screen, byte_limit))
        reply = client.recv(1 << 16)
        tag, _, status, total, marker_count = struct.unpack(">4sIBIH", reply[:HEADER_SIZE])
        room = min(byte_limit, MAX_DATAGRAM_SIZE) - len(reply)
        assert tag == b"MAP!" and total == len(matching) > 0
        assert room >= 0 and (status == 0 or status == 1 and room < MARKER_SIZE)

        markers = list(struct.iter_unpack(">B2i3I", reply[HEADER_SIZE:]))
        counted, shown_prices = 0, set()
        for kind, latitude, longitude, a, b, c in markers:
            if kind == 0:
                assert by_id[a << 32 | b][1:4] == (latitude, longitude, c)
            else:
                assert kind == 1 and a > 1 and b <= c
            counted += a if kind else 1
            shown_prices |= {b, c} if kind else {c}
        assert counted == total and len(markers) == marker_count
        assert {min(matching_prices), max(matching_prices)} <= shown_prices <= matching_prices

        assert [marker[1:3] for marker in markers[:len(places)]] == places
        places = [marker[1:3] for marker in markers]

    # The server rounds to whole pixels, which can bring two markers up to a pixel closer.
    drawn = [draw(view, screen, *place) for place in places]
    for i, (x, y) in enumerate(drawn):
        assert all(max(abs(x - u), abs(y - v)) > screen[2] - 1 for u, v in drawn[:i])
    return len(places)


def page_request(map_request, marker, order, after, byte_limit):
    start = (1, *after) if after else (0, 0, 0)
    return b"LST?" + map_request[4:] + marker + struct.pack(">2BIQH", order, *start, byte_limit)


def exchange(client, datagram):
    client.send(datagram)
    return client.recv(1 << 16)


def check_pages(client, homes, bedrooms):
    """Opens one cluster of every matching home, in a view across the 180th meridian."""
    view = [edge * DEGREE for edge in (-90, 10, 90, 9)]
    map_request = request(view, ANY_PRICE, bedrooms, (1280, 800, 32), 36)
    cluster = exchange(client, map_request)[HEADER_SIZE:]
    matching = scan(homes, view, ANY_PRICE, bedrooms)
    latitudes = [home[1] for home in matching]
    longitudes = sorted((home[2] for home in matching), key=lambda x: (x < view[1], x))
    box = [min(latitudes), longitudes[0], max(latitudes), longitudes[-1]]
    for order, direction in [(0, 1), (1, -1)]:
        matching.sort(key=lambda home: (direction * home[3], home[0]))
        for before in [0, len(matching) // 2, len(matching) - 100, len(matching)]:
            after = (matching[before - 1][3], matching[before - 1][0]) if before else None
            for byte_limit, room in [(1200, 55), (65_535, 3117)]:
                page = matching[before:before + room]
                has_more = before + room < len(matching)
                expected = struct.pack(">4sIBIH4i", b"LST!", 7, has_more, before, len(page), *box)
                expected += b"".join(struct.pack(">2iQIB", y, x, n, p, b) for n, y, x, p, b in page)
                asked = page_request(map_request, cluster, order, after, byte_limit)
                assert exchange(client, asked) == expected


def check_page_speed(client):
    """A page from the middle is the slowest. Each request's best time leaves out other load."""
    filtered = request(WORLD, ANY_PRICE, (1, 5), (1280, 800, 32), 36)
    requests = [filtered]
    for map_request in [filtered, request(WORLD, ANY_PRICE, ANY_BEDROOMS, (1280, 800, 32), 36)]:
        cluster = exchange(client, map_request)[HEADER_SIZE:]
        requests.append(page_request(map_request, cluster, 0, (440_000, 0), 1200))

    def seconds_for(datagram):
        start = time.monotonic()
        assert exchange(client, datagram)[8] == 1
        return time.monotonic() - start

    rounds = [[seconds_for(datagram) for datagram in requests] for _ in range(30)]
    for_map, *for_pages = map(min, zip(*rounds))
    assert max(for_pages) <= 2 * for_map, f"pages took {for_pages} s, and the map {for_map} s"


def ask_for_total(client):
    client.send(request(WORLD, ANY_PRICE, ANY_BEDROOMS, (1280, 800, 32), 1200))
    return int.from_bytes(client.recv(1 << 16)[9:13], "big")


def check_recovery_from_flood(client):
    with socket.socket(socket.AF_INET, socket.SOCK_DGRAM) as flooder:
        for _ in range(100):
            flooder.sendto(request(WORLD, ANY_PRICE, (1, 5), (1280, 800, 32), 1200), ADDRESS)

    client.settimeout(3)
    for _ in range(10):
        try:
            assert ask_for_total(client) == 1_000_001
            return
        except socket.timeout:
            pass  # A busy server may drop a request.
    raise AssertionError("the server didn't recover")


def check_replies_are_fresh(degrees):
    """Overloads the server with a mix of requests. It may drop them, but not answer them late."""
    rng, view = random.Random(2), [edge * DEGREE for edge in degrees]
    quick = request(view, ANY_PRICE, ANY_BEDROOMS, (1280, 800, 32), 1200)
    filtered = request(view, ANY_PRICE, (1, 5), (1280, 800, 32), 1200)
    slowest = request(view, ANY_PRICE, ANY_BEDROOMS, (1, 3000, 1), 65_535)
    start, sent_at, waits = time.monotonic(), [], []
    with socket.socket(socket.AF_INET, socket.SOCK_DGRAM) as client:
        while (now := time.monotonic() - start) < 7:
            while len(sent_at) < now * 500:
                [chosen] = rng.choices([quick, filtered, slowest], [100, 100, 1])
                client.sendto(chosen[:4] + len(sent_at).to_bytes(4, "big") + chosen[8:], ADDRESS)
                sent_at.append(time.monotonic())
            if select.select([client], [], [], 0.002)[0]:
                number = int.from_bytes(client.recv(1 << 16)[4:8], "big")
                waits.append(time.monotonic() - sent_at[number])

    # The limit is two seconds. The rest allows for this script sharing the cores with the server.
    assert max(waits) < 3.5, f"a reply came after {max(waits):.1f} s"


def check_no_backlog(client):
    """Sends half a minute's work at once, which should all be done or dropped in two seconds."""
    with socket.socket(socket.AF_INET, socket.SOCK_DGRAM) as flooder:
        for _ in range(3000):
            flooder.sendto(request(WORLD, ANY_PRICE, (1, 5), (1280, 800, 32), 1200), ADDRESS)

    time.sleep(4)
    client.settimeout(3)
    assert ask_for_total(client) == 1_000_001


def read_log():
    return pathlib.Path("server.log").read_text().splitlines()


def count_dropped(lines):
    """Adds up log lines, which all have to be about dropped requests."""
    pattern = r"dropped (?:a request|([1-9]\d+|[2-9]) requests): too busy to answer in time"
    matches = [re.fullmatch(pattern, line) for line in lines]
    assert all(matches), lines
    return sum(int(match[1] or 1) for match in matches)


@contextlib.contextmanager
def checking_log_rate():
    """Checks that the log only gains a line a second, about dropped requests."""
    start, earlier = time.monotonic(), len(read_log())
    yield
    lines, seconds = read_log()[earlier:], time.monotonic() - start
    assert len(lines) <= seconds + 1, f"{len(lines)} lines in {seconds:.1f} s"
    assert count_dropped(lines) > 0


def check_drops_add_up(degrees):
    """Sends minutes of work and then nothing. Each request is answered or counted in the log."""
    view, earlier = [edge * DEGREE for edge in degrees], len(read_log())
    with socket.socket(socket.AF_INET, socket.SOCK_DGRAM) as client:
        for _ in range(300):
            client.sendto(request(view, ANY_PRICE, ANY_BEDROOMS, (1, 3000, 1), 65_535), ADDRESS)

        answered, deadline = 0, time.monotonic() + 10
        while (accounted := answered + count_dropped(read_log()[earlier:])) != 300:
            assert accounted < 300 and time.monotonic() < deadline, f"{accounted} of 300"
            if select.select([client], [], [], 0.01)[0]:
                client.recv(1 << 16)
                answered += 1


def cpu_ticks(process):
    with open(f"/proc/{process.pid}/stat") as file:
        return sum(map(int, file.read().split()[13:15]))


def check_timeout(client, server, degrees):
    """Freezes the server early in its slowest request, so it's late on any machine."""
    if not os.path.exists("/proc/self/stat"):
        return print("skipped the timeout, since only /proc shows when the work has begun")

    idle, deadline = cpu_ticks(server), time.monotonic() + 60
    view, sliver = [edge * DEGREE for edge in degrees], (1, 3000, 1)
    client.send(request(view, ANY_PRICE, ANY_BEDROOMS, sliver, 65_535))
    while cpu_ticks(server) < idle + 3:
        assert time.monotonic() < deadline
        time.sleep(0.001)
    server.send_signal(signal.SIGSTOP)
    time.sleep(2.1)
    server.send_signal(signal.SIGCONT)

    while "dropped a request" not in pathlib.Path("server.log").read_text():
        assert time.monotonic() < deadline
        time.sleep(0.01)

    # A late reply would be read here, in place of this one.
    assert ask_for_total(client) == 1_000_000


def check_reload(client, server):
    """Adds a home, and checks that every request is answered until it shows."""
    with open("homes.csv", "a") as file:
        file.write("1000000,0,0,1,1\n")
    server.send_signal(signal.SIGHUP)

    deadline = time.monotonic() + 60
    while (total := ask_for_total(client)) != 1_000_001:
        assert total == 1_000_000 and time.monotonic() < deadline


def main():
    homes = make_homes(1_000_000)
    with open("homes.csv", "w") as file:
        file.write("id,latitude,longitude,price,bedrooms\n")
        file.writelines(f"{n},{y / DEGREE},{x / DEGREE},{p},{b}\n" for n, y, x, p, b in homes)

    command = [os.environ["PROGRAM"], "--listen", "%s:%d" % ADDRESS, "--listings", "homes.csv"]
    with open("server.log", "w") as log:
        server = subprocess.Popen(command, stdout=subprocess.PIPE, stderr=log)
    try:
        assert server.stdout.readline().startswith(b"listening")
        client = socket.socket(socket.AF_INET, socket.SOCK_DGRAM)
        client.connect(ADDRESS)
        client.settimeout(10)

        country, laptop = (22, -127, 51, -66), (1280, 800, 32)
        for view in [country, (47.5, -122.5, 47.7, -122.1), (47.599, -122.302, 47.601, -122.298),
                     (-17, 179.7, -16.6, -179.7)]:
            check_view(client, homes, view, ANY_PRICE, ANY_BEDROOMS, laptop)
            check_view(client, homes, view, (300_000, 900_000), (2, 4), laptop)
        assert check_view(client, homes, country, ANY_PRICE, (1, 5), (65_535, 65_535, 8)) == 3118
        check_pages(client, homes, ANY_BEDROOMS)
        check_pages(client, homes, (1, 5))
        check_page_speed(client)
        check_timeout(client, server, country)
        with checking_log_rate():
            check_drops_add_up(country)
        check_reload(client, server)
        with checking_log_rate():
            check_replies_are_fresh(country)
            check_no_backlog(client)
            check_recovery_from_flood(client)

        server.terminate()
        assert server.wait(10) == 0
    finally:
        server.kill()
        print(*read_log(), sep="\n")


main()
