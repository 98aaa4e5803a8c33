#!/usr/bin/env python3
"""Checks the built server's maps of a million homes against a plain scan."""
import math

from support.client import (
    COUNTRY, DEGREE, MARKER_SIZE, MAX_DATAGRAM_SIZE, Client, Pin, Query, decode_map, view_of)
from support.listings import homes_in_towns, write_listings
from support.model import scan
from support.server import Server

CITY = view_of(47.5, -122.5, 47.7, -122.1)
BLOCK = view_of(47.599, -122.302, 47.601, -122.298)
ACROSS_180TH_MERIDIAN = view_of(-17, 179.7, -16.6, -179.7)


def draw(query, latitude, longitude):
    """Returns a position on screen, without rounding it to a pixel."""
    def mercator(units):
        return math.log(math.tan(math.pi / 4 + math.radians(units / DEGREE) / 2))

    (south, west, north, east), (width, height, _) = query.view, query.screen
    turn = 360 * DEGREE
    across = (longitude - west) % turn / ((east - west) % turn)
    down = (mercator(north) - mercator(latitude)) / (mercator(north) - mercator(south))
    return across * width, down * height


def check_markers(markers, homes_by_id, prices):
    counted, shown_prices = 0, set()
    for marker in markers:
        if isinstance(marker, Pin):
            home = homes_by_id[marker.id]
            assert marker == (home.latitude, home.longitude, home.id, home.price)
            counted += 1
            shown_prices.add(marker.price)
        else:
            assert marker.count > 1 and marker.cheapest <= marker.dearest
            counted += marker.count
            shown_prices |= {marker.cheapest, marker.dearest}
    assert counted == len(homes_by_id)
    assert {min(prices), max(prices)} <= shown_prices <= prices


def check_no_overlap(query, places):
    """The server rounds to whole pixels, which can bring two markers up to a pixel closer."""
    drawn, marker_size = [draw(query, *place) for place in places], query.screen[2]
    for i, (x, y) in enumerate(drawn):
        assert all(max(abs(x - u), abs(y - v)) > marker_size - 1 for u, v in drawn[:i])


def check_at_each_limit(client, homes, query):
    """Returns how many markers the largest reply had."""
    matching = scan(homes, query)
    homes_by_id, prices = {home.id: home for home in matching}, {home.price for home in matching}
    places = []
    for byte_limit in [36, 300, 1200, 65_535]:
        reply = client.exchange(query._replace(byte_limit=byte_limit).map_request())
        status, total, markers = decode_map(reply)
        room = min(byte_limit, MAX_DATAGRAM_SIZE) - len(reply)
        assert total == len(matching) > 0
        assert room >= 0 and (status == 0 or status == 1 and room < MARKER_SIZE)
        check_markers(markers, homes_by_id, prices)

        earlier_places, places = places, [(each.latitude, each.longitude) for each in markers]
        assert places[:len(earlier_places)] == earlier_places

    check_no_overlap(query, places)
    return len(places)


def main():
    homes = homes_in_towns(1_000_000)
    write_listings(homes)
    with Server() as server, Client(server) as client:
        for view in [COUNTRY, CITY, BLOCK, ACROSS_180TH_MERIDIAN]:
            check_at_each_limit(client, homes, Query(view))
            check_at_each_limit(client, homes, Query(view, (300_000, 900_000), bedrooms=(2, 4)))

        largest = Query(COUNTRY, bedrooms=(1, 5), screen=(65_535, 65_535, 8))
        assert check_at_each_limit(client, homes, largest) == 3118


main()
