#!/usr/bin/env python3
"""Checks the built server against a plain scan, when many of a million homes are on request."""
import random

from support.client import (
    ANY_BEDROOMS, ANY_PRICE, DEGREE, MAX_PRICE, Client, Home, Query, decode_map)
from support.listings import write_listings
from support.model import check_pages, scan
from support.server import Server


def homes_partly_on_request(count):
    """Of five towns, the first has only homes on request, and the last has none."""
    rng, homes = random.Random(1), []
    for number in range(count):
        town = rng.randrange(5)
        has_price = rng.random() < [0, 0.5, 0.9, 0.999, 1][town]
        price = rng.choice([1, MAX_PRICE, rng.randrange(1, 2_000_000)]) if has_price else 0
        latitude, longitude = rng.randrange(DEGREE), town * 30 * DEGREE + rng.randrange(DEGREE)
        homes.append(Home(number, latitude, longitude, price, rng.randrange(7)))
    return homes


def check_cluster_of_each_town(client, homes, query):
    prices_by_town = {}
    for home in scan(homes, query):
        prices_by_town.setdefault(home.longitude // DEGREE, []).append(home.price)
    expected = {
        town: (len(prices), min(filter(None, prices), default=0), max(prices))
        for town, prices in prices_by_town.items()
    }
    status, _, clusters = decode_map(client.exchange(query.map_request()))
    assert status == 0 and len(clusters) == len(expected)
    assert expected == {
        cluster.longitude // DEGREE: (cluster.count, cluster.cheapest, cluster.dearest)
        for cluster in clusters
    }


def main():
    homes = homes_partly_on_request(1_000_000)
    write_listings(homes)
    with Server() as server, Client(server) as client:
        for prices in [ANY_PRICE, (1, MAX_PRICE), (0, MAX_PRICE - 1), (0, 300_000), (0, 0)]:
            for bedrooms in [ANY_BEDROOMS, (2, 4)]:
                check_cluster_of_each_town(client, homes, Query(prices=prices, bedrooms=bedrooms))

        # Some of the pages are around where the homes on request begin.
        priced, end = sum(home.price > 0 for home in homes), len(homes)
        starts = [0, priced - 100, priced, priced + 1, end - 100, end]
        check_pages(client, Query(), homes, starts)


main()
