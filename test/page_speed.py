#!/usr/bin/env python3
"""Checks that a page of a million homes takes at most twice as long as a filtered map of them."""
import time

from support.client import Client, Query
from support.listings import homes_in_towns, write_listings
from support.server import Server, taking_turns

FILTERED, UNFILTERED = Query(bedrooms=(1, 5), byte_limit=36), Query(byte_limit=36)


def middle_page_of(client, query):
    """A page from the middle is the slowest."""
    return query.page_request(client.ask_for_only_marker(query), after=(440_000, 0))


def seconds_for(client, request):
    start = time.monotonic()
    assert client.exchange(request)[8] == 1
    return time.monotonic() - start


write_listings(homes_in_towns(1_000_000))
with taking_turns(), Server() as server, Client(server) as client:
    pages = [middle_page_of(client, query) for query in (FILTERED, UNFILTERED)]
    requests = [FILTERED.map_request(), *pages]
    rounds = [[seconds_for(client, request) for request in requests] for _ in range(30)]

# Each request's best time leaves out other load.
for_map, *for_pages = map(min, zip(*rounds))
assert max(for_pages) <= 2 * for_map, f"pages took {for_pages} s, and the map {for_map} s"
