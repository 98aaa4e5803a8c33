#!/usr/bin/env python3
"""Checks the built server's pages of a million homes against a plain scan."""
from support.client import Client, Query, view_of
from support.listings import homes_in_towns, write_listings
from support.model import check_pages, scan
from support.server import Server

ACROSS_180TH_MERIDIAN = view_of(-90, 10, 90, 9)

homes = homes_in_towns(1_000_000)
write_listings(homes)
with Server() as server, Client(server) as client:
    for query in [Query(ACROSS_180TH_MERIDIAN), Query(ACROSS_180TH_MERIDIAN, bedrooms=(1, 5))]:
        matching = scan(homes, query)
        end = len(matching)
        check_pages(client, query, matching, starts=[0, end // 2, end - 100, end])
