#!/usr/bin/env python3
"""Replaces the listings and sends SIGHUP while the built server is still reading the old ones."""
import os
import pathlib

from support.client import Client
from support.listings import HEADER, THREE_HOMES, rows_of, write_listings
from support.server import LISTINGS, Server, wait_until


def replace_listings(server):
    with LISTINGS.open("w") as old:
        print(HEADER + rows_of(THREE_HOMES[:1]), end="", file=old, flush=True)
        new = pathlib.Path("new.csv")
        write_listings(THREE_HOMES[:2], new)
        new.rename(LISTINGS)
        server.reload()


def has_new_listings(client):
    total = client.ask_for_total()
    assert total in (1, 2)
    return total == 2


# The old listings are a pipe, so the server is still starting for as long as that's open.
os.mkfifo(LISTINGS)
with Server(while_starting=replace_listings) as server, Client(server) as client:
    wait_until(lambda: has_new_listings(client), seconds=30)
