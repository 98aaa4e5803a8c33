#!/usr/bin/env python3
"""Reloads a million homes in the built server, and changes the listings while it does."""
import contextlib
import pathlib
import re
import time

from support.client import Client
from support.listings import HEADER, THREE_HOMES, homes_in_towns, rows_of, write_listings
from support.server import HAS_PROC, LISTINGS, Server, skip, wait_until

HOMES = homes_in_towns(1_000_000)
ALL_ROWS = rows_of(HOMES)


@contextlib.contextmanager
def serving_all_homes():
    LISTINGS.write_text(HEADER + ALL_ROWS)
    with Server() as server, Client(server) as client:
        yield server, client


def check_answers_during_reload():
    """Adds a home, and checks that every request is answered until it shows."""
    with serving_all_homes() as (server, client):
        with LISTINGS.open("a") as file:
            file.write("1000000,0,0,1,1\n")
        server.reload()

        deadline = time.monotonic() + 60
        while (total := client.ask_for_total()) != 1_000_001:
            assert total == 1_000_000 and time.monotonic() < deadline


def check_half_written_file():
    first_part, second_part = rows_of(HOMES[:600_000]), rows_of(HOMES[600_000:900_000])
    with serving_all_homes() as (server, client):
        server.freeze_during(server.reload, ticks=5)
        LISTINGS.write_text(HEADER + first_part)
        server.thaw()
        wait_until(lambda: "reload: failed" in server.log())
        time.sleep(10)
        assert (total := client.ask_for_total()) == 1_000_000, f"{total} homes are served"

        with LISTINGS.open("a") as file:
            file.write(second_part)
        time.sleep(3)
        assert client.ask_for_total() == 1_000_000

        server.reload()
        wait_until(lambda: "reload: done" in server.log())
        assert client.ask_for_total() == 900_000
        assert re.findall(r".*\d home.*", server.log()) == ["reload: serving 900000 homes"]


def check_sighup_during_reload():
    new = pathlib.Path("new.csv")
    write_listings(THREE_HOMES, new)
    with serving_all_homes() as (server, client):
        server.freeze_during(server.reload, ticks=5)
        new.rename(LISTINGS)
        server.reload()
        server.thaw()
        wait_until(lambda: client.ask_for_total() == 3)


check_answers_during_reload()
if not HAS_PROC:
    skip("only /proc shows when a reload has begun")

check_half_written_file()
check_sighup_during_reload()
