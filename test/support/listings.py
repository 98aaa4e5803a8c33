"""Homes for the server to load."""
import random

from .client import DEGREE, Home
from .server import LISTINGS

HEADER = "id,latitude,longitude,price,bedrooms\n"
ON_REQUEST_CELLS = ["", "   ", '""', "0"]
LONDON = Home(2, 515_000_000, -1_000_000, 450_000, 4)
THREE_HOMES = [
    Home(1, 476_000_000, -1_223_000_000, 500_000, 2),
    LONDON,
    Home(3, -339_000_000, 1_512_000_000, 700_000, 3),
]


def homes_in_towns(count):
    """The towns are of very uneven size. Seattle is the largest, and the next is on the 180th
    meridian. The rest are in the United States."""
    rng = random.Random(1)
    towns = [(rng.uniform(26, 48), rng.uniform(-124, -70)) for _ in range(300)]
    towns[:2] = [(47.6, -122.3), (-16.8, 180)]
    places = rng.choices(towns, [1 / (rank + 1) for rank in range(len(towns))], k=count)
    homes = []
    for number, (latitude, longitude) in enumerate(places):
        scatter = 0 if number % 100 == 0 else 0.1  # Each town has a tower at its center.
        latitude = round(rng.gauss(latitude, scatter) * DEGREE)
        longitude = round(((rng.gauss(longitude, scatter) + 180) % 360 - 180) * DEGREE)
        price, bedrooms = int(rng.lognormvariate(13, 0.6)), rng.randrange(7)
        homes.append(Home(number, latitude, longitude, price, bedrooms))
    return homes


def rows_of(homes):
    """Each way of writing a price on request takes its turn."""
    return "".join(
        f"{home.id},{home.latitude / DEGREE:.7f},{home.longitude / DEGREE:.7f},"
        f"{home.price or ON_REQUEST_CELLS[home.id % 4]},{home.bedrooms}\n"
        for home in homes)


def write_listings(homes, path=LISTINGS):
    path.write_text(HEADER + rows_of(homes))
