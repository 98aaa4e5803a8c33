"""Homes for the server to load."""
from .client import DEGREE, Home
from .server import LISTINGS

HEADER = "id,latitude,longitude,price,bedrooms\n"
ON_REQUEST_CELLS = ["", "   ", '""', "0"]
LONDON = Home(2, 515_000_000, -1_000_000, 450_000, 4)
THREE_HOMES = [
    Home(1, 476_000_000, -1_223_000_000, 500_000, 2),
    LONDON,
    Home(3, -339_000_000, 1_512_000_000, 700_000, 3),
]


def rows_of(homes):
    """Each way of writing a price on request takes its turn."""
    return "".join(
        f"{home.id},{home.latitude / DEGREE:.7f},{home.longitude / DEGREE:.7f},"
        f"{home.price or ON_REQUEST_CELLS[home.id % 4]},{home.bedrooms}\n"
        for home in homes)


def write_listings(homes, path=LISTINGS):
    path.write_text(HEADER + rows_of(homes))
