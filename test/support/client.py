"""The web tier's side of the protocol, as README.md gives it."""
import select
import socket
import struct
from typing import NamedTuple

DEGREE = 10_000_000
MAX_PRICE = 2**32 - 1
ANY_PRICE, ANY_BEDROOMS = (0, MAX_PRICE), (0, 255)
MAP_HEADER_SIZE, MARKER_SIZE, MAX_DATAGRAM_SIZE = 15, 21, 65_507
CHEAPEST_FIRST, DEAREST_FIRST = 0, 1
REQUEST_ID = 7


class Home(NamedTuple):
    """Coordinates are in ten-millionths of a degree, and a price of 0 is on request."""
    id: int
    latitude: int
    longitude: int
    price: int
    bedrooms: int


def view_of(south, west, north, east):
    return tuple(round(degrees * DEGREE) for degrees in (south, west, north, east))


COUNTRY = view_of(22, -127, 51, -66)


class Query(NamedTuple):
    """By default, this asks for every home in the world."""
    view: tuple = view_of(-90, -180, 90, 180)
    prices: tuple = ANY_PRICE
    bedrooms: tuple = ANY_BEDROOMS
    screen: tuple = (1280, 800, 32)  # its width and height, and a marker's size
    byte_limit: int = 1200

    def map_request(self, request_id=REQUEST_ID):
        fields = *self.view, *self.prices, *self.bedrooms, *self.screen, self.byte_limit
        return struct.pack(">4sI4i2I2B4H", b"MAP?", request_id, *fields)

    def page_request(self, marker, order=CHEAPEST_FIRST, after=None, byte_limit=1200):
        """`marker` is its 21 bytes, and `after` is a price and an id."""
        start = (1, *after) if after else (0, 0, 0)
        paging = struct.pack(">2BIQH", order, *start, byte_limit)
        return b"LST?" + self.map_request()[4:] + marker + paging


class Pin(NamedTuple):
    latitude: int
    longitude: int
    id: int
    price: int


class Cluster(NamedTuple):
    latitude: int
    longitude: int
    count: int
    cheapest: int
    dearest: int


class Map(NamedTuple):
    status: int
    total: int
    markers: list


def decode_marker(kind, fields):
    marker_type, layout = {0: (Pin, ">2iQI"), 1: (Cluster, ">2i3I")}[kind]
    return marker_type(*struct.unpack(layout, fields))


def decode_map(reply):
    tag, request_id, status, total, marker_count = struct.unpack_from(">4sIBIH", reply)
    records = struct.iter_unpack(">B20s", reply[MAP_HEADER_SIZE:])
    markers = [decode_marker(kind, fields) for kind, fields in records]
    assert tag == b"MAP!" and request_id == REQUEST_ID and len(markers) == marker_count
    return Map(status, total, markers)


def map_header(status, total, marker_count):
    return struct.pack(">4sIBIH", b"MAP!", REQUEST_ID, status, total, marker_count)


def pin_for(home):
    return struct.pack(">B2iQI", 0, home.latitude, home.longitude, home.id, home.price)


def page_reply(has_more, before, box, homes):
    header = struct.pack(">4sIBIH4i", b"LST!", REQUEST_ID, has_more, before, len(homes), *box)
    return header + b"".join(
        struct.pack(">2iQIB", home.latitude, home.longitude, home.id, home.price, home.bedrooms)
        for home in homes)


def udp_socket(host):
    """Returns a socket of the right family for this host."""
    return socket.socket(socket.AF_INET6 if ":" in host else socket.AF_INET, socket.SOCK_DGRAM)


def is_own_address(host):
    try:
        with udp_socket(host) as probe:
            probe.bind((host, 0))
        return True
    except OSError:
        return False


class Client(socket.socket):
    """A socket that's connected to the server, and waits ten seconds for a reply."""

    def __init__(self, server, sending_from="127.0.0.1"):
        super().__init__(socket.AF_INET, socket.SOCK_DGRAM)
        self.bind((sending_from, 0))
        self.connect(server.address)
        self.settimeout(10)

    def has_reply(self, seconds):
        return bool(select.select([self], [], [], seconds)[0])

    def receive(self):
        return self.recv(1 << 16)

    def exchange(self, datagram):
        self.send(datagram)
        return self.receive()

    def ask_for_total(self):
        return decode_map(self.exchange(Query().map_request())).total

    def ask_for_only_marker(self, query):
        """Returns the bytes of the marker of a map that has room for just one."""
        marker = self.exchange(query.map_request())[MAP_HEADER_SIZE:]
        assert len(marker) == MARKER_SIZE
        return marker
