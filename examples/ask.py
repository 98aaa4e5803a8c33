"""ask.py BYTE_LIMIT [MARKER]: asks the server on port 9000 for Seattle's homes with two or more
bedrooms. Given a marker's number, from 1, it lists that marker's homes, cheapest first."""
import socket
import struct
import sys

view = [round(degrees * 1e7) for degrees in (47.5, -122.55, 47.72, -122.1)]
prices, bedrooms, screen = (0, 2_000_000), (2, 255), (1024, 768, 32)
map_fields = struct.pack(">4i2I2B4H", *view, *prices, *bedrooms, *screen, int(sys.argv[1]))

client = socket.socket(socket.AF_INET, socket.SOCK_DGRAM)
client.settimeout(3)
client.connect(("127.0.0.1", 9000))


def ask(tag, fields):
    client.send(struct.pack(">4sI", tag, 1) + fields)
    reply = client.recv(65_535)
    if reply[8] > 1:
        sys.exit(f"refused with status {reply[8]}")
    return reply


def show_map(reply):
    print(f"{int.from_bytes(reply[9:13], 'big')} homes in {len(reply)} bytes")
    for kind, latitude, longitude, rest in struct.iter_unpack(">Bii12s", reply[15:]):
        if kind == 0:
            label = "home {} for {}".format(*struct.unpack(">QI", rest))
        else:
            label = "{} homes from {} to {}".format(*struct.unpack(">III", rest))
        print(f"{latitude / 1e7:.4f}, {longitude / 1e7:.4f}: {label}")


def open_marker(marker):
    start, price, home_id, has_more = 0, 0, 0, True
    while has_more:
        paging = struct.pack(">2BIQH", 0, start, price, home_id, 1200)
        page = ask(b"LST?", map_fields + marker + paging)
        if start == 0:
            box = [edge / 1e7 for edge in struct.unpack(">4i", page[15:31])]
            print("zoom to {:.4f}, {:.4f}, {:.4f}, {:.4f}".format(*box))

        # The next page goes on after the last price and id of this one.
        for latitude, longitude, home_id, price, rooms in struct.iter_unpack(">2iQIB", page[31:]):
            label = f"home {home_id} for {price}, with {rooms} bedrooms"
            print(f"{latitude / 1e7:.4f}, {longitude / 1e7:.4f}: {label}")
        start, has_more = 1, page[8] == 1


reply = ask(b"MAP?", map_fields)
markers = [reply[at:at + 21] for at in range(15, len(reply), 21)]
if len(sys.argv) == 2:
    show_map(reply)
elif 1 <= int(sys.argv[2]) <= len(markers):
    open_marker(markers[int(sys.argv[2]) - 1])
else:
    sys.exit(f"the map has no marker {sys.argv[2]}")
