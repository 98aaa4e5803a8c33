"""ask.py BYTE_LIMIT: asks the server on port 9000 for Seattle's homes with two or more bedrooms."""
import socket
import struct
import sys

view = [round(degrees * 1e7) for degrees in (47.5, -122.55, 47.72, -122.1)]
prices, bedrooms, screen = (0, 2_000_000), (2, 255), (1024, 768, 32)

client = socket.socket(socket.AF_INET, socket.SOCK_DGRAM)
client.settimeout(3)
client.connect(("127.0.0.1", 9000))
client.send(struct.pack(">4sI4i2I2B4H", b"MAP?", 1, *view, *prices, *bedrooms, *screen, int(sys.argv[1])))
reply = client.recv(65_535)

status = reply[8]
if status > 1:
    sys.exit(f"refused with status {status}")

print(f"{int.from_bytes(reply[9:13], 'big')} homes in {len(reply)} bytes")
for kind, latitude, longitude, rest in struct.iter_unpack(">Bii12s", reply[15:]):
    if kind == 0:
        label = "home {} for {}".format(*struct.unpack(">QI", rest))
    else:
        label = "{} homes from {} to {}".format(*struct.unpack(">III", rest))
    print(f"{latitude / 1e7:.4f}, {longitude / 1e7:.4f}: {label}")
