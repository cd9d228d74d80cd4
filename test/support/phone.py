"""A client that's written from PROTOCOL.md alone, and ways to run the built program."""
import contextlib
import io
import os
import socket
import struct
import subprocess
from collections import namedtuple

PORT = int(os.environ["PORT"])
Report = namedtuple("Report", "observed inferred streets stretches path fare_check")
FareCheck = namedtuple("FareCheck", "verdict sure_distance shortest_route")

# The statuses, the reasons for a weak stretch and the verdicts that the scripts look for.
UNKNOWN_VERSION, TOO_LARGE, BUSY = 2, 5, 6
GAP, UNCOVERED = 1, 2
VERDICTS = UNDER_ANY_ROUTE, UNDER_RIDDEN, CANNOT_TELL, NO_SHORTFALL = 1, 2, 3, 4


@contextlib.contextmanager
def server(map_path):
    command = [os.environ["PROGRAM"], "serve", "--map", map_path, "--listen", f"127.0.0.1:{PORT}"]
    process = subprocess.Popen(command, stdout=subprocess.PIPE)
    try:
        assert process.stdout.readline().startswith(b"listening"), "the server didn't start"
        yield process
        process.terminate()
        assert process.wait(10) == 0, "the server didn't stop cleanly"
    finally:
        process.kill()


def run_client(samples, *options):
    """Sends a trip with the built program's own client."""
    with open("trip.csv", "w") as out:
        out.write("second,latitude,longitude,accuracy\n")
        out.writelines(",".join(map(str, each)) + "\n" for each in samples)
    command = [os.environ["PROGRAM"], "ask", "--server", f"127.0.0.1:{PORT}", "--trip", "trip.csv", *options]
    return subprocess.run(command, capture_output=True, text=True)


def varint(n):
    return bytes([n]) if n < 128 else bytes([n & 127 | 128]) + varint(n >> 7)


def zigzag(n):
    return varint(2 * n if n >= 0 else -2 * n - 1)


def request(samples, size=8000, paid=None, order=None):
    """Packs (second, latitude, longitude, accuracy) samples, and asks for the path, and for a verdict on any `paid`.

    An `order` is the seconds of a pickup and a drop-off.
    """
    flags = 1 + 2 * (paid is not None) + 4 * (order is not None)
    parts, last = [b"RIDE", os.urandom(8), struct.pack(">BBH", 1, flags, len(samples))], (0, 0, 0)
    for second, latitude, longitude, accuracy in samples:
        now = (second, round(latitude * 1e5), round(longitude * 1e5))
        parts += [varint(now[0] - last[0]), zigzag(now[1] - last[1]), zigzag(now[2] - last[2]), bytes([accuracy])]
        last = now
    if paid is not None:
        parts.append(varint(paid))
    if order is not None:
        parts += map(varint, order)
    return b"".join(parts).ljust(size, b"\0")


def connect(address):
    phone = socket.socket(socket.AF_INET, socket.SOCK_DGRAM)
    phone.bind((address, 0))
    phone.connect(("127.0.0.1", PORT))
    phone.settimeout(40)
    return phone


def ask(datagram, address="127.0.0.1"):
    """Returns a Report, or else the reply's status."""
    with connect(address) as phone:
        phone.send(datagram)
        reply = phone.recv(65_536)
    assert reply[:12] == b"RODE" + datagram[4:12] and len(reply) <= len(datagram)
    if reply[12] != 0:
        return reply[12]
    rest = io.BytesIO(reply[13:])

    def number():
        byte = rest.read(1)[0]
        return byte if byte < 128 else byte - 128 + (number() << 7)

    report = Report(
        number(),
        number(),
        [(rest.read(number()).decode(), number(), number()) for _ in range(number())],
        [tuple(number() for _ in range(5)) for _ in range(number())],
        [(number() // 2, number(), number()) for _ in range(number())],
        FareCheck(number(), number(), number()) if datagram[13] & 2 else None,
    )
    assert rest.read() == b""
    return report
