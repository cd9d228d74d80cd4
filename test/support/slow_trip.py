"""A map of Jakarta's size, and trips across it that take the server seconds to measure."""
from . import city

COLUMNS, ROWS = 421, 351


def save_map(path):
    """Writes a straight grid with a street every 70 m, whose ways are two blocks long."""
    rows = [[(x, y) for x in range(COLUMNS)] for y in range(ROWS)]
    ways = [line[at:at + 3] for line in rows + list(zip(*rows)) for at in range(0, len(line) - 1, 2)]
    places = {(x, y): (x * city.BLOCK, y * city.BLOCK) for x in range(COLUMNS) for y in range(ROWS)}
    city.save_map(path, places, [("highway=residential", nodes) for nodes in ways])


def trip(share=1, gaps=1):
    """Returns the samples and the meters of a trip with gaps that each cross this share of the map, corner to corner."""
    corners = [(0, 0), (round(420 * share), round(341 * share))]
    blocks = [(5400 * part + 5 * i, corners[part % 2][0], corners[part % 2][1] + i)
              for part in range(gaps + 1) for i in range(10)]
    meters = city.BLOCK * sum(abs(b[1] - a[1]) + abs(b[2] - a[2]) for a, b in zip(blocks, blocks[1:]))
    return [(second, *city.degrees((x * city.BLOCK, y * city.BLOCK)), 30) for second, x, y in blocks], meters
