"""A made-up city, and rides through it whose true lengths are known. Places are in meters."""
import heapq
import math
import random
from collections import defaultdict

BLOCK = 70


def degrees(place):
    """Returns a latitude and longitude near Jakarta. Lengths are right to within 0.05%."""
    return -6.3 + place[1] / 110_587, 106.7 + place[0] / 110_673


def save_map(path, places, ways):
    """Writes a map in OPL, from each node's place and a list of (tags, nodes). An id is a position in either."""
    ids = {node: number for number, node in enumerate(places)}
    with open(path, "w") as out:
        for node, place in places.items():
            out.write("n%d y%.7f x%.7f\n" % (ids[node], *degrees(place)))
        for way, (tags, nodes) in enumerate(ways):
            out.write(f"w{way} T{tags} N{','.join(f'n{ids[node]}' for node in nodes)}\n")


class City:
    """A crooked grid of alleys. Some are missing, one-way or closed, and every tenth line is a main road."""

    def __init__(self, columns, rows):
        self.rng = random.Random(1)
        self.size = (columns, rows)
        self.places = {
            (x, y): (x * BLOCK + self.rng.uniform(-18, 18), y * BLOCK + self.rng.uniform(-18, 18))
            for x in range(columns) for y in range(rows)
        }
        self.ways = []  # (tags, nodes), where a way's id is its position
        self.open_ways = set()
        self.exits = defaultdict(list)  # node -> (node, way, how much riders dislike each meter)
        for y in range(rows):
            self.add_line(f"Row{y}", y % 10 == 0, [(x, y) for x in range(columns)])
        for x in range(columns):
            self.add_line(f"Column{x}", x % 10 == 0, [(x, y) for y in range(rows)])

    def add_line(self, name, is_main, nodes):
        for at in range(0, len(nodes) - 1, 2):
            part, way = nodes[at:at + 3], len(self.ways)
            kind = "main" if is_main else self.rng.choices(
                ["alley", "oneway", "closed", "missing"], [70, 12, 5, 13])[0]
            if kind == "missing":
                continue
            self.ways.append(({
                "main": f"highway=primary,name={name}",
                "alley": "highway=living_street",
                "oneway": "highway=residential,oneway=yes",
                "closed": "highway=motorway",
            }[kind], part))
            if kind == "closed":
                continue
            self.open_ways.add(way)
            dislike = 1 if is_main else self.rng.uniform(1, 1.6)
            for a, b in zip(part, part[1:]):
                self.exits[a].append((b, way, dislike))
                if kind != "oneway":
                    self.exits[b].append((a, way, dislike))

    def save(self, path):
        save_map(path, self.places, self.ways)

    def route(self, start, goal):
        """Returns the nodes of the route that a rider would like best, or None."""
        came_from, queue = {}, [(0, 0, start, None)]
        while queue:
            _, cost, node, previous = heapq.heappop(queue)
            if node in came_from:
                continue
            came_from[node] = previous
            if node == goal:
                nodes = [goal]
                while came_from[nodes[-1]]:
                    nodes.append(came_from[nodes[-1]])
                return nodes[::-1]
            for to, _, dislike in self.exits[node]:
                total = cost + dislike * math.dist(self.places[node], self.places[to])
                heapq.heappush(queue, (total + math.dist(self.places[to], self.places[goal]), total, to, node))

    def random_route(self, rng, parts):
        """Returns the places along a wandering route, with about 1.5 km for each part."""
        nodes = [(self.size[0] // 20 * 10, self.size[1] // 20 * 10)]
        while parts:
            goal = tuple(at + rng.randint(-20, 20) for at in nodes[-1])
            more = goal in self.places and min(goal[0] % 10, goal[1] % 10) == 0 and self.route(nodes[-1], goal)
            if more and len(more) > 5:
                nodes += more[1:]
                parts -= 1
        return [self.places[node] for node in nodes]


def ride(rng, route):
    """Returns where the rider is at each second, with changes of speed and waits at lights."""
    track, ahead = [route[0]], 0
    for a, b in zip(route, route[1:]):
        length, speed = math.dist(a, b), rng.uniform(4, 13)
        while ahead < length:
            track.append(tuple(p + (q - p) * ahead / length for p, q in zip(a, b)))
            ahead += speed
        ahead -= length
        if rng.random() < 0.04:
            track += [b] * rng.randint(20, 120)
    return track + [route[-1]]


def observe(rng, track, interval, error, strays=0):
    """Returns samples whose error drifts over some 20 seconds, with a share of them thrown far off."""
    samples, keep = [], math.exp(-1 / 20)
    drift = [rng.gauss(0, error), rng.gauss(0, error)]
    for second, place in enumerate(track):
        drift = [keep * each + rng.gauss(0, error * math.sqrt(1 - keep * keep)) for each in drift]
        if second % interval == 0 or second == len(track) - 1:
            jump = 150 if rng.random() < strays else error / 3
            seen = [at + each + rng.gauss(0, jump) for at, each in zip(place, drift)]
            samples.append((second, *degrees(seen), round(1.5 * error * rng.uniform(0.7, 1.3))))
    return samples


def length(places):
    return sum(map(math.dist, places, places[1:]))
