#!/usr/bin/env python3
"""Tries the built server on a map of Jakarta's size, with the largest requests and hostile ones."""
import os
import random
import time
from concurrent.futures import ThreadPoolExecutor

from support import city, phone
from support.phone import BUSY, NO_SHORTFALL, TOO_LARGE, UNDER_ANY_ROUTE, UNDER_RIDDEN, UNKNOWN_VERSION


def expect_distance(name, samples, meters, tolerance):
    start = time.monotonic()
    report = phone.ask(phone.request(samples, 65_507))
    assert isinstance(report, phone.Report), f"{name}: status {report}"
    total = report.observed + report.inferred
    print(f"{name}: {len(samples)} samples, {total} m of {meters:.0f}, in {time.monotonic() - start:.2f} s")
    assert abs(total / meters - 1) <= tolerance


def expect_verdict(name, samples, paid, verdict):
    """Returns the reply's figures, and the seconds that it took."""
    start = time.monotonic()
    report = phone.ask(phone.request(samples, 65_507, paid), "127.0.0.6")
    seconds = time.monotonic() - start
    assert isinstance(report, phone.Report), f"{name}: status {report}"
    print(f"{name}: {report.observed + report.inferred} m, paid for {paid}, {report.fare_check}, in {seconds:.2f} s")
    assert report.fare_check.verdict == verdict
    return report.fare_check, seconds


def expect_order(name, samples, pickup, dropoff):
    """An order that begins and ends at a sample gets the reply that its own samples get."""
    start = time.monotonic()
    report = phone.ask(phone.request(samples, 65_507, 5000, (pickup, dropoff)), "127.0.0.7")
    assert isinstance(report, phone.Report), f"{name}: status {report}"
    print(f"{name}: {report.observed + report.inferred} m, in {time.monotonic() - start:.2f} s")
    aboard = [each for each in samples if pickup <= each[0] <= dropoff]
    assert report == phone.ask(phone.request(aboard, 65_507, 5000), "127.0.0.7")


def sample(second, place, accuracy=5):
    return (second, *city.degrees(place), accuracy)


def beside_riders(hostile_requests, address, request, expected):
    """Returns the answers to hostile requests, while a rider keeps asking from another address."""
    with ThreadPoolExecutor(len(hostile_requests)) as pool:
        answers, slowest = [], 0
        for each in hostile_requests:
            answers.append(pool.submit(phone.ask, each, address))
            time.sleep(0.005)  # so that the socket's buffer doesn't overflow
        while not all(each.done() for each in answers):
            start = time.monotonic()
            assert phone.ask(request, "127.0.0.4") == expected, "a hostile caller crowded out a rider"
            slowest = max(slowest, time.monotonic() - start)
            time.sleep(0.5)
    print(f"beside {len(answers)} hostile requests, the slowest ordinary one took {slowest:.2f} s")
    return [each.result() for each in answers]


def cpu_seconds(process):
    with open(f"/proc/{process.pid}/stat") as stat:
        return sum(map(int, stat.read().split()[13:15])) / os.sysconf("SC_CLK_TCK")


def main():
    town, rng = city.City(430, 360), random.Random(3)  # 30 km by 25 km, with 18,000 km of ways
    town.places |= {"gate": (-500, 0), "yard": (-500, 9000)}
    town.ways.append(("highway=service", ["gate", "yard"]))
    town.places |= {"fork": (0, -1000), "mouth": (0, -985), "tip": (15_000, -985), "end": (16_000, -1000)}
    town.ways += [("highway=primary", [(0, 0), "fork", "end"]), ("highway=service", ["fork", "mouth", "tip"])]
    town.save("city.opl")
    route = town.random_route(rng, 6)
    ordinary = city.observe(rng, city.ride(rng, route), 5, 10, 0.02)
    ordinary_request = phone.request(ordinary)

    with phone.server("city.opl") as server:
        expect_distance("an ordinary trip", ordinary, city.length(route), 0.05)
        alone = phone.ask(ordinary_request)

        track = city.ride(rng, town.random_route(rng, 60))[:16_370]
        most = city.observe(rng, track, 1, 4)
        expect_distance("the most samples that fit", most, city.length(track), 0.03)
        expect_verdict("the same, with a verdict", most, 1_000_000, NO_SHORTFALL)
        expect_order("the same, as one order", most, 0, most[-1][0])
        expect_order("the same, with an order in the middle", most, 8000, 9000)

        # These are matched twice, and some take more than 4 bytes.
        scattered = [(*each[:3], 0) for each in city.observe(rng, track[:14_000], 1, 25, 0.08)]
        expect_distance("nearly as many, with unadmitted scatter", scattered, city.length(track[:14_000]), 0.05)

        # A wrong end has all of that done again.
        woken = [sample(0, (track[0][0], track[0][1] + 500))] + scattered[1:]
        expect_distance("the same, with a wrong first sample", woken, city.length(track[:14_000]), 0.05)
        expect_verdict("the same, with a verdict", woken, 50_000, UNDER_RIDDEN)

        crawl = [sample(second, (second, -985 if second <= 15_000 else -1000)) for second in range(16_001)]
        expect_distance("a crawl past a dead end of 15 km", crawl, 16_000, 0.003)

        ends = [sample(0, town.places[0, 100]), sample(3600, town.places[420, 100])]
        straight_across = city.length([town.places[x, 100] for x in range(421)])
        expect_distance("a gap across the city", ends, straight_across, 0.03)

        main_road = [town.places[x, 180] for x in range(430)]
        across = city.observe(rng, city.ride(rng, main_road), 5, 4)
        figures, seconds = expect_verdict("a ride across the city", across, 27_000, UNDER_ANY_ROUTE)
        assert seconds < 2 and 30_000 <= figures.shortest_route <= city.length(main_road) + 40

        # The search for the shortest legal route has to cover the whole map.
        two_sides = [town.places[x, 0] for x in range(421)] + [town.places[420, y] for y in range(1, 360)]
        corner_to_corner = city.observe(rng, city.ride(rng, two_sides), 5, 4)
        expect_verdict("a ride from corner to corner", corner_to_corner, 52_000, UNDER_RIDDEN)

        cut_off = [sample(5 * i, (0, 40 * i)) for i in range(50)]
        cut_off += [sample(3600 + 5 * i, (-500, 40 * i)) for i in range(200)]
        expect_distance("a trip that ends where no street leads", cut_off, 199 * 40, 0.01)

        with ThreadPoolExecutor(3) as pool:
            answers = list(pool.map(phone.ask, [ordinary_request] * 30, ["127.0.0.5"] * 30))
        assert answers == [alone] * 30, "riders who asked at once got different answers"

        # This would take minutes, since it crosses the city a hundred times.
        endless = [sample(7200 * i, (29_400 * (i % 2), 24_500 * (i % 2)), 100) for i in range(100)]
        hostile = phone.request(endless, 0)
        assert beside_riders([hostile], "127.0.0.2", ordinary_request, alone) == [TOO_LARGE]

        # It costs nothing if it's after the drop-off.
        later = [(100_000 + each[0], *each[1:]) for each in endless]
        expect_order("an ordinary order, and then that", ordinary + later, 0, ordinary[-1][0])

        # The client sends it again while it waits, and the server is too busy with the first copy for that one.
        complaint = phone.run_client(endless).stderr
        assert "send it in parts" in complaint, complaint

        # Quick tries alone would come to 50 s, but one address has only 22 s to spend at once.
        before = cpu_seconds(server)
        assert beside_riders([hostile] * 100, "127.0.0.3", ordinary_request, alone) == [BUSY] * 100
        assert cpu_seconds(server) - before < 35

        # A flood from many addresses fills the server, which still says so, and can be stopped.
        for i in range(300):
            with phone.connect(f"127.1.{i // 200}.{i % 200 + 1}") as stranger:
                stranger.send(hostile)
                time.sleep(0.002)
        start = time.monotonic()
        assert phone.ask(b"RIDE" + bytes(12)) in (BUSY, UNKNOWN_VERSION)  # A seat may have just come free.
        assert time.monotonic() - start < 15, "the flood was left waiting in the socket's buffer"


main()
