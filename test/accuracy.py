#!/usr/bin/env python3
"""Sends noisy rides to the built server, and compares its reports with what was really ridden."""
import math
import random
import statistics
from collections import Counter

from support import city, phone
from support.phone import CANNOT_TELL, GAP, NO_SHORTFALL, UNCOVERED, UNDER_ANY_ROUTE, UNDER_RIDDEN, VERDICTS

RIDES = 40
MAX_AVERAGE_ERROR = 2  # percent

# Each has the seconds between samples, their error in meters, the share of strays, whether some
# minutes are lost, and the limit on the worst error, in percent of the distance.
CONDITIONS = {
    "open sky, every second": (1, 4, 0, False, 3),
    "open sky, every 5 s": (5, 4, 0, False, 3),
    "streets, every 5 s": (5, 10, 0.02, False, 5),
    "streets, every 15 s": (15, 10, 0.02, False, 12),
    "streets, every 30 s": (30, 10, 0.02, False, 12),
    "towers, every second": (1, 25, 0.08, False, 12),
    "towers, every 5 s": (5, 25, 0.08, False, 12),
    "streets, with gaps": (5, 10, 0.02, True, 12),
}

# These rides are sent again with each accuracy replaced by one that's unknown, or too hopeful.
POOR_CONDITIONS = ["towers, every second", "towers, every 5 s"]
FALSE_ACCURACIES = {"unknown": 0, "said to be 10 m": 10}
MAX_FALSE_AVERAGE_ERROR, MAX_FALSE_ERROR, MIN_FALSE_WEAK = 5, 15, 50  # percent

# Verdicts are counted as if these percentages of each ride's true length had been paid for.
PAID_SHARES = [100, 90, 80, 70]
ALL_RIDES = RIDES * (len(CONDITIONS) + len(POOR_CONDITIONS) * len(FALSE_ACCURACIES))
MAX_FALSELY_SHORT = 10  # of all the rides that are paid in full

# Each ride comes from its own address, so that none uses up its share of the server.
ADDRESSES = (f"127.0.{block}.{number}" for block in (1, 2) for number in range(1, 255))


def check_rules(town, samples, report):
    ways = [way for way, _, _ in report.path]
    assert all(way in town.open_ways for way in ways), "the path uses a closed way"
    for a, b in zip(ways, ways[1:]):
        assert set(town.ways[a][1]) & set(town.ways[b][1]), "the path jumps"
    assert report.observed == sum(meters for _, meters, is_inferred in report.path if not is_inferred)
    assert report.inferred == sum(meters for _, meters, is_inferred in report.path if is_inferred)
    assert report.inferred == sum(stretch[4] for stretch in report.stretches if stretch[0] == GAP)
    for name, observed, inferred in report.streets:
        on_it = [each for each in report.path if town.ways[each[0]][0].endswith(f"name={name}")]
        assert observed == sum(meters for _, meters, is_inferred in on_it if not is_inferred)
        assert inferred == sum(meters for _, meters, is_inferred in on_it if is_inferred)
    for a, b in zip(samples, samples[1:]):
        if b[0] - a[0] > 30:
            assert any(why in (GAP, UNCOVERED) and start <= a[0] and b[0] <= end
                       for why, start, end, _, _ in report.stretches)


def trim(meters):
    return max(meters * 97 // 100 - 50, 0)


def expected_verdict(paid, report):
    uncovered = sum(end - start for why, start, end, _, _ in report.stretches if why == UNCOVERED)
    if paid < trim(report.fare_check.shortest_route):
        return UNDER_ANY_ROUTE
    if paid < report.fare_check.sure_distance:
        return UNDER_RIDDEN
    if paid < trim(report.observed + report.inferred) or uncovered > 30:
        return CANNOT_TELL
    return NO_SHORTFALL


def ask_twice(samples, truth, address, verdicts):
    """Returns a ride's report, and counts its verdicts by (share that's paid, verdict).

    The server is asked about the most and the least that's paid. The verdicts in between follow from its figures.
    """
    amounts = [math.ceil(truth * share / 100) for share in PAID_SHARES]
    full, short = (phone.ask(phone.request(samples, paid=paid), address) for paid in (amounts[0], amounts[-1]))
    assert full[:-1] == short[:-1] and full.fare_check[1:] == short.fare_check[1:], "more than the verdict changed"
    assert max(full.fare_check[1:]) <= full.observed + full.inferred
    codes = [expected_verdict(paid, full) for paid in amounts]
    assert (full.fare_check.verdict, short.fare_check.verdict) == (codes[0], codes[-1])
    verdicts.update(zip(PAID_SHARES, codes))
    return full


def check_verdicts(counts):
    for share in PAID_SHARES:
        print(f"paid for {share}%, verdicts 1 to 4:", *(counts[share, verdict] for verdict in VERDICTS))
    called_short = {share: counts[share, UNDER_ANY_ROUTE] + counts[share, UNDER_RIDDEN] for share in PAID_SHARES}
    assert called_short[100] <= MAX_FALSELY_SHORT
    assert called_short[70] == ALL_RIDES


def measure(town, name, routes, trips, verdicts):
    """Returns the average error, the worst error and the share that's weak, all in percent."""
    errors, raw_errors, weak = [], [], []
    for route, samples in zip(routes, trips):
        report = ask_twice(samples, city.length(route), next(ADDRESSES), verdicts)
        check_rules(town, samples, report)
        total, truth = report.observed + report.inferred, city.length(route)
        raw = city.length([(each[1] * 110_587, each[2] * 110_673) for each in samples])
        errors.append(100 * (total / truth - 1))
        raw_errors.append(100 * (raw / truth - 1))
        weak.append(100 * sum(stretch[4] for stretch in report.stretches) / total)
    average = statistics.mean(errors)
    print(f"{name:38} {average:+5.1f}% (from {min(errors):+.1f} to {max(errors):+.1f}),",
          f"{statistics.mean(weak):.0f}% weak. Joining the samples gives {statistics.mean(raw_errors):+.0f}%")
    return average, max(map(abs, errors)), statistics.mean(weak)


def main():
    town, rng, failures, verdicts = city.City(120, 120), random.Random(2), [], Counter()
    town.save("city.opl")
    routes = [town.random_route(rng, 4) for _ in range(RIDES)]
    with phone.server("city.opl"):
        for name, (interval, error, strays, has_gaps, max_worst) in CONDITIONS.items():
            trips = [city.observe(rng, city.ride(rng, route), interval, error, strays) for route in routes]
            if has_gaps:
                trips = [[each for each in trip[:-1] if each[0] % 400 < 310] + trip[-1:] for trip in trips]
            average, worst, _ = measure(town, name, routes, trips, verdicts)
            if abs(average) > MAX_AVERAGE_ERROR or worst > max_worst:
                failures.append(name)
            if name not in POOR_CONDITIONS:
                continue
            for label, accuracy in FALSE_ACCURACIES.items():
                changed = [[(*each[:3], accuracy) for each in trip] for trip in trips]
                average, worst, weak = measure(town, f"{name}, {label}", routes, changed, verdicts)
                if abs(average) > MAX_FALSE_AVERAGE_ERROR or worst > MAX_FALSE_ERROR or weak <= MIN_FALSE_WEAK:
                    failures.append(f"{name}, {label}")
    assert not failures, failures
    check_verdicts(verdicts)


main()
