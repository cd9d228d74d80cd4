// Whole rides, with the figures and the verdicts that they get.
import ./checks { fare_check_of, is_about, is_within, measure }
import ./report { FareCheck, Report, Verdict }
import ./roads { Roads }
import ./sure { trim }
import ./town { Spot, Step, Town, grid, ride, sample, samples_of, straight }
import ./trip { Paid, Sample }

const long_way: List<Spot> = [(0, 0), (0, 800), (1200, 800), (1200, 0)]

fn check(roads: Roads, samples: [Sample], paid: Paid) -> FareCheck {
  fare_check_of(measure(roads, samples, paid))
}

fn verdicts(roads: Roads, samples: [Sample], amounts: [Paid]) -> List<Verdict> {
  amounts.map(paid => check(roads, samples, paid).verdict)
}

test "a straight ride is short only if it's paid under its trimmed distance" {
  (roads, samples) = (grid(), ride(straight))
  FareCheck { sure_distance, shortest_route, .. } = check(roads, samples, 1)
  expect is_within(shortest_route, 2000, 40) and is_within(sure_distance, 1890, 40)
  expect sure_distance == trim(measure(roads, samples).distance.total())
  expect verdicts(roads, samples, [1800, 1950, 5000])
    == [:under_any_route, :no_shortfall, :no_shortfall]
  expect verdicts(roads, samples, [sure_distance, sure_distance - 1])
    == [:no_shortfall, :under_any_route]
}

test "a long way round tells what was ridden from what any route needs" {
  (roads, samples) = (grid(), ride(long_way))
  FareCheck { sure_distance, shortest_route, .. } = check(roads, samples, 1)
  expect is_within(sure_distance, 2666, 40) and is_within(shortest_route, 1200, 40)
  expect verdicts(roads, samples, [1000, 1200, 2600, 2750])
    == [:under_any_route, :under_ridden, :under_ridden, :no_shortfall]
  expect verdicts(roads, samples, [trim(shortest_route) - 1, trim(shortest_route)])
    == [:under_any_route, :under_ridden]
}

test "a round trip needs next to no route" {
  checked = check(grid(), ride(long_way + [(0, 0)]), 1)
  expect checked.shortest_route < 40 and checked.verdict == :under_ridden
}

test "a gap is sure only for its straight line" {
  (roads, samples) = (grid(), ride(long_way).filter(each => not (40 < each.second < 110)))
  sure_distance = check(roads, samples, 1).sure_distance
  expect is_within(sure_distance, 2472, 40)
  expect verdicts(roads, samples, [2400, 2570, 2750])
    == [:under_ridden, :cannot_tell, :no_shortfall]

  trimmed = trim(measure(roads, samples).distance.total())
  expect verdicts(roads, samples, [sure_distance - 1, sure_distance, trimmed - 1, trimmed])
    == [:under_ridden, :cannot_tell, :cannot_tell, :no_shortfall]
}

test "a little noise lowers its own part, and a tenth of the trip lowers all of it" {
  (from, until, sure_distance, verdict) =
    each((150, 165, 2657, Verdict.under_ridden), (120, 180, 2394, Verdict.cannot_tell))
  var samples = ride(long_way)
  for edit each in samples {
    if from <= each.second <= until { each.accuracy = 40 }
  }

  checked = check(grid(), samples, 2500)
  expect is_within(checked.sure_distance, sure_distance, 40) and checked.verdict == verdict
}

const bypass: List<Spot> = [(500, 0), (500, 400), (1500, 400), (1500, 0)]

fn one_way_town() -> Roads {
  var map = Town.new()
  map.street("West", [(0, 0), (500, 0)])
  map.street("Middle", [(1500, 0), (500, 0)], "highway=residential,oneway=yes")
  map.street("East", [(1500, 0), (2000, 0)])
  map.street("Bypass", bypass)
  map.street("Toll", [(500, 0), (1000, -100), (1500, 0)], "highway=motorway")
  map.roads()
}

test "the shortest legal route keeps to one-way streets, and off the motorway" {
  eastward = straight[..1] + bypass + straight[1..]
  (spots, sure_distance, shortest_route, verdict) = each(
    (eastward, 2666, 2800, Verdict.under_any_route),
    (eastward.reversed(), 2666, 2000, Verdict.under_ridden),
    (straight, 1890, 2800, Verdict.under_any_route),
  )

  (roads, samples) = (one_way_town(), ride(spots))
  checked = check(roads, samples, 2000)
  expect is_about(measure(roads, samples), 2800, 40)
  expect is_within(checked.sure_distance, sure_distance, 40)
  expect is_within(checked.shortest_route, shortest_route, 40) and checked.verdict == verdict
}

test "with over 30 seconds uncovered in all, a shortfall can be found but not ruled out" {
  roads = grid()
  expect verdicts(roads, ride(straight) + [sample(230, 2000.0, 0.0, 255)], [2000])
    == [:no_shortfall]
  expect verdicts(roads, ride(straight) + [sample(231, 2000.0, 0.0, 255)], [2000, 5000, 1800])
    == [:cannot_tell, :cannot_tell, :under_any_route]

  both_ends =
    [sample(0, 0.0, 0.0, 255)] + ride(straight, from_second: 20) + [sample(240, 2000.0, 0.0, 255)]
  expect verdicts(roads, both_ends, [2000]) == [:cannot_tell]
}

test "a rider who never moved is owed nothing" {
  samples = [sample(0, 0.0, 0.0), sample(each(0, 5, 0xffff_ffff), 0.0, 0.0)]
  expect check(grid(), samples, each(1, 1_000_000))
    == FareCheck { verdict: :no_shortfall, sure_distance: 0, shortest_route: 0 }
}

test "for any samples, the paid distance changes only the verdict, and the figures are in bounds" (
  steps: List<Step>,
  paid: Paid,
) {
  var map = Town.new()
  for line in 0..4 {
    tags = if line == 1 { "highway=primary,oneway=yes" } else { "highway=residential" }
    map.street("Row{line}", List.filled_by(4, i => (80 * i, 80 * line)), tags)
    map.street("Column{line}", List.filled_by(4, i => (80 * line, 80 * i)), tags)
  }

  (roads, samples) = (map.roads(), samples_of(steps))
  plain = report.measure(roads, samples) else {
    expect report.measure(roads, samples, paid) is none
    return
  }

  least = check(roads, samples, 1)
  asked = measure(roads, samples, paid)
  verdict = fare_check_of(asked).verdict
  expect plain.fare_check is none
  expect asked == Report { ..plain, fare_check: FareCheck { ..least, verdict } }
  expect max(least.sure_distance, least.shortest_route) <= plain.distance.total()
}
