// Whole rides, with the figures and the verdicts that they get.
import ./report { FareCheck, Report }
import ./roads { Roads }
import ./sure { trim }
import ./town { Spot, Town, grid, ride, sample }
import ./trip { Paid, Sample }

const straight: List<Spot> = [(0, 0), (2000, 0)]
const long_way: List<Spot> = [(0, 0), (0, 800), (1200, 800), (1200, 0)]

fn measure(roads: Roads, samples: [Sample], paid: Paid? = none) -> Report {
  report.measure(roads, samples, paid) else panic("nothing was matched")
}

fn check(roads: Roads, samples: [Sample], paid: Paid) -> FareCheck {
  measure(roads, samples, paid).fare_check else panic("a paid distance gets a verdict")
}

fn codes(roads: Roads, samples: [Sample], amounts: [Paid]) -> List<u8> {
  amounts.map(paid => check(roads, samples, paid).verdict.code)
}

fn is_about(meters: Int, expected: Int) -> Bool { (meters - expected).abs() <= 40 }

test "a straight ride is short only if it's paid under its trimmed distance" {
  (roads, samples) = (grid(), ride(straight))
  FareCheck { sure_distance, shortest_route, .. } = check(roads, samples, 1)
  expect is_about(shortest_route, 2000) and is_about(sure_distance, 1890)
  expect sure_distance == trim(measure(roads, samples).distance.total())
  expect codes(roads, samples, [1800, 1950, 5000]) == [1, 4, 4]
  expect codes(roads, samples, [sure_distance, sure_distance - 1]) == [4, 1]
}

test "a long way round tells what was ridden from what any route needs" {
  (roads, samples) = (grid(), ride(long_way))
  FareCheck { sure_distance, shortest_route, .. } = check(roads, samples, 1)
  expect is_about(sure_distance, 2666) and is_about(shortest_route, 1200)
  expect codes(roads, samples, [1000, 1200, 2600, 2750]) == [1, 2, 2, 4]
  expect codes(roads, samples, [trim(shortest_route) - 1, trim(shortest_route)]) == [1, 2]
}

test "a round trip needs next to no route" {
  checked = check(grid(), ride(long_way + [(0, 0)]), 1)
  expect checked.shortest_route < 40 and checked.verdict.code == 2
}

test "a gap is sure only for its straight line" {
  (roads, samples) = (grid(), ride(long_way).filter(each => not (40 < each.second < 110)))
  sure_distance = check(roads, samples, 1).sure_distance
  expect is_about(sure_distance, 2472)
  expect codes(roads, samples, [2400, 2570, 2750]) == [2, 3, 4]

  trimmed = trim(measure(roads, samples).distance.total())
  expect codes(roads, samples, [sure_distance - 1, sure_distance, trimmed - 1, trimmed])
    == [2, 3, 3, 4]
}

test "a little noise lowers its own part, and a tenth of the trip lowers all of it" {
  (from, until, sure_distance, code) = each((150, 165, 2657, 2), (120, 180, 2394, 3))
  var samples = ride(long_way)
  for edit each in samples {
    if from <= each.second <= until { each.accuracy = 40 }
  }

  checked = check(grid(), samples, 2500)
  expect is_about(checked.sure_distance, sure_distance) and checked.verdict.code == code
}

const bypass: List<Spot> = [(500, 0), (500, 400), (1500, 400), (1500, 0)]

fn one_way_town() -> Roads {
  var map = Town.new()
  map.street("West", [(0, 0), (500, 0)])
  map.street("Middle", [(1500, 0), (500, 0)], "highway=residential,oneway=yes")
  map.street("East", [(1500, 0), (2000, 0)])
  map.street("Bypass", bypass)
  map.street("Toll", [(500, 0), (1000, -100), (1500, 0)], "highway=motorway")
  map.roads()
}

test "the shortest legal route keeps to one-way streets, and off the motorway" {
  eastward = straight[..1] + bypass + straight[1..]
  (spots, sure_distance, shortest_route, code) =
    each((eastward, 2666, 2800, 1), (eastward.reversed(), 2666, 2000, 2), (straight, 1890, 2800, 1))

  (roads, samples) = (one_way_town(), ride(spots))
  checked = check(roads, samples, 2000)
  expect is_about(measure(roads, samples).distance.total(), 2800)
  expect is_about(checked.sure_distance, sure_distance)
  expect is_about(checked.shortest_route, shortest_route) and checked.verdict.code == code
}

test "with over 30 seconds uncovered in all, a shortfall can be found but not ruled out" {
  roads = grid()
  expect codes(roads, ride(straight) + [sample(230, 2000.0, 0.0, 255)], [2000]) == [4]
  expect codes(roads, ride(straight) + [sample(231, 2000.0, 0.0, 255)], [2000, 5000, 1800])
    == [3, 3, 1]

  both_ends =
    [sample(0, 0.0, 0.0, 255)] + ride(straight, from_second: 20) + [sample(240, 2000.0, 0.0, 255)]
  expect codes(roads, both_ends, [2000]) == [3]
}

test "a rider who never moved is owed nothing" {
  samples = [sample(0, 0.0, 0.0), sample(each(0, 5, 0xffff_ffff), 0.0, 0.0)]
  expect check(grid(), samples, each(1, 1_000_000))
    == FareCheck { verdict: :no_shortfall, sure_distance: 0, shortest_route: 0 }
}

test "for any samples, the paid distance changes only the verdict, and the figures are in bounds" (
  steps: List<(u8, u8, u8, u8)>,
  paid: Paid,
) {
  var map = Town.new(), samples = List<Sample>(), second = 0
  for line in 0..4 {
    tags = if line == 1 { "highway=primary,oneway=yes" } else { "highway=residential" }
    map.street("Row{line}", List.filled_by(4, i => (80 * i, 80 * line)), tags)
    map.street("Column{line}", List.filled_by(4, i => (80 * line, 80 * i)), tags)
  }

  for (elapsed, east, north, accuracy) in steps {
    second += elapsed % 64
    samples.push(sample(second, F64(east), F64(north), accuracy % 110))
  }

  roads = map.roads()
  plain = report.measure(roads, samples) else {
    expect report.measure(roads, samples, paid) is none
    return
  }

  least = check(roads, samples, 1)
  asked = measure(roads, samples, paid)
  verdict = asked.fare_check?.verdict else panic("a paid distance gets a verdict")
  expect plain.fare_check is none
  expect asked == Report { ..plain, fare_check: FareCheck { ..least, verdict } }
  expect max(least.sure_distance, least.shortest_route) <= plain.distance.total()
}
