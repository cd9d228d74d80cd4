import ./access { Access }
import ./checks { label, labels }
import ./town { Step, Town, samples_of }

// Way 0 has no name, and ways 1 and 11 are both called S1.
fn ways() -> List<Way> {
  List.filled_by(12, i => Way {
    osm_id: 100 + i,
    name: if i == 0 { "" } else if i == 11 { "S1" } else { "S{i}" },
    access: Access { forward: true, backward: true },
  })
}

fn leg(from: Second, until: Second, way: u32, meters: Size, weakness: Weakness? = none) -> Leg {
  segment = Segment { from: 0, to: 0, way, heading: :forward, meters: 10 }
  Leg { from, until, segments: List.filled(meters / 10, segment), weakness }
}

test "inferred meters are kept apart in the total, the streets and the path" {
  legs = [leg(0, 10, 1, 100), leg(10, 70, 1, 600, :gap), leg(70, 80, 11, 40), leg(80, 90, 11, 50)]
  distance = Distance { observed: 190, inferred: 600 }
  expect of(ways(), legs, 0, 90) == Report {
    distance,
    streets: [Street { name: "S1", distance }],
    stretches: [Stretch { weakness: :gap, from: 10, until: 70, start: 100, meters: 600 }],
    path: [
      Section { way: 101, meters: 100, is_inferred: false },
      Section { way: 101, meters: 600, is_inferred: true },
      Section { way: 111, meters: 90, is_inferred: false },
    ],
  }
}

test "the main streets are the eight longest with names, in the order they were entered" {
  legs = [900, 500, 60, 300, 70, 80, 800, 50, 90, 100, 110]
  streets = main_streets(ways(), List.filled_by(legs.size, i => leg(0, 0, u32(i), legs[i])))
  expect streets.map(street => street.name).join(" ") == "S1 S3 S4 S5 S6 S8 S9 S10"
  expect main_streets(ways(), [leg(0, 0, 1, 40)]).is_empty()
}

test "of streets with the same length, those entered first are kept, and 50 m is enough" {
  streets = main_streets(ways(), List.filled_by(10, i => leg(0, 0, u32(10 - i), 50)))
  expect streets.map(street => street.name).join(" ") == "S10 S9 S8 S7 S6 S5 S4 S3"
}

test "a street that's entered again keeps its first place" {
  legs = [leg(0, 0, 2, 10), leg(0, 0, 3, 90), leg(0, 0, 2, 50)]
  expect main_streets(ways(), legs).map(street => street.name).join(" ") == "S2 S3"
}

test "weak legs are joined only with their neighbors, and missing ends are reported" {
  legs = [
    leg(5, 10, 1, 10, :noisy),
    leg(12, 20, 1, 20, :noisy),
    leg(20, 30, 1, 30, :strays),
    leg(30, 40, 1, 40),
    leg(40, 50, 1, 50, :strays),
  ]

  stretches = of(ways(), legs, 4, 99).stretches
  expect stretches.map(s => "{label(s.weakness, s.from, s.until)} {s.start}+{s.meters}") == [
    "uncovered 4-5 0+0",
    "noisy 5-20 0+30",
    "strays 20-30 30+30",
    "strays 40-50 100+50",
    "uncovered 50-99 150+0",
  ]
}

// Row 0 is one-way eastward, column 2 is a toll road, and one street is cut off from the rest.
fn awkward_town() -> Town {
  var map = Town.new()
  for line in 0..4 {
    row_tags = if line == 0 { "highway=primary,oneway=yes" } else { "highway=residential" }
    column_tags = if line == 2 { "highway=motorway" } else { "highway=living_street" }
    map.street("Row{line}", List.filled_by(4, i => (60 * i, 60 * line)), row_tags)
    map.street("Column{line}", List.filled_by(4, i => (60 * line, 60 * i)), column_tags)
  }

  map.street("Island", [(240, 0), (240, 180)])
  map
}

// The stretches follow each other in time and along the path, and the gaps are at just the meters
// that the path says are inferred.
fn expect_stretches_in_place(report: Report, first: Second, last: Second) {
  var second = first, meters = 0, is_in_gap = List.filled(report.distance.total(), false)
  for stretch in report.stretches {
    expect second <= stretch.from <= stretch.until <= last and meters <= stretch.start
    (second, meters) = (stretch.until, stretch.start + stretch.meters)
    expect meters <= report.distance.total()
    for meter in stretch.start..meters { is_in_gap[meter] = stretch.weakness == :gap }
  }

  expect is_in_gap == report.path.flat_map(each => List.filled(each.meters, each.is_inferred))
}

fn expect_rules(roads: Roads, trip: Trip, report: Report) {
  path = legs_of(roads, trip).flat_map(leg => leg.segments)
  var ground = 0.0
  for at, segment in path {
    (from, to) = (roads.points[segment.from], roads.points[segment.to])
    name = roads.ways[segment.way].name
    east = town.point((1000, 0))
    expect name != "Column2" and (name != "Row0" or to.distance_to(east) < from.distance_to(east))
    expect at == 0 or roads.points[path[at - 1].to] == from
    ground += from.distance_to(to)
  }

  expect ground.is_near(F64(report.distance.total()), 1.0 + 0.01 * ground)

  expect_stretches_in_place(report, trip.from, trip.until)

  // Every silence lies in a stretch that's inferred, or that the path doesn't cover. A sample
  // that's too poor to use doesn't end one.
  times = [trip.from]
    + trip.samples.filter(sample => sample.accuracy <= 100).map(sample => sample.second)
    + [trip.until]
  for at in 1..times.size {
    (from, until) = (times[at - 1], times[at])
    expect until - from <= 30 or report.stretches.any(stretch => {
      stretch.weakness is :gap | :uncovered and stretch.from <= from and until <= stretch.until
    })
  }
}

test "the rules hold for any samples at all" (steps: List<Step>) {
  (roads, samples) = (awkward_town().roads(), samples_of(steps))
  report = measure(roads, samples) else return
  trip = Trip { from: samples[0].second, until: samples[samples.size - 1].second, samples }
  expect_rules(roads, trip, report)
}

test "they hold for any order too, whatever is recorded before and after it" (
  steps: List<Step>,
  from: u8,
  seconds: u8,
  paid: Paid?,
) {
  (roads, recording) = (awkward_town().roads(), samples_of(steps))
  order = Order { pickup: from / 4, dropoff: from / 4 + 1 + Int(seconds) }
  var samples = copy recording
  while samples.first() is some(first) and first.second < order.pickup { _ = samples.remove(0) }
  while samples.last() is some(last) and last.second > order.dropoff { _ = samples.pop() }
  measured = measure(roads, recording, paid, order)
  expect measured == measure(roads, samples, paid, order)

  // It's what a phone would get if it had begun and ended with a sample that's too poor to use.
  (start, end) =
    (town.sample(order.pickup, 0.0, 0.0, 255), town.sample(order.dropoff, 0.0, 0.0, 255))
  expect measured == measure(roads, [start] + samples + [end], paid)

  report = measured else return
  expect_rules(roads, Trip { from: order.pickup, until: order.dropoff, samples }, report)
}

test "the earliest and latest times, and samples that share a second, are measured" {
  last = 0xffff_ffff
  samples = [(0, 0.0), (0, 30.0), (0, 30.0), (last, 150.0), (last, 180.0)].map(
    ((second, east)) => town.sample(second, east, 60.0)
  )

  report = measure(awkward_town().roads(), samples) else panic("nothing was matched")
  expect labels(report.stretches) == "gap 0-{last}"
  expect (report.distance.total() - 180).abs() <= 30 and report.distance.inferred >= 105
}
