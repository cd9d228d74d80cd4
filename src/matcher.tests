import ./fixes
import ./town { Town, ride, sample }
import ./trip { Sample }

// Main runs east for 1 km. Alleys lead north from it every 100 m to Back, which is 60 m away.
fn ladder(main_tags: Str = "highway=primary") -> Town {
  var map = Town.new()
  map.street("Main", List.filled_by(11, i => (100 * i, 0)), main_tags)
  map.street("Back", List.filled_by(11, i => (100 * i, 60)))
  for i in 0..=10 {
    map.street("Alley{i}", [(100 * i, 0), (100 * i, 60)], "highway=living_street")
  }

  map
}

// Expects the names of the streets that were matched, and a length within a segment at each end.
fn expect_match(map: Town, samples: [Sample], names: Str, meters: Int, ends: Int = 2) {
  roads = map.roads()
  found = best_match(roads, fixes.of(samples)) else panic("nothing was matched")
  var streets = found.path.map(segment => roads.ways[segment.way].name)
  streets.dedup()
  expect streets.join(" ") == names
  expect (found.path.sum(segment => Int(segment.meters)) - meters).abs() <= 15 * ends
}

test "a ride through an alley" {
  samples = ride([(0, 0), (300, 0), (300, 60), (900, 60)], each(1, 5))
  expect_match(ladder(), samples, "Main Alley3 Back", 960)
}

test "a ride that turns back in the middle of a street" {
  // The turning point is the end of the ride out, and the start of the ride back.
  expect_match(ladder(), ride([(0, 0), (750, 0), (200, 0)], 1), "Main", 1300, ends: 4)
}

test "a sample that a tall building throws into an alley or far away adds nothing" {
  var samples = ride([(0, 0), (1000, 0)])
  samples[10] = sample(50, 500.0, each(35.0, 60.0, 400.0))
  expect_match(ladder(), samples, "Main", 1000)
}

test "a lone sample between two gaps is believed, even at the far end of a round trip" {
  samples = [sample(0, 0.0, 0.0), sample(100, 950.0, 0.0), sample(200, 0.0, 0.0)]
  expect_match(ladder(), samples, "Main", 1900, ends: 4)
}

test "ten minutes at a crossing add nothing" {
  var samples = ride([(0, 0), (500, 0)])
  for i in 1..120 {
    samples.push(sample(50 + 5 * i, 500.0 + 20.0 * F64(i).sin(), 20.0 * F64(i * i).cos(), 15))
  }

  expect_match(ladder(), samples + ride([(500, 0), (1000, 0)], from_second: 650), "Main", 1000)
}

test "samples that lie on a toll road are matched to the street beside it" {
  var map = ladder()
  map.street("Toll", [(0, 0), (10, -15), (990, -15), (1000, 0)], "highway=motorway")
  expect_match(map, ride([(0, -15), (1000, -15)]), "Main", 1000)
}

test "of two carriageways, the one that leads the rider's way is matched, even if it's farther" {
  var map = Town.new()
  map.street("East", [(0, 0), (1000, 0)], "highway=primary,oneway=yes")
  map.street("West", [(1000, 0), (1000, -20), (0, -20), (0, 0)], "highway=primary,oneway=yes")
  expect_match(map, ride([(100, -18), (900, -18)]), "East", 800)
  expect_match(map, ride([(900, -2), (100, -2)]), "West", 800)
}

test "a gap is crossed by the shortest legal way" {
  var map = Town.new()
  map.street("Start", [(0, 0), (300, 0)])
  map.street("Against", [(900, 0), (300, 0)], "highway=primary,oneway=yes")
  map.street("Long", [(300, 0), (300, -500), (900, -500), (900, 0)])
  map.street("Short", [(300, 0), (300, 400), (900, 400), (900, 0)])
  map.street("End", [(900, 0), (1200, 0)])
  samples = ride([(0, 0), (300, 0)]) + ride([(900, 0), (1200, 0)], from_second: 200)
  expect_match(map, samples, "Start Short End", 2000)
}

test "where the map doesn't join two parts of a trip, the larger part is matched" {
  var map = ladder()
  map.street("Island", [(1100, 0), (1400, 0)])
  expect_match(map, ride([(0, 0), (1400, 0)]), "Main", 1000)
  expect_match(map, ride([(1400, 0), (0, 0)]), "Main", 1000)
}

test "a ride off the mainland is matched, and so is one that enters it by a one-way street" {
  var map = ladder()
  map.street("Island", [(1100, 0), (1400, 0)])
  map.street("Inbound", [(0, -500), (0, 0)], "highway=primary,oneway=yes")
  expect_match(map, ride([(1100, 0), (1400, 0)]), "Island", 300)
  expect_match(map, ride([(0, -500), (0, 0), (300, 0)]), "Inbound Main", 800)
}

test "samples that are far from any street, or too far apart for their times, have no match" {
  roads = ladder().roads()
  expect best_match(roads, fixes.of(ride([(0, 500), (1000, 500)]))) is none
  expect best_match(roads, fixes.of([sample(0, 0.0, 0.0), sample(1, 1000.0, 0.0)])) is none
  expect best_match(roads, []) is none
}

test "anchors that aren't where the path is are refused" {
  found = best_match(ladder().roads(), fixes.of(ride([(0, 0), (300, 0)]))) else panic("it matches")
  last = found.anchors.size - 1
  at = each(0, 3, last)
  var anchors = copy found.anchors
  match each("early", "late", "elsewhere", "repeated") {
    "early" => anchors[at].depth = (anchors[at].depth - 1).abs()
    "late" => anchors[at].depth += 1
    "elsewhere" => anchors[at].node += 1
    else => anchors.insert(at, anchors[at])
  }

  expect are_along(found.path, found.anchors) and not are_along(found.path, anchors)
}

test "every matched fix is within reach of its place on the path" (steps: List<(u8, u8, i8, u8)>) {
  roads = ladder("highway=primary,oneway=yes").roads()
  var samples = List<Sample>(), second = 0
  for (elapsed, east, north, accuracy) in steps {
    second += elapsed % 64
    samples.push(sample(second, 2.0 * F64(east), F64(north), accuracy % 101))
  }

  trip_fixes = fixes.of(samples)
  found = best_match(roads, trip_fixes) else return
  for anchor in found.anchors {
    fix = trip_fixes[anchor.fix]
    expect anchor.miss == roads.points[anchor.node].distance_to(fix.point)
    expect anchor.miss <= 28.0 + 2.5 * fix.accuracy
  }

  // Between two of them, the path is no longer than a motorcycle could ride.
  for at in 1..found.anchors.size {
    (start, end) = (found.anchors[at - 1], found.anchors[at])
    (from, to) = (trip_fixes[start.fix], trip_fixes[end.fix])
    meters = found.path[start.depth..end.depth].sum(segment => Int(segment.meters))
    leeway = 56.0 + 2.5 * (from.accuracy + to.accuracy)
    expect F64(meters - 33 * (to.from - from.until)) <= leeway
  }
}
