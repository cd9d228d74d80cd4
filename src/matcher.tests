import ./fixes
import ./town { Town, ride, sample }
import ./trip { Sample }

// Main runs east for 1 km. Alleys lead north from it every 100 m to Back, which is 60 m away.
fn ladder(main_tags: Str = "highway=primary") -> Town {
  var map = Town.new()
  map.street("Main", List.filled_by(11, i => (100 * i, 0)), main_tags)
  map.street("Back", List.filled_by(11, i => (100 * i, 60)))
  for i in 0..=10 {
    map.street("Alley{i}", [(100 * i, 0), (100 * i, 60)], "highway=living_street")
  }

  map
}

// Expects the names of the streets that were matched, and a length within a segment at each end.
fn expect_match(map: Town, samples: [Sample], names: Str, meters: Int, ends: Int = 2) {
  roads = map.roads()
  found = best_match(roads, fixes.of(samples)) else panic("nothing was matched")
  var streets = found.path.map(segment => roads.ways[segment.way].name)
  streets.dedup()
  expect streets.join(" ") == names
  expect (found.path.sum(segment => Int(segment.meters)) - meters).abs() <= 15 * ends
}

test "a ride through an alley" {
  samples = ride([(0, 0), (300, 0), (300, 60), (900, 60)], each(1, 5))
  expect_match(ladder(), samples, "Main Alley3 Back", 960)
}

test "a ride that turns back in the middle of a street" {
  // The turning point is the end of the ride out, and the start of the ride back.
  expect_match(ladder(), ride([(0, 0), (750, 0), (200, 0)], 1), "Main", 1300, ends: 4)
}

test "a sample that a tall building throws into an alley or far away adds nothing" {
  var samples = ride([(0, 0), (1000, 0)])
  samples[10] = sample(50, 500.0, each(35.0, 60.0, 400.0))
  expect_match(ladder(), samples, "Main", 1000)
}

test "a lone sample between two gaps is believed, even at the far end of a round trip" {
  samples = [sample(0, 0.0, 0.0), sample(100, 950.0, 0.0), sample(200, 0.0, 0.0)]
  expect_match(ladder(), samples, "Main", 1900, ends: 4)
}

test "ten minutes at a crossing add nothing" {
  var samples = ride([(0, 0), (500, 0)])
  for i in 1..120 {
    samples.push(sample(50 + 5 * i, 500.0 + 20.0 * F64(i).sin(), 20.0 * F64(i * i).cos(), 15))
  }

  expect_match(ladder(), samples + ride([(500, 0), (1000, 0)], from_second: 650), "Main", 1000)
}

test "samples that lie on a toll road are matched to the street beside it" {
  var map = ladder()
  map.street("Toll", [(0, 0), (10, -15), (990, -15), (1000, 0)], "highway=motorway")
  expect_match(map, ride([(0, -15), (1000, -15)]), "Main", 1000)
}

test "of two carriageways, the one that leads the rider's way is matched, even if it's farther" {
  var map = Town.new()
  map.street("East", [(0, 0), (1000, 0)], "highway=primary,oneway=yes")
  map.street("West", [(1000, 0), (1000, -20), (0, -20), (0, 0)], "highway=primary,oneway=yes")
  expect_match(map, ride([(100, -18), (900, -18)]), "East", 800)
  expect_match(map, ride([(900, -2), (100, -2)]), "West", 800)
}

test "a gap is crossed by the shortest legal way" {
  var map = Town.new()
  map.street("Start", [(0, 0), (300, 0)])
  map.street("Against", [(900, 0), (300, 0)], "highway=primary,oneway=yes")
  map.street("Long", [(300, 0), (300, -500), (900, -500), (900, 0)])
  map.street("Short", [(300, 0), (300, 400), (900, 400), (900, 0)])
  map.street("End", [(900, 0), (1200, 0)])
  samples = ride([(0, 0), (300, 0)]) + ride([(900, 0), (1200, 0)], from_second: 200)
  expect_match(map, samples, "Start Short End", 2000)
}

test "where the map doesn't join two parts of a trip, the larger part is matched" {
  var map = ladder()
  map.street("Island", [(1100, 0), (1400, 0)])
  expect_match(map, ride([(0, 0), (1400, 0)]), "Main", 1000)
  expect_match(map, ride([(1400, 0), (0, 0)]), "Main", 1000)
}

test "a ride off the mainland is matched, and so is one that enters it by a one-way street" {
  var map = ladder()
  map.street("Island", [(1100, 0), (1400, 0)])
  map.street("Inbound", [(0, -500), (0, 0)], "highway=primary,oneway=yes")
  expect_match(map, ride([(1100, 0), (1400, 0)]), "Island", 300)
  expect_match(map, ride([(0, -500), (0, 0), (300, 0)]), "Inbound Main", 800)
}

test "samples that are far from any street, or too far apart for their times, have no match" {
  roads = ladder().roads()
  expect best_match(roads, fixes.of(ride([(0, 500), (1000, 500)]))) is none
  expect best_match(roads, fixes.of([sample(0, 0.0, 0.0), sample(1, 1000.0, 0.0)])) is none
  expect best_match(roads, []) is none
}
