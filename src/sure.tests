import ./legs { Weakness }
import ./roads { Segment }
import ./town { Spot, Town }

expect [0, 51, 52, 53, 400, 2000, 2001, 2002].map(meters => trim(meters))
  == [0, 0, 0, 1, 338, 1890, 1890, 1891]

// Makes a street for each part, and a leg that follows it.
fn sure_distance(parts: [(List<Spot>, Weakness?)]) -> Int {
  var map = Town.new()
  for (spots, _) in parts { map.street("Part", spots, "highway=primary,oneway=yes") }
  roads = map.roads()
  legs = List.filled_by(parts.size, at => Leg {
    from: 0,
    until: 0,
    segments: roads.segments.filter(segment => segment.way == at),
    weakness: parts[at].1,
  })

  distance(roads, legs)
}

// It's 700 m long, and its ends are 495.8 m apart.
const corner: List<Spot> = [(0, 0), (0, 330), (370, 330)]

test "each part counts by its reason" {
  (weakness, counted) = each<(Weakness?, Int)>(
    (:gap, 495),
    (:detour, 495),
    (:strays, 495),
    (:noisy, 630),
    (:parallel, 630),
    (none, 700),
  )

  expect sure_distance([(corner, weakness)]) == trim(counted)
}

test "neighboring gaps each have their own straight line, and a lap in a gap adds nothing" {
  expect sure_distance([(corner, :gap), (corner.reversed(), :gap)]) == trim(2 * 495)
  expect sure_distance([(corner + [(0, 0)], :gap), (corner, none)]) == trim(700)
}

test "the other parts count 90% once a tenth of the trip is noisy" {
  (first, rest, weakness, counted) = each<(Int, Int, Weakness, Int)>(
    (100, 901, :noisy, 90 + 901),
    (100, 900, :noisy, 90 + 810),
    (100, 900, :parallel, 90 + 900),
  )

  expect sure_distance([([(0, 0), (first, 0)], weakness), ([(0, 0), (rest, 0)], none)])
    == trim(counted)
}

test "a gap is part of the trip that the noisy share is taken of, and isn't cut to 90%" {
  gap: (List<Spot>, Weakness?) = (corner, :gap)
  good: (List<Spot>, Weakness?) = ([(0, 0), (200, 0)], none)
  expect sure_distance([gap, good, ([(0, 0), (90, 0)], :noisy)]) == trim(495 + 200 + 81)
  expect sure_distance([gap, good, ([(0, 0), (100, 0)], :noisy)]) == trim(495 + 180 + 90)
}

test "nothing is rounded until the sum is trimmed" {
  // 97% of 99.9 m is 96.9 m, and of 100.8 m is 97.8 m.
  expect sure_distance(List.filled(111, ([(0, 0), (1, 0)], :noisy))) == 46
  expect sure_distance(List.filled(112, ([(0, 0), (1, 0)], :noisy))) == 47

  // 97% of 102.6 m is 99.5 m, but of 102 m it's 98.9 m.
  expect sure_distance([([(0, 0), (114, 0)], :noisy)]) == 49
}

test "a gap never counts for more than its meters, and a part that stands still adds nothing" {
  var roads = Roads.new()
  (from, to) = (roads.add_node(town.point((0, 0))), roads.add_node(town.point((300, 0))))
  gap = Leg {
    from: 0,
    until: 60,
    segments: [Segment { from, to, way: 0, heading: :forward, meters: 250 }],
    weakness: :gap,
  }

  still = Leg { from: 60, until: 60, segments: [], weakness: each(Weakness.all) }
  expect distance(roads, [gap, still]) == trim(250)
}
