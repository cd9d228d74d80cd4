import ./town { Spot, Town }

const nodes = "n1 x106.8 y-6.2\nn2 x106.8001 y-6.2\nn3 x106.8001 y-6.2001\n"

test "ways that share a node are joined, and closed ones are left out" {
  network = parse("""
    w1 Thighway=primary,oneway=yes,name=Jalan%20%Satu Nn1,n2
    w2 Thighway=living_street Nn2,n3
    w3 Thighway=motorway,name=Tol Nn1,n3,n99
    {nodes}
    """)
  expect network.ways.map(way => "{way.osm_id}:{way.name}") == ["1:Jalan Satu", "2:"]
  expect network.segments.map(s => "{s.from}>{s.to} {s.meters}") == ["0>1 11", "1>2 11", "2>1 11"]
}

test "a flyover isn't joined to the street below, even where their nodes are at the same place" {
  network = parse("""
    {nodes}
    n4 x106.8001 y-6.2
    w1 Thighway=primary,oneway=yes Nn1,n2
    w2 Thighway=primary,oneway=yes Nn4,n3
    """)
  expect network.segments.map(s => "{s.from}>{s.to}") == ["0>1", "2>3"]
}

test "a street that's one-way against the order of its nodes leads from the last to the first" {
  network = parse("{nodes}w1 Thighway=primary,oneway=-1 Nn1,n2")
  [segment] = network.segments else panic("there's one segment")
  expect network.points[segment.from] == earth.point(-6.2, 106.8001)
  expect network.points[segment.to] == earth.point(-6.2, 106.8)
}

test "a ban on motorcycles isn't lost to a slip in its line" {
  tags = each(
    "highway=primary,name=Jalan Satu,motorcycle=no",
    "highway=primary,name=Jalan dua,motorcycle=no",
    "highway=primary motorcycle=no",
    "highway=primary Tmotorcycle=no",
    "highway=primary,motorcycle=no,motorcycle=yes",
  )
  expect parse("{nodes}w1 T{tags} Nn1,n2") fails :bad_line(4, _)
}

test "a faulty map is refused, with the place of the fault" {
  expect parse("{nodes}\nn4 x1") fails :bad_line(5, :bad_position)
  expect parse("{nodes}n2 x1 y1") fails :repeated_node(2)
  expect parse("{nodes}w1 Thighway=road Nn1,n2\nw1 Thighway=motorway Nn1,n2") fails :repeated_way(1)
  expect parse("{nodes}w1 Thighway=road Nn1,n4") fails :missing_node(1, 4)
  expect parse("{nodes}w1 Thighway=motorway Nn1,n2") fails :no_open_ways
  expect parse("") fails :no_open_ways
}

test "a long way is accepted if its nodes are close enough, and a closed way isn't checked" {
  network = parse("""
    n1 x106.82 y-6.2
    n2 x106.83 y-6.2
    n3 x107.00 y-6.2
    n4 x107.17 y-6.2
    n5 x0 y0
    w1 Thighway=primary Nn1,n2,n3,n4
    w2 Thighway=footway Nn1,n5
    """)
  expect network.ways.map(way => way.osm_id) == [1]
}

// Each step leads to the way's next node, in kilometers east and north.
type Kilometers = Int where -22 <= it <= 22
type Steps = List<(Kilometers, Kilometers)> where 1 <= it.size <= 4

test "any way is refused just if it's open and leaps over 20 km" (steps: Steps, is_open: Bool) {
  // The town isn't drawn quite to scale, so no step is left within 10 m of the limit.
  var spots: List<Spot> = [(0, 0)]
  for at, (east, north) in steps {
    spots.push((spots[at].0 + 1005 * east, spots[at].1 + 1005 * north))
  }

  var map = Town.new()
  map.street("Short", [(0, 0), (0, 10)])
  map.street("Long", spots, if is_open { "highway=primary" } else { "highway=footway" })
  is_refused = (parse(map.opl()).ways.is_empty() catch _ { true })
  expect is_refused
    == (is_open and steps.any(((east, north)) => east * east + north * north >= 397))
}
