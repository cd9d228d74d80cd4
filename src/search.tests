import ./roads { Roads }
import ./town { Spot, Town }

// A block of 300 m by 100 m, whose south side is one-way eastward.
fn block() -> Roads {
  var map = Town.new()
  map.street("South", [(0, 0), (300, 0)], "highway=primary,oneway=yes")
  map.street("Around", [(300, 0), (300, 100), (0, 100), (0, 0)])
  map.roads()
}

// Returns the length of the cheapest path from any of the spots, each of which has a cost already.
fn meters(
  roads: Roads,
  from: [(Spot, F64)],
  to: Spot,
  max_meters: F64 = 1e6,
  max_cost: F64 = 1e6,
) -> Int? {
  var trail = Trail.new(roads), starts = List<Start>()
  for (spot, cost) in from {
    for id in roads.ending_near(town.point(spot), 1.0) {
      starts.push(Start { step: trail.begin(id), cost })
    }
  }

  goal = Goal { center: town.point(to), radius: 1.0, max_meters }
  var search = Search.new(trail, starts, goal, roads.ending_near(goal.center, goal.radius))
  arrival = try search.next(edit trail, max_cost)
  path = trail.path_to(arrival.step)
  expect path.size == trail.depth(arrival.step)
  path.sum(segment => Int(segment.meters))
}

test "a one-way street is taken one way, and ridden around the other" {
  expect meters(block(), [((0, 0), 0.0)], (300, 0)) == 300
  expect meters(block(), [((300, 0), 0.0)], (0, 0)) == 500
  expect meters(block(), [((0, 0), 0.0)], (0, 0)) == 0
}

test "a farther start wins if the nearer one has cost more already" {
  expect meters(block(), [((0, 0), 0.0), ((300, 100), 150.0)], (300, 0)) == 100
  expect meters(block(), [((0, 0), 0.0), ((300, 100), 250.0)], (300, 0)) == 300
}

test "the mainland takes in what can be reached from it, and nothing else" {
  var map = Town.new()
  map.street("Main", [(0, 0), (300, 0)])
  map.street("Out", [(300, 0), (400, 0)], "highway=primary,oneway=yes")
  map.street("In", [(-200, 0), (-100, 0), (0, 0)], "highway=primary,oneway=yes")
  map.street("Island", [(500, 0), (600, 0)])
  roads = map.roads()
  for id, segment in roads.segments {
    expect roads.is_on_mainland(u32(id)) == (roads.ways[segment.way].name is "Main" | "Out")
    expect roads.has_way_out(u32(id)) == (roads.ways[segment.way].name is "Main" | "In")
  }
}

test "a path that's too long or too costly isn't found" {
  expect meters(block(), [((300, 0), 0.0)], (0, 0), max_meters: 499.0) is none

  // Each of the three corners costs 20 m.
  expect meters(block(), [((300, 0), 0.0)], (0, 0), max_cost: 559.0) is none
  expect meters(block(), [((300, 0), 0.0)], (0, 0), max_meters: 500.0, max_cost: 560.0) == 500
}
