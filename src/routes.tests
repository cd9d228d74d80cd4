import ./access { Access }
import ./earth
import ./roads { Way }
import ./town { Spot, Town }

// Returns the meters of the map's first street, and of the shortest route between its ends.
fn lengths(map: Town) -> (Int, Int) {
  roads = map.roads()
  path = roads.segments.filter(segment => segment.way == 0 and segment.heading == :forward)
  (path.sum(segment => Int(segment.meters)), shortest_between_ends(roads, path))
}

const around: List<Spot> = [(0, 0), (0, 300), (600, 300), (600, 0)]

test "a short cut counts only if a motorcycle may take it that way" {
  (tags, expected) = each(
    ("highway=service", 600),
    ("highway=service,oneway=yes", 600),
    ("highway=service,oneway=-1", 1200),
    ("highway=motorway", 1200),
    ("highway=footway", 1200),
  )

  var map = Town.new()
  map.street("Around", around)
  map.street("Cut", [(0, 0), (600, 0)], tags)
  expect lengths(map) == (1200, expected)
}

test "turns cost nothing" {
  // Sixty steps of 10 m, with a turn after each.
  stairs = List.filled_by(61, i => (10 * ((i + 1) / 2), 10 * (i / 2)))
  var map = Town.new()
  map.street("Around", [(0, 0), (-90, 0), (-90, 300), (300, 300)])
  map.street("Stairs", stairs)
  expect lengths(map) == (780, 600)
}

test "a path that ends where it began has a route of 0 m, even on a one-way street" {
  var map = Town.new()
  map.street("Lap", around + [(0, 0)], "highway=primary,oneway=yes")
  expect lengths(map) == (1800, 0)
  expect shortest_between_ends(map.roads(), []) == 0
}

test "a route wins even if rounding makes it shorter than the straight line" {
  var roads = Roads.new(), nodes = List<NodeId>()
  for i in 0..=10 {
    nodes.push(roads.add_node(earth.point(0.0, 1.4 * F64(i) / 111_319.49)))
  }

  way = Way { osm_id: 1, name: "", access: Access { forward: true, backward: false } }
  roads.add_way(way, [nodes[0], nodes[10]])
  for i in 0..10 { roads.add_way(way, nodes[i..=i + 1]) }
  expect roads.segments[0].meters == 14 and shortest_between_ends(roads, roads.segments[..1]) == 10
}

// Tries every segment, again and again, until none shortens a route.
fn slow_shortest(roads: Roads, start: NodeId, goal: NodeId) -> Int? {
  var known = Map.of_pairs([(start, 0)]), has_changed = true
  while has_changed {
    has_changed = false
    for segment in roads.segments {
      meters = (known.get(segment.from) else continue) + segment.meters
      if known.get(segment.to) is some(before) and before <= meters { continue }
      known[segment.to] = meters
      has_changed = true
    }
  }

  known.get(goal)
}

type Corner = Int where 0 <= it < 7

test "on any streets, the ends of any path are as far apart as a slow search finds" (
  places: [(u8, u8); 7],
  streets: List<(Corner, Corner, Access)>,
  first: u16,
  turns: [u8; 32],
) {
  var roads = Roads.new()
  for (x, y) in places { _ = roads.add_node(earth.point(F64(y) / 1e6, F64(x) / 1e6)) }
  for osm_id, (from, to, access) in streets {
    roads.add_way(Way { osm_id, name: "", access }, [u32(from), u32(to)])
  }

  if roads.segments.is_empty() { return }
  var path: List<Segment> = [roads.segments[first % roads.segments.size]]
  for turn in turns {
    end = path[path.size - 1].to
    expect slow_shortest(roads, path[0].from, end) == shortest_between_ends(roads, path)
    exits = roads.exits[end]
    if exits.is_empty() { break }
    path.push(roads.segments[exits[turn % exits.size]])
  }
}
