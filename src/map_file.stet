// Builds the road network from the operator's map.
part map_listing

import ./access
import ./earth { Point }
import ./opl
import ./roads { NodeId, Roads, Way }

// Neighboring nodes that are more kilometers apart than this are taken to be mistyped.
const max_node_spacing = 20

// A fault is never skipped, since a map that lacks a street gives wrong distances.
pub type Error =
  | bad_line(number: Int, problem: opl.Problem)
  | repeated_node(id: Int)
  | repeated_way(id: Int)
  | missing_node(way: Int, node: Int)
  | far_nodes(way: Int, first: Int, second: Int)
  | no_open_ways

pub Error is Shown {
  fn text(self) -> LogLine {
    match self {
      :bad_line(number, problem) => "line {number}: {problem.message}"
      :repeated_node(id) => "node {id} is listed twice"
      :repeated_way(id) => "way {id} is listed twice"
      :missing_node(way, node) => "way {way} uses node {node}, which isn't in the map"
      :far_nodes(way, first, second) => "way {way} has neighboring nodes {first} and {second}, which are over {max_node_spacing} km apart"
      :no_open_ways => "no way in the map is open to motorcycles"
    }
  }
}

// The ways that are open to motorcycles, each with the ids of its nodes.
type OpenWays = List<(Way, List<Int>)>

pub fn parse(text: Str) -> Roads fails Error {
  // Each way has the access that its own tags give, and the positions of its own nodes.
  claim if succeeds {
    every at, way in result.ways {
      is_as_listed(text.split('\n').list(), way, result.shapes[at])
    }
  }

  // No closed way is kept, and no open way or part of one is left out.
  claim if succeeds {
    keeps_open_ways(text.split('\n').list(), result.ways) and result.has_whole_ways()
  }

  // No open way leaps more than 20 km from one node to the next.
  claim if succeeds {
    every shape in result.shapes { has_no_leap(shape) }
  }

  lines = text.split('\n').list()
  (points, ways) = read_entries(lines)
  var network = Roads.new(), numbers = Map<Int, NodeId>()
  for done, (way, osm_nodes) in ways {
    invariant network.has_whole_ways() and network.ways == ways[..done].map(each => each.0)
    invariant places_nodes(lines, network.points, numbers)

    // Adding a way leaves the earlier ones as they were listed.
    invariant every at, each in network.ways { is_as_listed(lines, each, network.shapes[at]) }

    var nodes = List<NodeId>()
    for at, id in osm_nodes {
      invariant places_nodes(lines, network.points, numbers)
      invariant nodes.size == at
        and every each, node in nodes { numbers.get(osm_nodes[each]) == node }

      point = points.get(id) else fail :missing_node(way.osm_id, id)
      nodes.push(numbers.get_or_insert_by(id, () => network.add_node(point)))
    }

    shape = nodes.map(node => network.points[node])
    check_spacing(way.osm_id, osm_nodes, shape)
    network.add_way(way, nodes)
  }

  if network.segments.is_empty() { fail :no_open_ways }
  network.find_mainland()
  network
}

fn check_spacing(way: Int, nodes: [Int], shape: [Point]) fails Error {
  claim succeeds == has_no_leap(shape)

  for at in 1..shape.size {
    is_near = shape[at - 1].distance_to(shape[at]) <= 1000.0 * F64(max_node_spacing)
    if not is_near { fail :far_nodes(way, nodes[at - 1], nodes[at]) }
  }
}

fn read_entries(lines: [Str]) -> (Map<Int, Point>, OpenWays) fails Error {
  claim if succeeds {
    every id, point in result.0 { lists_node(lines, id, point) }
  }

  claim if succeeds {
    every each in result.1 { lists_way(lines, each.0, each.1) }
  }

  claim if succeeds { keeps_open_ways(lines, result.1.map(each => each.0)) }

  var points = Map<Int, Point>(), ways: OpenWays = [], way_ids = Set<Int>()
  for at, line in lines {
    invariant every id, point in points { lists_node(lines, id, point) }
    invariant every each in ways {
      lists_way(lines, each.0, each.1) and way_ids.has(each.0.osm_id)
    }

    invariant every each in lines[..at] {
      if way_in(each) is some(way) { way_ids.has(way.id) }
    }

    invariant keeps_open_ways(lines[..at], ways.map(each => each.0))

    number = at + 1
    entry = opl.parse_line(line) catch problem { fail :bad_line(number, problem) }
    prove identical(way_in(line), if entry is some(:way(way)) { some(way) } else { none })
    prove identical(node_in(line), if entry is some(:node(node)) { some(node) } else { none })
    match take entry {
      some(:node(node)) => {
        if points.has(node.id) { fail :repeated_node(node.id) }
        points[node.id] = earth.point(node.latitude, node.longitude)
      }
      some(:way(way)) => {
        if not way_ids.add(way.id) { fail :repeated_way(way.id) }
        allowed = access.of(way.tags)
        if allowed.is_closed() { continue }
        name = way.tags.get("name") else ""
        ways.push((Way { osm_id: way.id, name, access: allowed }, way.nodes))
      }
      none => {}
    }
  }

  (points, ways)
}
