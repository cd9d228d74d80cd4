// Builds the road network from the operator's map.
import ./access
import ./earth { Point }
import ./opl
import ./roads { NodeId, Roads, Way }

// A fault is never skipped, since a map that lacks a street gives wrong distances.
pub type Error =
  | bad_line(number: Int, problem: opl.Problem)
  | repeated_node(id: Int)
  | repeated_way(id: Int)
  | missing_node(way: Int, node: Int)
  | no_open_ways

pub Error is Shown {
  fn text(self) -> LogLine {
    match self {
      :bad_line(number, problem) => "line {number}: {problem.message}"
      :repeated_node(id) => "node {id} is listed twice"
      :repeated_way(id) => "way {id} is listed twice"
      :missing_node(way, node) => "way {way} uses node {node}, which isn't in the map"
      :no_open_ways => "no way in the map is open to motorcycles"
    }
  }
}

// The ways that are open to motorcycles, each with the ids of its nodes.
type OpenWays = List<(Way, List<Int>)>

pub fn parse(text: Str) -> Roads fails Error {
  (points, ways) = read_entries(text)
  var network = Roads.new(), numbers = Map<Int, NodeId>()
  for (way, osm_nodes) in take ways {
    var nodes = List<NodeId>()
    for id in osm_nodes {
      point = points.get(id) else fail :missing_node(way.osm_id, id)
      nodes.push(numbers.get_or_insert_by(id, () => network.add_node(point)))
    }

    network.add_way(way, nodes)
  }

  if network.segments.is_empty() { fail :no_open_ways }
  network.find_mainland()
  network
}

fn read_entries(text: Str) -> (Map<Int, Point>, OpenWays) fails Error {
  var points = Map<Int, Point>(), ways: OpenWays = [], way_ids = Set<Int>(), number = 0
  for line in text.split('\n') {
    number += 1
    entry = opl.parse_line(line) catch problem { fail :bad_line(number, problem) }
    match take entry {
      some(:node(node)) => {
        if points.has(node.id) { fail :repeated_node(node.id) }
        points[node.id] = earth.point(node.latitude, node.longitude)
      }
      some(:way(way)) => {
        if not way_ids.add(way.id) { fail :repeated_way(way.id) }
        allowed = access.of(way.tags)
        if allowed.is_closed() { continue }
        name = way.tags.get("name") else ""
        ways.push((Way { osm_id: way.id, name, access: allowed }, way.nodes))
      }
      none => {}
    }
  }

  (points, ways)
}
