// What a map's lines say, for the claims that the road network agrees with them.
part of map_file

// Only claims call these two. They return none for any other line, even a faulty one.
fn way_in(line: Str) -> opl.Way? {
  some(:way(way)) = (opl.parse_line(line) catch _ { none }) else return none
  way
}

fn node_in(line: Str) -> opl.Node? {
  some(:node(node)) = (opl.parse_line(line) catch _ { none }) else return none
  node
}

// One of the lines is this way's, with these nodes, and with tags that give it its access and name.
spec fn lists_way(lines: [Str], way: Way, nodes: [Int]) -> Bool {
  opaque
  any line in lines {
    way_in(line) is some(listed)
      and listed.id == way.osm_id
      and access.of(listed.tags) == way.access
      and (listed.tags.get("name") else "") == way.name
      and listed.nodes == nodes
  }
}

spec fn lists_node(lines: [Str], id: Int, point: Point) -> Bool {
  opaque
  any line in lines {
    node_in(line) is some(listed)
      and listed.id == id
      and identical(earth.point(listed.latitude, listed.longitude), point)
  }
}

// The way is one that's listed, and its shape is the positions of the nodes that are listed for it.
spec fn is_as_listed(lines: [Str], way: Way, shape: [Point]) -> Bool {
  opaque
  any nodes: List<Int> {
    lists_way(lines, way, nodes)
      and nodes.size == shape.size
      and every at, id in nodes { lists_node(lines, id, shape[at]) }
  }
}

// Of the ways that the lines list, those that are kept are just those that are open.
spec fn keeps_open_ways(lines: [Str], ways: [Way]) -> Bool {
  every line in lines {
    if way_in(line) is some(listed) {
      allowed = access.of(listed.tags)
      (allowed.forward or allowed.backward) == ways.any(way => way.osm_id == listed.id)
    }
  }
}

spec fn places_nodes(lines: [Str], points: [Point], numbers: Map<Int, NodeId>) -> Bool {
  every id, node in numbers { node < points.size and lists_node(lines, id, points[node]) }
}

// This has its own limit, so that a change to the code's constant can't change what it says.
spec fn has_no_leap(shape: [Point]) -> Bool {
  every at in 1..shape.size { shape[at - 1].distance_to(shape[at]) <= 20_000.0 }
}
