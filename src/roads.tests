// Makes a street along the equator, with nodes at these distances from longitude 0.
fn street(access: Access, stops: [F64]) -> Roads {
  var roads = Roads.new(), nodes = List<NodeId>()
  for meters in stops { nodes.push(roads.add_node(on_equator(meters))) }
  roads.add_way(Way { osm_id: 1, name: "", access }, nodes)
  roads
}

fn on_equator(meters: F64) -> Point { earth.point(0.0, meters / 111_319.49) }

fn Roads.total_meters(self) -> Int { @segments.sum(segment => Int(segment.meters)) }

test "a street is cut into short segments, which lead only where it's open" {
  access = Access { forward: each(true, false), backward: each(true, false) }
  roads = street(access, [0.0, 100.0, 107.0])
  expect roads.total_meters() == 107 * (Int(access.forward) + Int(access.backward))
  for segment in roads.segments {
    leads_east = roads.points[segment.to].y > roads.points[segment.from].y
    expect segment.meters <= 15 and if leads_east { access.forward } else { access.backward }
  }
}

test "a curve that's drawn with many close nodes keeps its length" {
  roads = street(Access { forward: true, backward: false }, List.filled_by(101, i => 1.4 * F64(i)))
  expect roads.total_meters() == 140
}

test "two nodes at the same place are still joined" {
  roads = street(Access { forward: true, backward: false }, [5.0, 5.0])
  expect roads.segments == [Segment { from: 0, to: 1, way: 0, heading: :forward, meters: 0 }]
}

test "a node that a way lists twice in a row adds nothing" {
  var roads = Roads.new()
  (a, b) = (roads.add_node(on_equator(0.0)), roads.add_node(on_equator(10.0)))
  access = Access { forward: true, backward: false }
  roads.add_way(Way { osm_id: 1, name: "", access }, [a, a, b, b])
  expect roads.segments == [Segment { from: a, to: b, way: 0, heading: :forward, meters: 10 }]
}

test "any segment is short, and within a meter of the ground between its ends" (stops: List<u8>) {
  roads = street(Access { forward: true, backward: true }, stops.map(stop => 0.7 * F64(stop)))
  for segment in roads.segments {
    eastward = roads.points[segment.to].y - roads.points[segment.from].y
    expect eastward.abs() <= 15.001 and eastward.abs().is_near(F64(segment.meters), 1.0)
  }
}

test "segments are found by where they end" {
  roads = street(Access { forward: true, backward: false }, [0.0, 10.0, 20.0, 30.0, 40.0])
  expect roads.ending_near(on_equator(24.0), 7.0).sorted() == [1, 2]
}
