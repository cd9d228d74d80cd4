// Finds the shortest legal route between a path's ends, by Dijkstra's algorithm.
//
// The matcher's search won't do, since it charges for turns. Nor would A* be exact: lengths are
// rounded, so a route over many short ways can have fewer meters than the straight line.
part route_proofs

import ./report { length }
import ./roads { NodeId, Roads, Segment }
import ./trail { is_connected }

pub spec data Route { segments: List<Segment> }

// The route is one unbroken line of the network's segments, which lead only where a way is open.
pub spec fn Route.leads(self, roads: Roads, from: NodeId, to: NodeId) -> Bool {
  is_connected(@segments)
    and (every segment in @segments { roads.segments.has(segment) })
    and if @segments.is_empty() {
      from == to
    } else {
      @segments[0].from == from and @segments[@segments.size - 1].to == to
    }
}

pub spec fn has_route(roads: Roads, from: NodeId, to: NodeId, meters: Int) -> Bool {
  opaque
  any route: Route {
    route.leads(roads, from, to) and length(route.segments) == meters
  }
}

// A route of these meters leads from the path's start to its end, and no shorter one does.
pub spec fn is_shortest(roads: Roads, path: [Segment], meters: Int) -> Bool {
  if path.is_empty() { return meters == 0 }
  (start, goal) = (path[0].from, path[path.size - 1].to)
  has_route(roads, start, goal, meters) and every route: Route {
    if route.leads(roads, start, goal) { meters <= length(route.segments) }
  }
}

// A node whose exits are yet to be tried, and the length of a route to it.
data Lead { node: NodeId, meters: Int }

fn is_before(a: Lead, b: Lead) -> Bool { a.meters < b.meters }

// Returns the fewest meters from the path's start to its end.
pub fn shortest_between_ends(roads: Roads, path: [Segment]) -> Size {
  proved require is_connected(path) and every segment in path { roads.segments.has(segment) }
  claim is_shortest(roads, path, result)
  claim result <= length(path)
  claim if path.first()?.from == path.last()?.to { result == 0 }

  if path.is_empty() { return 0 }
  (start, goal) = (path[0].from, path[path.size - 1].to)

  // The path is a route itself, so no node that's farther than its length matters.
  limit = path.sum(segment => Int(segment.meters))
  var fewest = List.filled(roads.exits.size, limit), leads = Heap<Lead>()
  fewest[start] = 0
  leads.push(Lead { node: start, meters: 0 }, is_before)
  proof is_a_route(roads, Route { segments: [] }, start, start)
  proof is_a_route(roads, Route { segments: path }, start, goal)
  while leads.pop(is_before) is some(lead) {
    invariant fewest.size == roads.exits.size and fewest[start] == 0
    invariant are_reached(roads, start, limit, fewest, leads.items())
    invariant every segment in roads.segments {
      is_waiting(fewest, leads.items(), segment.from) or is_no_short_cut(fewest, goal, segment)
    }

    if lead.meters > fewest[lead.node] or lead.meters >= fewest[goal] { continue }
    try_exits(roads, lead, edit fewest, edit leads, proof_only(start), proof_only(limit))
  }

  prove every route: Route {
    if route.leads(roads, start, goal) { fewest[goal] <= length(route.segments) }
  } by {
    none_is_shorter(roads, fewest, start, goal, route, goal)
  }

  fewest[goal]
}

fn try_exits(
  roads: Roads,
  lead: Lead,
  edit fewest: List<Int>,
  edit leads: Heap<Lead>,
  start: ProofOnly<NodeId>,
  limit: ProofOnly<Int>,
) {
  proved require fewest.size == roads.exits.size and lead.meters >= 0
  proved require are_reached(roads, start, limit, fewest, leads.items())
  proved require has_route(roads, start, lead.node, lead.meters)
  claim are_reached(roads, start, limit, fewest, leads.items())
  claim only_improves(old fewest, (old leads).items(), fewest, leads.items())
  claim every segment in roads.segments {
    if segment.from == lead.node { fewest[segment.to] <= lead.meters + segment.meters }
  }

  for at, id in roads.exits[lead.node] {
    invariant every tried in roads.exits[lead.node][..at] {
      fewest[roads.segments[tried].to] <= lead.meters + roads.segments[tried].meters
    }

    segment = roads.segments[id]
    meters = lead.meters + segment.meters
    if meters < fewest[segment.to] {
      proof route_goes_on(roads, start, lead.meters, segment)
      fewest[segment.to] = meters
      leads.push(Lead { node: segment.to, meters }, is_before)
    }
  }
}
