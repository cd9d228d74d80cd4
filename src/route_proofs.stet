// Why the search finds the shortest route. Every length that it records is that of a real route,
// and when no lead is left, no segment is a short cut to anywhere that matters.
part of routes

// A node's meters are those of a route to it, unless they're still the limit that they began as.
spec fn are_reached(roads: Roads, start: NodeId, limit: Int, fewest: [Int], leads: [Lead]) -> Bool {
  (every node, meters in fewest {
    0 <= meters <= limit
      and (meters == limit or (node <= 0xffff_ffff and has_route(roads, start, u32(node), meters)))
  })
    and every lead in leads {
      lead.meters >= 0 and has_route(roads, start, lead.node, lead.meters)
    }
}

// The node's exits will be tried with the meters that it has now.
spec fn is_waiting(fewest: [Int], leads: [Lead], node: Int) -> Bool {
  0 <= node < fewest.size
    and any lead in leads { lead.node == node and lead.meters == fewest[node] }
}

// The segment can't shorten the way to its end, or else it begins no nearer than the goal.
spec fn is_no_short_cut(fewest: [Int], goal: NodeId, segment: Segment) -> Bool {
  max(goal, max(segment.from, segment.to)) < fewest.size
    and min(fewest[segment.to], fewest[goal]) <= fewest[segment.from] + segment.meters
}

// No lead is lost, and a node only changes by getting nearer, which makes it a lead again.
spec fn only_improves(before: [Int], old_leads: [Lead], after: [Int], leads: [Lead]) -> Bool {
  after.size == before.size
    and (every lead in old_leads { leads.has(lead) })
    and every node, meters in after {
      meters == before[node] or (meters < before[node] and is_waiting(after, leads, node))
    }
}

proof fn is_a_route(roads: Roads, route: Route, from: NodeId, to: NodeId) {
  require route.leads(roads, from, to)
  claim has_route(roads, from, to, length(route.segments))
}

proof fn route_goes_on(roads: Roads, start: NodeId, meters: Int, segment: Segment) {
  require has_route(roads, start, segment.from, meters) and roads.segments.has(segment)
  claim has_route(roads, start, segment.to, meters + segment.meters)

  prove every route: Route {
    if route.leads(roads, start, segment.from) and length(route.segments) == meters {
      has_route(roads, start, segment.to, meters + segment.meters)
    }
  } by {
    is_a_route(roads, Route { segments: route.segments + [segment] }, start, segment.to)
  }
}

proof fn none_is_shorter(
  roads: Roads,
  fewest: [Int],
  start: NodeId,
  goal: NodeId,
  route: Route,
  end: NodeId,
) {
  require max(start, goal) < fewest.size and fewest[start] == 0
  require every segment in roads.segments { is_no_short_cut(fewest, goal, segment) }
  require route.leads(roads, start, end)
  claim end < fewest.size and min(fewest[end], fewest[goal]) <= length(route.segments)
  decreases route.segments.size

  if route.segments.last() is some(last) {
    earlier = Route { segments: route.segments[..route.segments.size - 1] }
    none_is_shorter(roads, fewest, start, goal, earlier, last.from)
  }
}
