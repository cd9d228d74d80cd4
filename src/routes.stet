// Finds the shortest legal route between a path's ends, by Dijkstra's algorithm.
//
// The matcher's search won't do, since it charges for turns. Nor would A* be exact: lengths are
// rounded, so a route over many short ways can have fewer meters than the straight line.
import ./roads { NodeId, Roads, Segment }

// A node whose exits are yet to be tried, and the length of a route to it.
data Lead { node: NodeId, meters: Int }

fn is_before(a: Lead, b: Lead) -> Bool { a.meters < b.meters }

// Returns the fewest meters from the path's start to its end.
pub fn shortest_between_ends(roads: Roads, path: [Segment]) -> Size {
  if path.is_empty() { return 0 }
  (start, goal) = (path[0].from, path[path.size - 1].to)

  // The path is a route itself, so no node that's farther than its length matters.
  var fewest = List.filled(roads.exits.size, path.sum(segment => Int(segment.meters)))
  var leads = Heap<Lead>()
  fewest[start] = 0
  leads.push(Lead { node: start, meters: 0 }, is_before)
  while leads.pop(is_before) is some(lead) {
    if lead.meters > fewest[lead.node] or lead.meters >= fewest[goal] { continue }
    for id in roads.exits[lead.node] {
      segment = roads.segments[id]
      meters = lead.meters + segment.meters
      if meters < fewest[segment.to] {
        fewest[segment.to] = meters
        leads.push(Lead { node: segment.to, meters }, is_before)
      }
    }
  }

  fewest[goal]
}
