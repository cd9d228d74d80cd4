// The network that a motorcycle may ride on. Each way is cut into short segments, with one for each
// direction that's open, so nothing that's closed is here to be matched.
import graph
import ./access { Access, Heading }
import ./earth { Direction, Grid, Point }

// A path begins and ends at a node, so this is how finely a trip's two ends are placed.
pub const max_segment_meters = 15.0

pub type NodeId = u32
pub type SegmentId = u32

pub data Way { osm_id: Int, name: Text, access: Access }

// `way` is a position in `Roads.ways`.
pub data Segment { from: NodeId, to: NodeId, way: u32, heading: Heading, meters: u8 }

pub type Roads {
  pub readonly points: List<Point> = [],  // for each node
  pub readonly ways: List<Way> = [],
  pub readonly segments: List<Segment> = [],
  pub readonly exits: List<List<SegmentId>> = [],  // for each node, the segments that leave it
  mainland: List<Bool>? = none,  // for each node, once `find_mainland` has been called
  ends: Grid = Grid.new(),  // each segment, by where it ends
}
  claim every segment in @segments { is_open(@ways, segment) }
  claim every node, ids in @exits {
    every id in ids { id < @segments.size and @segments[id].from == node }
  }

pub spec fn is_open(ways: [Way], segment: Segment) -> Bool {
  segment.way < ways.size and ways[segment.way].access.allows(segment.heading)
}

pub fn Roads.new() -> Roads { Roads {} }

pub fn Roads.add_node(edit self, point: Point) -> NodeId {
  @points.push(point)
  @exits.push([])
  u32(@points.size - 1)
}

pub fn Roads.add_way(edit self, take way: Way, nodes: [NodeId]) {
  index = u32(@ways.size)
  @ways.push(way)

  // Rounding the distance from the way's start, and not each length, keeps errors from adding up.
  var so_far = 0.0
  for at in 1..nodes.size {
    if nodes[at - 1] == nodes[at] { continue }
    (start, end) = (@points[nodes[at - 1]], @points[nodes[at]])
    length = start.distance_to(end)
    pieces = max(earth.whole((length / max_segment_meters).ceil()), 1)
    var from = nodes[at - 1]
    for piece in 1..=pieces {
      share = F64(piece) / F64(pieces)
      to = if piece == pieces { nodes[at] } else { @add_node(start.toward(end, share)) }
      before = earth.whole(so_far)
      so_far += length / F64(pieces)
      meters = u8(earth.whole(so_far) - before)
      @add_if_open(Segment { from, to, way: index, heading: :forward, meters })
      @add_if_open(Segment { from: to, to: from, way: index, heading: :backward, meters })
      from = to
    }
  }
}

fn Roads.add_if_open(edit self, segment: Segment) {
  if not @ways[segment.way].access.allows(segment.heading) { return }
  id = u32(@segments.size)
  @segments.push(segment)
  @exits[segment.from].push(id)
  @ends.add(@points[segment.to], id)
}

// The mainland is the largest part of the map that can be ridden all around, and all that can be
// reached from there. Real maps have many scraps besides, such as streets behind a private gate.
// Call this after adding the last way.
pub fn Roads.find_mainland(edit self) {
  require not @points.is_empty()

  links = graph.Graph.of(@exits, (edit links, exits) => {
    for id in exits { links.add(@segments[id].to) }
  })

  parts = links.strongly_connected_components()
  var largest = 0
  for part in 0..parts.count {
    if parts.members(part).size > parts.members(largest).size { largest = part }
  }

  @mainland = links.reached([Int(parts.members(largest)[0])])
}

pub fn Roads.ends_on_mainland(self, id: SegmentId) -> Bool {
  (@mainland else panic("the map is finished"))[@segments[id].to]
}

pub fn Roads.end_point(self, id: SegmentId) -> Point { @points[@segments[id].to] }

pub fn Roads.direction(self, id: SegmentId) -> Direction? {
  @points[@segments[id].from].direction_to(@end_point(id))
}

// Returns the segments that end within `radius` meters of `center`.
pub fn Roads.ending_near(self, center: Point, radius: F64) -> List<SegmentId> {
  var found = List<SegmentId>()
  @ends.visit_around(center, radius, id => {
    if @end_point(id).distance_to(center) <= radius { found.push(id) }
  })

  found
}
