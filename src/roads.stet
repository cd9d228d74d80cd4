// The network that a motorcycle may ride on. Each way is cut into short segments, with one for each
// direction that's open, so nothing that's closed is here to be matched.
import graph
import ./access { Access, Heading }
import ./earth { Direction, Grid, Point }
import ./shape {
  Piece, has_piece, length_to, meters_after, nearest, no_length_between, point_after,
}

// A path begins and ends at a node, so this is how finely a trip's two ends are placed.
pub const max_segment_meters = 15.0

pub type NodeId = u32
pub type SegmentId = u32

pub data Way { osm_id: Int, name: Text, access: Access }

// `way` is a position in `Roads.ways`.
pub data Segment { from: NodeId, to: NodeId, way: u32, heading: Heading, meters: u8 }

// Each list has a flag for every node.
data Mainland { is_on_it: List<Bool>, has_way_out: List<Bool> }

pub type Roads {
  pub readonly points: List<Point> = [],  // for each node
  pub readonly ways: List<Way> = [],
  pub readonly segments: List<Segment> = [],
  pub readonly exits: List<List<SegmentId>> = [],  // for each node, the segments that leave it
  pub readonly shapes: ProofOnly<List<List<Point>>> = proof_only([]),  // for each way
  mainland: Mainland? = none,  // once `find_mainland` has been called
  ends: Grid = Grid.new(),  // each segment, by where it ends
}
  claim every segment in @segments { is_open(@ways, segment) }
  claim @shapes.size == @ways.size
  claim every segment in @segments { lies_along_its_way(@shapes, @points, segment) }
  claim every node, ids in @exits {
    every id in ids { id < @segments.size and @segments[id].from == node }
  }
  claim @exits.size == @points.size
  claim every id, segment in @segments {
    segment.from < @exits.size and @exits[segment.from].any(exit => exit == id)
  }

pub spec fn is_open(ways: [Way], segment: Segment) -> Bool {
  segment.way < ways.size and ways[segment.way].access.allows(segment.heading)
}

// The segment is a piece of its way, with that piece's length, and leads as its heading says.
pub spec fn lies_along_its_way(shapes: [List<Point>], points: [Point], segment: Segment) -> Bool {
  if segment.way >= shapes.size or max(segment.from, segment.to) >= points.size { return false }
  (shape, from, to) = (shapes[segment.way], points[segment.from], points[segment.to])
  match segment.heading {
    :forward => has_piece(shape, from, to, segment.meters)
    :backward => has_piece(shape, to, from, segment.meters)
  }
}

spec fn meters_along(segments: [Segment], way: Int, heading: Heading) -> Int {
  segments.sum(each => if each.way == way and each.heading == heading {
    Int(each.meters)
  } else {
    0
  })
}

// In each direction that's open, a way's segments add up to its whole length.
pub spec fn Roads.has_whole_ways(self) -> Bool {
  every at, way in @ways {
    length = nearest(length_to(@shapes[at], @shapes[at].size - 1))
    every heading: Heading {
      meters_along(@segments, at, heading) == if way.access.allows(heading) { length } else { 0 }
    }
  }
}

// A node's id keeps its meaning.
pub spec fn Roads.keeps_points_of(self, before: Roads) -> Bool {
  before.points.size <= @points.size
    and every node, point in before.points { identical(@points[node], point) }
}

// One way's segments have grown by `meters` in each open direction, and no other's have.
spec fn Roads.extends(self, before: Roads, way: Int, meters: Int) -> Bool {
  @keeps_points_of(before)
    and @ways == before.ways
    and identical(@shapes, before.shapes)
    and every at, each in @ways {
      every heading: Heading {
        more = if at == way and each.access.allows(heading) { meters } else { 0 }
        meters_along(@segments, at, heading) == meters_along(before.segments, at, heading) + more
      }
    }
}

pub fn Roads.new() -> Roads { Roads {} }

pub fn Roads.add_node(edit self, point: Point) -> NodeId {
  claim @keeps_points_of(old self) and result < @points.size and identical(@points[result], point)

  @points.push(point)
  @exits.push([])
  u32(@points.size - 1)
}

pub fn Roads.add_way(edit self, take way: Way, nodes: [NodeId]) {
  require every node in nodes { node < @points.size }
  claim @ways == old @ways + [old way] and @keeps_points_of(old self)
  claim identical(@shapes, old @shapes + [nodes.map(node => (old @points)[node])])
  claim if (old self).has_whole_ways() { @has_whole_ways() }

  index = u32(@ways.size)
  @ways.push(way)
  @shapes = proof_only(@shapes + [nodes.map(node => @points[node])])
  spec without_segments = self
  prove every heading: Heading { meters_along(@segments, index, heading) == 0 }

  var so_far = 0.0
  for at in 1..nodes.size {
    invariant @extends(without_segments, index, nearest(so_far))
    invariant identical(so_far, length_to(@shapes[index], at - 1))

    @add_line(index, nodes[at - 1], nodes[at], so_far, proof_only(at))
    so_far += @points[nodes[at - 1]].distance_to(@points[nodes[at]])
  }
}

// Adds the segments from a way's node `at - 1` to its node `at`. `so_far` is its length before
// them.
fn Roads.add_line(
  edit self,
  way: u32,
  first: NodeId,
  last: NodeId,
  so_far: F64,
  at: ProofOnly<Int>,
) {
  proved require way < @shapes.size and 1 <= at < @shapes[way].size
  proved require first < @points.size and identical(@points[first], @shapes[way][at - 1])
  proved require last < @points.size and identical(@points[last], @shapes[way][at])
  proved require identical(so_far, length_to(@shapes[way], at - 1))
  claim @extends(old self, way, nearest(length_to(@shapes[way], at)) - nearest(so_far))

  (start, end) = (@points[first], @points[last])
  length = start.distance_to(end)
  count = max(earth.whole((length / max_segment_meters).ceil()), 1)
  spec shape = @shapes[way]
  prove identical(length_to(shape, at), so_far + length)
  if first == last {
    proof no_length_between(start, so_far)
    prove not length.is_nan()
    return
  }

  // Rounding the distance from the way's start, and not each length, keeps errors from adding up.
  var from = first, before = earth.whole(so_far)
  for done in 0..count {
    invariant @extends(old self, way, before - nearest(so_far))
    invariant from < @points.size and identical(@points[from], point_after(shape, at, done, count))
    invariant before == meters_after(shape, at, done, count)

    share = F64(done + 1) / F64(count)
    is_last = done + 1 == count
    to = if is_last { last } else { @add_node(start.toward(end, share)) }
    after = earth.whole(so_far + if is_last { length } else { length * share })
    meters = u8(after - before)
    prove Piece { at, number: done + 1, count }.is_from(shape, @points[from], @points[to], meters)
    prove has_piece(shape, @points[from], @points[to], meters)
    @add_if_open(Segment { from, to, way, heading: :forward, meters })
    @add_if_open(Segment { from: to, to: from, way, heading: :backward, meters })
    (from, before) = (to, after)
  }
}

fn Roads.add_if_open(edit self, segment: Segment) {
  proved require lies_along_its_way(@shapes, @points, segment)

  if not @ways[segment.way].access.allows(segment.heading) { return }
  id = u32(@segments.size)
  @segments.push(segment)
  @exits[segment.from].push(id)
  @ends.add(@points[segment.to], id)
}

// The mainland is the largest part of the map that can be ridden all around, and all that can be
// reached from there. Real maps have many scraps besides, such as streets behind a private gate.
// Call this after adding the last way.
pub fn Roads.find_mainland(edit self) {
  require not @points.is_empty()

  links = graph.Graph.of(@exits, (edit links, exits) => {
    for id in exits { links.add(@segments[id].to) }
  })

  parts = links.strongly_connected_components()
  var largest = 0
  for part in 0..parts.count {
    if parts.members(part).size > parts.members(largest).size { largest = part }
  }

  center = [Int(parts.members(largest)[0])]
  @mainland = Mainland {
    is_on_it: links.reached(center),
    has_way_out: links.reversed().reached(center),
  }
}

pub fn Roads.is_on_mainland(self, id: SegmentId) -> Bool {
  (@mainland else panic("the map is finished")).is_on_it[@segments[id].from]
}

// Whether the whole mainland can be reached from the segment's end.
pub fn Roads.has_way_out(self, id: SegmentId) -> Bool {
  (@mainland else panic("the map is finished")).has_way_out[@segments[id].to]
}

pub fn Roads.end_point(self, id: SegmentId) -> Point { @points[@segments[id].to] }

pub fn Roads.direction(self, id: SegmentId) -> Direction? {
  @points[@segments[id].from].direction_to(@end_point(id))
}

// Returns the segments that end within `radius` meters of `center`.
pub fn Roads.ending_near(self, center: Point, radius: F64) -> List<SegmentId> {
  var found = List<SegmentId>()
  @ends.visit_around(center, radius, id => {
    if @end_point(id).distance_to(center) <= radius { found.push(id) }
  })

  found
}
