// Keeps the path off a way that the samples only drifted onto, such as a dead end beside the
// street.
//
// The matcher takes each fix's error to be its own. So a long drift toward a lane adds up to strong
// evidence, which can pay for any return from it. Where a path turns back or loses an end, the trip
// is matched again with drift allowed, and each part where the two paths differ is judged.
import ./earth { Point }
import ./fixes { Fix }
import ./matcher { Anchor, Match }
import ./roads { Roads, Segment }
import ./trail { is_connected }

// A path that loses fewer meters of its progress than this hasn't turned back.
const min_return = 10.0

// Two paths may differ by so many meters just in how they're placed, and by more at each U-turn.
const min_saving = 25.0
const u_turn_saving = 60.0

// Samples that step back by a meter can account for a ride that's up to this many meters longer.
const max_saving_per_meter_seen = 8.0

// A way through is at most this many times as long as the line of the samples.
const max_winding = 1.5

// Returns the match, or a better one that follows the ways through.
pub fn avoided(roads: Roads, fixes: [Fix], take found: Match) -> Match {
  proved require is_connected(found.path)
  proved require every segment in found.path { roads.segments.has(segment) }
  claim is_connected(result.path) and every segment in result.path { roads.segments.has(segment) }

  if not whole(found).is_doubtful(roads, fixes) { return found }
  everywhere = Set.of(List.filled_by(fixes.size, fix => Size(fix)))
  through = matcher.match_along(roads, fixes, found.courses, drifting: everywhere) else return found

  // Allowing drift elsewhere would cut corners. One return can hide another, so this may repeat.
  var drifting = Set<Size>()
  loop {
    misled = misled_fixes(roads, fixes, found, through)
    if drifting.has_all(misled) { return found }
    drifting.add_all(misled)
    found = matcher.match_along(roads, fixes, found.courses, drifting: drifting) else return found
  }
}

// What a match makes of the fixes from `first` to `last`. The path is that of the whole match.
data Part { path: [Segment], anchors: [Anchor], first: Size, last: Size }

fn part_of(found: Match, first: Size, last: Size) -> Part {
  start = found.anchors.partition_point(anchor => anchor.fix < first)
  end = found.anchors.partition_point(anchor => anchor.fix <= last)
  Part { path: found.path, anchors: found.anchors[start..end], first, last }
}

fn whole(found: Match) -> Part { part_of(found, 0, found.courses.size - 1) }

fn Part.start(self) -> Anchor { @anchors[0] }
fn Part.end(self) -> Anchor { @anchors[@anchors.size - 1] }
fn Part.loses_an_end(self) -> Bool { @start().fix > @first or @end().fix < @last }
fn Part.segments(self) -> [Segment] { @path[@start().depth..@end().depth] }
fn Part.meters(self) -> F64 { @segments().sum(segment => F64(segment.meters)) }

// This counts one at either end too.
fn Part.u_turns(self) -> Int {
  around = @path[max(@start().depth - 1, 0)..min(@end().depth + 1, @path.size)]
  var count = 0
  for at in 1..around.size {
    if around[at].to == around[at - 1].from { count += 1 }
  }

  count
}

fn Part.points(self, roads: Roads) -> List<Point> {
  [roads.points[@start().node]] + @segments().map(segment => roads.points[segment.to])
}

fn Part.fix_points(self, fixes: [Fix]) -> List<Point> {
  @anchors.map(anchor => fixes[anchor.fix].point)
}

// Returns the most meters that the points ever come back toward the first of them.
fn retreat(points: [Point]) -> F64 {
  var farthest = 0.0, most = 0.0
  for point in points {
    meters = points[0].distance_to(point)
    farthest = max(farthest, meters)
    most = max(most, farthest - meters)
  }

  most
}

// Going away from the last point is a setback too.
fn setback(points: [Point]) -> F64 { max(retreat(points), retreat(points.reversed())) }

// Whether it leaves out an end, or turns back where the samples may not have.
fn Part.is_doubtful(self, roads: Roads, fixes: [Fix]) -> Bool {
  if @loses_an_end() { return true }
  for at in 1..@anchors.size {
    (start, end) = (@anchors[at - 1], @anchors[at])
    leg = Part { path: @path, anchors: @anchors[at - 1..=at], first: start.fix, last: end.fix }
    line = fixes[start.fix].point.distance_to(fixes[end.fix].point)
    if end.fix == start.fix + 1 and leg.meters() <= line + min_return { continue }
    if leg.u_turns() > 0 or setback(leg.points(roads)) > min_return { return true }
  }

  false
}

// If the samples do show a return, the way through either has to turn around to follow them, or
// can't follow them.
fn has_unseen_return(roads: Roads, fixes: [Fix], found: Part, through: Part) -> Bool {
  seen = setback(found.fix_points(fixes)) - setback(through.points(roads))
  saved = found.meters() - through.meters()
  through.u_turns() <= found.u_turns()
    and saved > min_saving + u_turn_saving * F64(through.u_turns())
    and (seen <= min_return or saved > max_saving_per_meter_seen * seen)
}

// A path for which the return is too far gives up the fixes beyond the other way instead.
fn is_stranded(fixes: [Fix], found: Part, through: Part) -> Bool {
  passed = Set.of(through.segments().flat_map(segment => [segment.from, segment.to]))
  points = through.fix_points(fixes)
  line = List.filled_by(points.size - 1, at => points[at].distance_to(points[at + 1])).sum()

  // In the middle of a trip, one fix alone could be a stray.
  enough = if found.loses_an_end() { 1 } else { 2 }
  through.anchors.size >= found.anchors.size + enough
    and found.anchors.any(anchor => not passed.has(anchor.node))
    and through.meters() <= max_winding * line
}

fn is_misled(roads: Roads, fixes: [Fix], found: Part, through: Part) -> Bool {
  found.is_doubtful(roads, fixes)
    and (has_unseen_return(roads, fixes, found, through) or is_stranded(fixes, found, through))
}

// The trip is cut into parts at each fix that both matches have at the same node.
fn misled_fixes(roads: Roads, fixes: [Fix], found: Match, through: Match) -> Set<Size> {
  nodes = Map.of(through.anchors, anchor => (anchor.fix, anchor.node))
  shared = found.anchors.filter(anchor => nodes.get(anchor.fix) == anchor.node)
  var misled = Set<Size>(), first = 0
  for last in shared.map(anchor => anchor.fix) + [fixes.size - 1] {
    if is_misled(roads, fixes, part_of(found, first, last), part_of(through, first, last)) {
      for fix in first..=last { misled.add(fix) }
    }

    first = last
  }

  misled
}
