// Finds a first or last sample that's from a few streets away, as one often is just after a phone
// wakes. The matcher believes it, since a path to an end needn't come back.
import ./earth { Point }
import ./fixes { Fix, max_silence, radius }
import ./matcher { Anchor, Match }
import ./roads { Roads, Segment }

const max_meters = 75.0
const max_speed = 50.0 / 3.6  // in meters per second
const max_speed_ratio = 2.0
const compared_seconds = 60

// How far along the path a sample was, and when.
data Mark { second: Int, meters: F64 }

// A path's nodes are up to 15 m apart, and a fix may be the average of several samples. So this is
// how far a sample was beyond the node of its fix, in the direction of a segment at that node.
fn meters_beyond(roads: Roads, node: Point, segment: Segment?, sample: Point) -> F64 {
  Segment { from, to, .. } = segment else return 0.0
  heading = roads.points[from].direction_to(roads.points[to]) else return 0.0
  heading.meters_along(node, sample)
}

// Where an end and its neighbor can't both be right, the matcher may have set the neighbor aside.
// So this returns the anchors, and one more for any single fix between two that the path passes.
fn places_of(roads: Roads, fixes: [Fix], found: Match) -> List<Anchor> {
  var places: List<Anchor> = [found.anchors[0]]
  for at in 1..found.anchors.size {
    (start, end) = (found.anchors[at - 1], found.anchors[at])
    if end.fix == start.fix + 2 {
      skipped = fixes[start.fix + 1]
      nodes = [start.node] + found.path[start.depth..end.depth].map(segment => segment.to)
      misses = nodes.map(node => roads.points[node].distance_to(skipped.point))
      if misses.find_min_by(miss => miss) is some(best) and misses[best] <= radius(skipped) {
        depth = start.depth + best
        places.push(Anchor { fix: start.fix + 1, node: nodes[best], depth, miss: misses[best] })
      }
    }

    places.push(end)
  }

  places
}

// Each fix on the path has a mark for its first sample, and one for its last.
fn marks_of(roads: Roads, fixes: [Fix], found: Match) -> List<Mark> {
  var marks = List<Mark>(), meters = 0.0, depth = 0
  for anchor in places_of(roads, fixes, found) {
    meters += found.path[depth..anchor.depth].sum(segment => F64(segment.meters))
    depth = anchor.depth
    (fix, node) = (fixes[anchor.fix], roads.points[anchor.node])
    (arrival, departure) = (found.path.get(depth - 1), found.path.get(depth))
    first = meters_beyond(roads, node, arrival else departure, fix.first)
    last = meters_beyond(roads, node, departure else arrival, fix.last)
    marks.push(Mark { second: fix.from, meters: meters + first })
    marks.push(Mark { second: fix.until, meters: meters + last })
  }

  marks
}

// A last sample is judged as the first of the trip played backward.
fn backward(marks: [Mark]) -> List<Mark> {
  marks.reversed().map(mark => Mark { second: -mark.second, meters: -mark.meters })
}

// An end across a gap is reported as weak already, and may well have been ridden.
fn is_far_and_fast(meters: F64, seconds: Int) -> Bool {
  seconds <= max_silence and meters > max_meters and meters > max_speed * F64(seconds)
}

// Returns where the minute after the second fix's first sample ends, or the marks if that's sooner.
fn end_of_minute(marks: [Mark]) -> Mark {
  until = marks[2].second + compared_seconds
  at = marks.find_where(mark => mark.second >= until) else return marks[marks.size - 1]
  (before, after) = (marks[at - 1], marks[at])
  seconds = after.second - before.second

  // Nothing shows when a gap's meters were ridden, so the time before it is the better guide.
  is_gap = at % 2 == 0 and seconds > max_silence
  if is_gap and after.second > until and before.second > marks[2].second { return before }
  share = F64(until - before.second) / F64(seconds)
  Mark { second: until, meters: before.meters + share * (after.meters - before.meters) }
}

fn is_first_wrong(marks: [Mark]) -> Bool {
  (first, next, later) = (marks[1], marks[2], end_of_minute(marks))
  (meters, seconds) = (next.meters - first.meters, next.second - first.second)

  // A speed can only be compared if some of the trip is left.
  if later.second == next.second { return false }

  later_speed = (later.meters - next.meters) / F64(later.second - next.second)
  is_far_and_fast(meters, seconds) and meters > max_speed_ratio * later_speed * F64(seconds)
}

fn is_leap(from: Fix, to: Fix) -> Bool {
  is_far_and_fast(from.last.distance_to(to.first), to.from - from.until)
}

// An end has no path to be judged by if the matcher left it out, or left out the run of samples
// next to it in its favor. Good fixes may have been lost that way, so the straight line has to do.
fn has_path(found: Match, end: Size, neighbor: Size, fixes: [Fix]) -> Bool {
  is_run = fixes[neighbor].from < fixes[neighbor].until
  found.anchors.any(anchor => anchor.fix == end)
    and (not is_run or found.anchors.any(anchor => anchor.fix == neighbor))
}

// Returns whether the first fix is wrong, and whether the last is.
pub fn are_wrong(roads: Roads, fixes: [Fix], found: Match) -> (Bool, Bool) {
  marks = marks_of(roads, fixes, found)
  last = fixes.size - 1
  first_is_wrong = if has_path(found, 0, 1, fixes) {
    is_first_wrong(marks)
  } else {
    is_leap(fixes[0], fixes[1])
  }

  last_is_wrong = if has_path(found, last, last - 1, fixes) {
    is_first_wrong(backward(marks))
  } else {
    is_leap(fixes[last - 1], fixes[last])
  }

  (first_is_wrong, last_is_wrong)
}
