// Places a trip's samples along its matched path, to tell how fast that path has the rider going.
import ./earth { Point }
import ./fixes { Fix, max_silence, radius }
import ./leaps { Move }
import ./matcher { Anchor, Match }
import ./roads { NodeId, Roads, Segment }

const compared_seconds = 60

// How far along the path a sample was, and when.
pub data Mark { second: Int, meters: F64 }

// A fix on the path. Its node is `meters` along, and it has marks for its first and last samples.
pub data Place { fix: Size, node: NodeId, meters: F64, first: Mark, last: Mark }

pub fn Place.move_to(self, later: Place) -> Move {
  Move { meters: later.first.meters - @last.meters, seconds: later.first.second - @last.second }
}

// A path's nodes are up to 15 m apart, and a fix may be the average of several samples. So this is
// how far a sample was beyond the node of its fix, in the direction of a segment at that node.
fn meters_beyond(roads: Roads, node: Point, segment: Segment?, sample: Point) -> F64 {
  Segment { from, to, .. } = segment else return 0.0
  heading = roads.points[from].direction_to(roads.points[to]) else return 0.0
  heading.meters_along(node, sample)
}

// The matcher may have set a good fix aside in order to reach a wrong end or a jump beside it, and
// that's the fix that they have to be judged from. So this returns the anchors, and one more for
// any single fix between two that the path passes.
fn passed_fixes(roads: Roads, fixes: [Fix], found: Match) -> List<Anchor> {
  var passed: List<Anchor> = [found.anchors[0]]
  for at in 1..found.anchors.size {
    (start, end) = (found.anchors[at - 1], found.anchors[at])
    if end.fix == start.fix + 2 {
      skipped = fixes[start.fix + 1]
      nodes = [start.node] + found.path[start.depth..end.depth].map(segment => segment.to)
      misses = nodes.map(node => roads.points[node].distance_to(skipped.point))
      if misses.find_min_by(miss => miss) is some(best) and misses[best] <= radius(skipped) {
        depth = start.depth + best
        passed.push(Anchor { fix: start.fix + 1, node: nodes[best], depth, miss: misses[best] })
      }
    }

    passed.push(end)
  }

  passed
}

pub fn places_of(roads: Roads, fixes: [Fix], found: Match) -> List<Place> {
  var places = List<Place>(), meters = 0.0, depth = 0
  for anchor in passed_fixes(roads, fixes, found) {
    meters += found.path[depth..anchor.depth].sum(segment => F64(segment.meters))
    depth = anchor.depth
    (fix, node) = (fixes[anchor.fix], roads.points[anchor.node])
    (arrival, departure) = (found.path.get(depth - 1), found.path.get(depth))
    first = meters_beyond(roads, node, arrival else departure, fix.first)
    last = meters_beyond(roads, node, departure else arrival, fix.last)
    places.push(Place {
      fix: anchor.fix,
      node: anchor.node,
      meters,
      first: Mark { second: fix.from, meters: meters + first },
      last: Mark { second: fix.until, meters: meters + last },
    })
  }

  places
}

fn Mark.negated(self) -> Mark { Mark { second: -@second, meters: -@meters } }

// The trip played backward, so that what comes before a place can be judged as what comes after.
pub fn backward(places: [Place]) -> List<Place> {
  places.reversed().map(place => Place {
    ..place,
    meters: -place.meters,
    first: place.last.negated(),
    last: place.first.negated(),
  })
}

// Returns where the minute after the first sample ends, or the places if that's sooner.
fn end_of_minute(places: [Place]) -> Mark {
  start = places[0].first
  until = start.second + compared_seconds
  at = places.find_where(place => place.last.second >= until)
    else return places[places.size - 1].last
  is_between = places[at].first.second >= until
  (before, after) = if is_between {
    (places[at - 1].last, places[at].first)
  } else {
    (places[at].first, places[at].last)
  }

  seconds = after.second - before.second

  // Nothing shows when a gap's meters were ridden, so the time before it is the better guide.
  is_gap = is_between and seconds > max_silence
  if is_gap and after.second > until and before.second > start.second { return before }
  share = F64(until - before.second) / F64(seconds)
  Mark { second: until, meters: before.meters + share * (after.meters - before.meters) }
}

// Returns an average second of the minute after the first sample, or none if no time is left.
pub fn opening_pace(places: [Place]) -> Move? {
  (start, end) = (places[0].first, end_of_minute(places))
  if end.second == start.second { return none }
  Move { meters: (end.meters - start.meters) / F64(end.second - start.second), seconds: 1 }
}
