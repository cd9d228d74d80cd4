// Cuts a matched path into legs, from each matched fix to the next, and judges the evidence for
// each.
import ./courses { Course }
import ./fixes { Fix, are_clear_of, max_silence }
import ./matcher { Anchor, Match }
import ./other_ways
import ./roads { Roads, Segment }
import ./trip { LongPeriod, Second }

pub table Weakness | code: u8 | message: Str {
  gap              | 1        | "a gap in the samples, so the distance is inferred"
  uncovered        | 2        | "the path doesn't cover this time, so any distance is missing"
  detour           | 3        | "the legal route is much longer than the line of the samples"
  strays           | 4        | "the samples don't fit any open way, and were set aside"
  noisy            | 5        | "the positions are poor, as among tall buildings"
  parallel         | 6        | "another way nearby fits the samples nearly as well"
}

// No sample was matched after `from` and before `until`.
pub data Leg { from: Second, until: Second, segments: List<Segment>, weakness: Weakness? }
  where from <= until

pub fn Leg.meters(self) -> Int { @segments.sum(segment => Int(segment.meters)) }

pub spec fn path_of(legs: [Leg]) -> [Segment] { legs.flat_map(leg => leg.segments) }

// No leg begins before the one before it has ended.
pub spec fn are_in_order(legs: [Leg]) -> Bool {
  every at in 1..legs.size { legs[at - 1].until <= legs[at].from }
}

pub spec fn has_gap_around(legs: [Leg], period: LongPeriod) -> Bool {
  any leg in legs {
    leg.weakness == :gap and period.is_within(leg.from, leg.until)
  }
}

// The period is before the first leg, after the last, or wholly inside one that's a gap.
pub spec fn is_accounted_for(legs: [Leg], period: LongPeriod) -> Bool {
  legs.is_empty()
    or period.until <= legs[0].from
    or legs[legs.size - 1].until <= period.from
    or has_gap_around(legs, period)
}

// Returns a leg from each matched fix to the next.
pub fn of(roads: Roads, trip_fixes: [Fix], found: Match) -> List<Leg> {
  var contested = matcher.contested_fixes(roads, trip_fixes, found)
  contested.add_all(other_ways.better_fitted(roads, trip_fixes, found))
  cut(found, trip_fixes, contested)
}

fn cut(found: Match, trip_fixes: [Fix], contested: Set<Size>) -> List<Leg> {
  claim path_of(result) == found.path
  claim are_in_order(result)
  claim every leg in result { (leg.weakness == :gap) == (leg.until - leg.from > 30) }
  claim every period: LongPeriod {
    if are_clear_of(trip_fixes, period) { is_accounted_for(result, period) }
  }

  // A leg's times and its segments are between the same two matched fixes.
  claim result.size == found.anchors.size - 1
  claim every at, leg in result {
    (start, end) = (found.anchors[at], found.anchors[at + 1])
    leg.from == trip_fixes[start.fix].until
      and leg.until == trip_fixes[end.fix].from
      and leg.segments == found.path[start.depth..end.depth]
  }

  var legs = List<Leg>()
  for at in 1..found.anchors.size {
    invariant legs.size == at - 1 and path_of(legs) == found.path[..found.anchors[at - 1].depth]
    invariant are_in_order(legs)
    invariant legs.is_empty()
      or legs[legs.size - 1].until == trip_fixes[found.anchors[at - 1].fix].from
    invariant every period: LongPeriod {
      if are_clear_of(trip_fixes, period) { is_accounted_for(legs, period) }
    }

    (start, end) = (found.anchors[at - 1], found.anchors[at])
    var leg = Leg {
      from: trip_fixes[start.fix].until,
      until: trip_fixes[end.fix].from,
      segments: copy found.path[start.depth..end.depth],
      weakness: none,
    }

    leg.weakness = weakness_of(leg, start, end, trip_fixes, found.courses, contested)
    legs.push(leg)
  }

  legs
}

// An error of more meters than this can put a rider on the next street.
const max_good_error = 25.0

// If several weaknesses apply, this returns the one that matters most to the distance.
fn weakness_of(
  leg: Leg,
  start: Anchor,
  end: Anchor,
  trip_fixes: [Fix],
  courses: [Course],
  contested: Set<Size>,
) -> Weakness? {
  (from, to) = (trip_fixes[start.fix], trip_fixes[end.fix])
  if leg.until - leg.from > max_silence { return :gap }

  // Turning a corner makes a leg up to 1.41 times as long as the straight line.
  if F64(leg.meters()) > 1.5 * from.point.distance_to(to.point) + 100.0 { return :detour }

  // One stray sample leaves evidence that's no worse than a slower rate of sampling would, unless
  // it shows that the rider had left the open ways, or it was a jump and so might have been a
  // detour.
  if trip_fixes[start.fix + 1..end.fix].sum(fix => fix.samples) > 1
      or courses[start.fix + 1..end.fix].any(course => course is not :free) {
    return :strays
  }

  error = (max(from.accuracy, start.miss) + max(to.accuracy, end.miss)) / 2.0
  if error > max_good_error or from.is_scattered or to.is_scattered { return :noisy }
  if contested.has(start.fix) and contested.has(end.fix) { :parallel } else { none }
}
