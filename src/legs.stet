// Cuts a matched path into legs, from each matched fix to the next, and judges the evidence for
// each.
import ./courses { Course }
import ./dead_ends
import ./ends
import ./fixes { Fix, are_clear_of, is_useful, max_silence }
import ./jumps
import ./matcher { Anchor, Match }
import ./other_ways
import ./repeats
import ./roads { Roads, Segment, is_open }
import ./scatter
import ./trail { is_connected }
import ./trip { LongPeriod, Sample, Second, Trip, is_silent }

pub table Weakness | code: u8 | message: Str {
  gap              | 1        | "a gap in the samples, so the distance is inferred"
  uncovered        | 2        | "the path doesn't cover this time, so any distance is missing"
  detour           | 3        | "the legal route is much longer than the line of the samples"
  strays           | 4        | "the samples don't fit any open way, and were set aside"
  noisy            | 5        | "the positions are poor, as among tall buildings"
  parallel         | 6        | "another way nearby fits the samples nearly as well"
}

// No sample was matched after `from` and before `until`.
pub data Leg { from: Second, until: Second, segments: List<Segment>, weakness: Weakness? }
  where from <= until

pub fn Leg.meters(self) -> Int { @segments.sum(segment => Int(segment.meters)) }

pub spec fn path_of(legs: [Leg]) -> [Segment] { legs.flat_map(leg => leg.segments) }

// No leg begins before the one before it has ended.
pub spec fn are_in_order(legs: [Leg]) -> Bool {
  every at in 1..legs.size { legs[at - 1].until <= legs[at].from }
}

pub spec fn has_gap_around(legs: [Leg], period: LongPeriod) -> Bool {
  any leg in legs {
    leg.weakness == :gap and period.is_within(leg.from, leg.until)
  }
}

// The period is before the first leg, after the last, or wholly inside one that's a gap.
pub spec fn is_accounted_for(legs: [Leg], period: LongPeriod) -> Bool {
  legs.is_empty()
    or period.until <= legs[0].from
    or legs[legs.size - 1].until <= period.from
    or has_gap_around(legs, period)
}

// Returns no legs if the samples can't be matched.
pub fn of(roads: Roads, trip: Trip) -> List<Leg> {
  claim is_connected(path_of(result))
  claim every segment in path_of(result) { roads.segments.has(segment) }
  claim every segment in path_of(result) { is_open(roads.ways, segment) }
  claim are_in_order(result)
  claim every leg in result { (leg.weakness == :gap) == (leg.until - leg.from > 30) }
  claim every period: LongPeriod {
    if is_silent(trip.samples, period) { is_accounted_for(result, period) }
  }

  fresh = repeats.fresh(trip.samples)
  var matched = match_samples(roads, fresh) else return []
  (is_first_wrong, is_last_wrong) = ends.are_wrong(roads, matched.fixes, matched.found)

  // The rest is matched afresh, so that the sample that's now at the end isn't part of an average.
  // An end that the matcher left out stays out, since it hasn't been judged.
  (had_first, had_last) = matched.found.has_ends()
  (loses_first, loses_last) = (is_first_wrong or not had_first, is_last_wrong or not had_last)
  if is_first_wrong or is_last_wrong {
    var kept = copy fresh[Int(loses_first)..fresh.size - Int(loses_last)]

    // It may be the position before the last that's wrong, by having frozen, so its repeats show
    // nothing either.
    if is_last_wrong { kept = repeats.until_last_move(kept) }
    matched = match_samples(roads, kept) else return []
  }

  Matched { fixes: trip_fixes, found } = take matched
  var contested = matcher.contested_fixes(roads, trip_fixes, found)
  contested.add_all(other_ways.better_fitted(roads, trip_fixes, found))
  legs = cut(found, trip_fixes, contested)
  (from, until) = (legs[0].from, legs[legs.size - 1].until)
  reaches_end = not loses_last and until == fresh[fresh.size - 1].second
  ending = if reaches_end {
    last_repeats(trip.samples, until)
  } else {
    lost_instant(loses_last, trip.until, until)
  }

  lost_instant(loses_first, trip.from, from) + legs + ending
}

// The path ends where its last position was first logged. That position's repeats weren't matched,
// but they're no less covered than any other's.
fn last_repeats(samples: [Sample], path_end: Second) -> List<Leg> {
  last = samples.last_where(is_useful) else return []
  if not (0 < last.second - path_end <= max_silence) { return [] }
  [Leg { from: path_end, until: last.second, segments: [], weakness: none }]
}

// The report tells of an end that's left out by the time that's missing. If the path has another
// sample of the same second then none is, so this leg tells of it instead.
fn lost_instant(is_left_out: Bool, trip_end: Second, path_end: Second) -> List<Leg> {
  if not is_left_out or trip_end != path_end { return [] }
  [Leg { from: path_end, until: path_end, segments: [], weakness: :uncovered }]
}

data Matched { fixes: List<Fix>, found: Match }

fn match_samples(roads: Roads, samples: [Sample]) -> Matched? {
  claim if result is some(matched) {
    is_connected(matched.found.path)
      and every segment in matched.found.path { roads.segments.has(segment) }
  }

  claim every period: LongPeriod {
    if result is some(matched) and is_silent(samples, period) {
      are_clear_of(matched.fixes, period)
    }
  }

  var trip_fixes = fixes.of(samples)
  var found = try matcher.best_match(roads, trip_fixes)
  if scatter.corrected_fixes(samples, trip_fixes, found) is some(corrected) {
    trip_fixes = corrected
    found = try matcher.best_match(roads, trip_fixes)
  }

  found = dead_ends.avoided(roads, trip_fixes, found)
  if jumps.courses_without(roads, trip_fixes, found) is some(allowed)
      and matcher.match_along(roads, trip_fixes, allowed) is some(direct) {
    found = dead_ends.avoided(roads, trip_fixes, direct)
  }

  Matched { fixes: trip_fixes, found }
}

fn cut(found: Match, trip_fixes: [Fix], contested: Set<Size>) -> List<Leg> {
  claim path_of(result) == found.path
  claim are_in_order(result)
  claim every leg in result { (leg.weakness == :gap) == (leg.until - leg.from > 30) }
  claim every period: LongPeriod {
    if are_clear_of(trip_fixes, period) { is_accounted_for(result, period) }
  }

  // A leg's times and its segments are between the same two matched fixes.
  claim result.size == found.anchors.size - 1
  claim every at, leg in result {
    (start, end) = (found.anchors[at], found.anchors[at + 1])
    leg.from == trip_fixes[start.fix].until
      and leg.until == trip_fixes[end.fix].from
      and leg.segments == found.path[start.depth..end.depth]
  }

  var legs = List<Leg>()
  for at in 1..found.anchors.size {
    invariant legs.size == at - 1 and path_of(legs) == found.path[..found.anchors[at - 1].depth]
    invariant are_in_order(legs)
    invariant legs.is_empty()
      or legs[legs.size - 1].until == trip_fixes[found.anchors[at - 1].fix].from
    invariant every period: LongPeriod {
      if are_clear_of(trip_fixes, period) { is_accounted_for(legs, period) }
    }

    (start, end) = (found.anchors[at - 1], found.anchors[at])
    var leg = Leg {
      from: trip_fixes[start.fix].until,
      until: trip_fixes[end.fix].from,
      segments: copy found.path[start.depth..end.depth],
      weakness: none,
    }

    leg.weakness = weakness_of(leg, start, end, trip_fixes, found.courses, contested)
    legs.push(leg)
  }

  legs
}

// An error of more meters than this can put a rider on the next street.
const max_good_error = 25.0

// If several weaknesses apply, this returns the one that matters most to the distance.
fn weakness_of(
  leg: Leg,
  start: Anchor,
  end: Anchor,
  trip_fixes: [Fix],
  courses: [Course],
  contested: Set<Size>,
) -> Weakness? {
  (from, to) = (trip_fixes[start.fix], trip_fixes[end.fix])
  if leg.until - leg.from > max_silence { return :gap }

  // Turning a corner makes a leg up to 1.41 times as long as the straight line.
  if F64(leg.meters()) > 1.5 * from.point.distance_to(to.point) + 100.0 { return :detour }

  // One stray sample leaves evidence that's no worse than a slower rate of sampling would, unless
  // it shows that the rider had left the open ways, or it was a jump and so might have been a
  // detour.
  if trip_fixes[start.fix + 1..end.fix].sum(fix => fix.samples) > 1
      or courses[start.fix + 1..end.fix].any(course => course is not :free) {
    return :strays
  }

  error = (max(from.accuracy, start.miss) + max(to.accuracy, end.miss)) / 2.0
  if error > max_good_error or from.is_scattered or to.is_scattered { return :noisy }
  if contested.has(start.fix) and contested.has(end.fix) { :parallel } else { none }
}
