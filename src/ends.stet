// Decides what becomes of a trip's first and last samples, and tells the rider.
//
// Either may be from a few streets away, as one often is just after a phone wakes. The matcher
// believes it, since a path to an end needn't come back.
import ./fixes { Fix, is_useful, max_silence }
import ./leaps { Move, Suspect, is_too_far, max_jump_samples }
import ./legs { Leg }
import ./matcher { Match }
import ./pace { Place, backward, opening_pace }
import ./repeats
import ./roads { Roads }
import ./trip { LongPeriod, Sample, Second, Trip, is_silent }

pub type Fate =
  | kept     // It's on the path.
  | skipped  // The matcher left it out by itself.
  | wrong    // It's too far and too fast, so the trip has to be matched without it.

pub data Ends { first: Fate, last: Fate }

pub fn Ends.has_wrong(self) -> Bool { @first is :wrong or @last is :wrong }

// An end across a gap is reported as weak already, and may well have been ridden.
fn is_far_and_fast(move: Move, usual: [Move]) -> Bool {
  move.seconds <= max_silence and is_too_far(move.meters) and Suspect.end.is_too_fast(move, usual)
}

fn is_first_wrong(places: [Place]) -> Bool {
  // A speed can only be compared if some of the trip is left.
  later = opening_pace(places[1..]) else return false
  is_far_and_fast(places[0].move_to(places[1]), [later])
}

fn line_between(from: Fix, to: Fix) -> Move {
  Move { meters: from.last.distance_to(to.first), seconds: to.from - from.until }
}

// An end has no path to be judged by if the matcher left it out, or left out the run of samples
// next to it in its favor. Good fixes may have been lost that way, so the straight line has to do.
fn has_path(found: Match, end: Size, neighbor: Size, fixes: [Fix]) -> Bool {
  // A run that's any shorter may be a jump.
  is_run =
    fixes[neighbor].from < fixes[neighbor].until and fixes[neighbor].samples > max_jump_samples
  found.has_fix(end) and (not is_run or found.has_fix(neighbor))
}

// `inward` has the places from this end on, and `neighbor` is the fix next to it.
fn fate_of(end: Size, neighbor: Size, inward: [Place], fixes: [Fix], found: Match) -> Fate {
  is_wrong = if has_path(found, end, neighbor, fixes) {
    is_first_wrong(inward)
  } else {
    is_far_and_fast(line_between(fixes[min(end, neighbor)], fixes[max(end, neighbor)]), [])
  }

  if is_wrong { :wrong } else if found.has_fix(end) { :kept } else { :skipped }
}

pub fn of(roads: Roads, fixes: [Fix], found: Match) -> Ends {
  places = pace.places_of(roads, fixes, found)
  last = fixes.size - 1
  Ends {
    first: fate_of(0, 1, places, fixes, found),
    last: fate_of(last, last - 1, backward(places), fixes, found),
  }
}

// What's left to match once the ends are taken off.
pub type Remainder =
  | ride(List<Sample>)
  | standstill(Sample)  // The position never changed until a wrong last sample.

// An end that the matcher skipped stays out too, since no path has vouched for it.
pub fn Ends.remainder(self, samples: [Sample]) -> Remainder {
  claim every period: LongPeriod {
    if is_silent(samples, period) {
      match result {
        :ride(rest) => is_silent(rest, period)
        :standstill(sample) => is_silent([sample], period)
      }
    }
  }

  inner = samples[Int(@first is not :kept)..samples.size - Int(@last is not :kept)]
  if @last is not :wrong or inner.size < 2 { return :ride(copy inner) }

  // It may be the position before the last that's wrong, by having frozen, so its repeats show
  // nothing either.
  moving = repeats.without_last_repeats(inner)
  if moving.size == 1 { :standstill(moving[0]) } else { :ride(copy moving) }
}

// Returns the path's legs, with any that an end of the trip calls for. Those have no segments.
// `fresh` has the trip's samples less their repeats.
pub fn Ends.around(self, take path: List<Leg>, trip: Trip, fresh: [Sample]) -> List<Leg> {
  (from, until) = (path[0].from, path[path.size - 1].until)
  opening = match @first {
    :kept => []
    :skipped | :wrong => left_out(trip.from, from)
  }

  closing = match @last {
    :kept => covered_repeats(trip.samples, fresh, until)
    :skipped | :wrong => left_out(trip.until, until)
  }

  opening + path + closing
}

// The report tells of an end that's left out by the time that's missing. If the path has another
// sample of the same second then none is, so this leg tells of it instead.
fn left_out(trip_end: Second, path_end: Second) -> List<Leg> {
  if trip_end != path_end { return [] }
  [Leg { from: path_end, until: path_end, segments: [], weakness: :uncovered }]
}

// A path that reaches the last position ends when that was first logged. Its repeats weren't
// matched, but they're no less covered than any other's.
fn covered_repeats(samples: [Sample], fresh: [Sample], path_end: Second) -> List<Leg> {
  if path_end != fresh[fresh.size - 1].second { return [] }
  last = samples.last_where(is_useful) else return []
  if not (0 < last.second - path_end <= max_silence) { return [] }
  [Leg { from: path_end, until: last.second, segments: [], weakness: none }]
}
