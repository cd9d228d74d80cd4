// Takes a trip from its samples to its legs. Each step has a module of its own, and this one has
// their order, and why it matters.
import ./dead_ends
import ./ends
import ./fixes { Fix, are_clear_of }
import ./jumps
import ./legs { Leg, are_in_order, is_accounted_for, path_of }
import ./matcher { Match }
import ./repeats
import ./roads { Roads, is_open }
import ./scatter
import ./trail { is_connected }
import ./trip { LongPeriod, Sample, Trip, is_silent }

// Returns no legs if the samples can't be matched.
pub fn legs_of(roads: Roads, trip: Trip) -> List<Leg> {
  claim is_connected(path_of(result))
  claim every segment in path_of(result) { roads.segments.has(segment) }
  claim every segment in path_of(result) { is_open(roads.ways, segment) }
  claim are_in_order(result)
  claim every leg in result { (leg.weakness == :gap) == (leg.until - leg.from > 30) }
  claim every period: LongPeriod {
    if is_silent(trip.samples, period) { is_accounted_for(result, period) }
  }

  // Repeats go first, since every later step would take them for a stop and then a leap.
  fresh = repeats.fresh(trip.samples)
  var matched = match_samples(roads, fresh) else return []

  // An end is judged by the speed of the path beside it, so that has to be free of jumps by now.
  // The search for jumps took an earlier look at the ends, but only to know which samples to doubt.
  trip_ends = ends.of(roads, matched.fixes, matched.found)

  // If an end is wrong, the rest is matched afresh, so that the sample that's now at the end isn't
  // part of an average. The new ends aren't judged, so each end loses one sample at most.
  if trip_ends.has_wrong() {
    rest: List<Sample> = match trip_ends.remainder(fresh) {
      :ride(samples) => samples
      :standstill(sample) => [sample, sample]  // It's both the path's start and its end.
    }

    matched = match_samples(roads, rest) else return []
  }

  // Only the final path is cut up, since judging its evidence takes another match.
  trip_ends.around(legs.of(roads, matched.fixes, matched.found), trip, fresh)
}

data Matched { fixes: List<Fix>, found: Match }

// The matcher first takes the samples at their word. Each later step looks in its path for one way
// that they misled it, and matches again only if they did.
fn match_samples(roads: Roads, samples: [Sample]) -> Matched? {
  claim if result is some(matched) {
    is_connected(matched.found.path)
      and every segment in matched.found.path { roads.segments.has(segment) }
  }

  claim every period: LongPeriod {
    if result is some(matched) and is_silent(samples, period) {
      are_clear_of(matched.fixes, period)
    }
  }

  var trip_fixes = fixes.of(samples)
  var found = try matcher.best_match(roads, trip_fixes)

  // Scatter comes first, since it changes the fixes that the other steps go by.
  if scatter.corrected_fixes(samples, trip_fixes, found) is some(corrected) {
    trip_fixes = corrected
    found = try matcher.best_match(roads, trip_fixes)
  }

  // Dead ends come before jumps, since a return that wasn't ridden would look like a burst of
  // speed.
  found = dead_ends.avoided(roads, trip_fixes, found)

  // A match without the jumps starts over, so it has to be kept off dead ends again.
  if jumps.courses_without(roads, trip_fixes, found) is some(allowed)
      and matcher.match_along(roads, trip_fixes, allowed) is some(direct) {
    found = dead_ends.avoided(roads, trip_fixes, direct)
  }

  Matched { fixes: trip_fixes, found }
}
