// Finds a first or last sample that's from a few streets away, as one often is just after a phone
// wakes. The matcher believes it, since a path to an end needn't come back.
import ./fixes { Fix, max_silence }
import ./jumps
import ./matcher { Match }
import ./pace { Place, backward, opening_speed }
import ./roads { Roads }

const max_meters = 75.0
const max_speed = 50.0 / 3.6  // in meters per second
const max_speed_ratio = 2.0

// An end across a gap is reported as weak already, and may well have been ridden.
fn is_far_and_fast(meters: F64, seconds: Int) -> Bool {
  seconds <= max_silence and meters > max_meters and meters > max_speed * F64(seconds)
}

fn is_first_wrong(places: [Place]) -> Bool {
  (first, next) = (places[0].last, places[1].first)
  (meters, seconds) = (next.meters - first.meters, next.second - first.second)

  // A speed can only be compared if some of the trip is left.
  later_speed = opening_speed(places[1..]) else return false
  is_far_and_fast(meters, seconds) and meters > max_speed_ratio * later_speed * F64(seconds)
}

fn is_leap(from: Fix, to: Fix) -> Bool {
  is_far_and_fast(from.last.distance_to(to.first), to.from - from.until)
}

// An end has no path to be judged by if the matcher left it out, or left out the run of samples
// next to it in its favor. Good fixes may have been lost that way, so the straight line has to do.
fn has_path(found: Match, end: Size, neighbor: Size, fixes: [Fix]) -> Bool {
  // A run that's any shorter may be a jump.
  is_run =
    fixes[neighbor].from < fixes[neighbor].until and fixes[neighbor].samples > jumps.max_samples
  found.anchors.any(anchor => anchor.fix == end)
    and (not is_run or found.anchors.any(anchor => anchor.fix == neighbor))
}

// Returns whether the first fix is wrong, and whether the last is.
pub fn are_wrong(roads: Roads, fixes: [Fix], found: Match) -> (Bool, Bool) {
  places = pace.places_of(roads, fixes, found)
  last = fixes.size - 1
  first_is_wrong = if has_path(found, 0, 1, fixes) {
    is_first_wrong(places)
  } else {
    is_leap(fixes[0], fixes[1])
  }

  last_is_wrong = if has_path(found, last, last - 1, fixes) {
    is_first_wrong(backward(places))
  } else {
    is_leap(fixes[last - 1], fixes[last])
  }

  (first_is_wrong, last_is_wrong)
}
