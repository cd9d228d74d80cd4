// Finds a first or last sample that's from a few streets away, as one often is just after a phone
// wakes. The matcher believes it, since a path to an end needn't come back.
import ./fixes { Fix, max_silence }
import ./leaps { Move, Suspect, is_too_far, max_jump_samples }
import ./matcher { Match }
import ./pace { Place, backward, opening_pace }
import ./roads { Roads }

// An end across a gap is reported as weak already, and may well have been ridden.
fn is_far_and_fast(move: Move, usual: [Move]) -> Bool {
  move.seconds <= max_silence and is_too_far(move.meters) and Suspect.end.is_too_fast(move, usual)
}

fn is_first_wrong(places: [Place]) -> Bool {
  // A speed can only be compared if some of the trip is left.
  later = opening_pace(places[1..]) else return false
  is_far_and_fast(places[0].move_to(places[1]), [later])
}

fn is_leap(from: Fix, to: Fix) -> Bool {
  line = Move { meters: from.last.distance_to(to.first), seconds: to.from - from.until }
  is_far_and_fast(line, [])
}

// An end has no path to be judged by if the matcher left it out, or left out the run of samples
// next to it in its favor. Good fixes may have been lost that way, so the straight line has to do.
fn has_path(found: Match, end: Size, neighbor: Size, fixes: [Fix]) -> Bool {
  // A run that's any shorter may be a jump.
  is_run =
    fixes[neighbor].from < fixes[neighbor].until and fixes[neighbor].samples > max_jump_samples
  found.anchors.any(anchor => anchor.fix == end)
    and (not is_run or found.anchors.any(anchor => anchor.fix == neighbor))
}

// Returns whether the first fix is wrong, and whether the last is.
pub fn are_wrong(roads: Roads, fixes: [Fix], found: Match) -> (Bool, Bool) {
  places = pace.places_of(roads, fixes, found)
  last = fixes.size - 1
  first_is_wrong = if has_path(found, 0, 1, fixes) {
    is_first_wrong(places)
  } else {
    is_leap(fixes[0], fixes[1])
  }

  last_is_wrong = if has_path(found, last, last - 1, fixes) {
    is_first_wrong(backward(places))
  } else {
    is_leap(fixes[last - 1], fixes[last])
  }

  (first_is_wrong, last_is_wrong)
}
