// Leaves out the samples that only repeat an old position.
//
// A phone may log its latest position many times before it gets a new one, which would show the
// rider standing still and then leaping ahead. A real wait repeats a position too, and keeps its
// samples, so that it isn't taken for a gap.
import ./fixes { is_useful, max_silence, point_of }
import ./leaps { Move, Suspect, is_too_far }
import ./trip { LongPeriod, Sample, is_silent }

// A position is judged by this many others on each side of it.
const neighbors = 3

// The samples in a row that have one position. It's held until the next comes, or the samples end.
data Hold { samples: [Sample], from: Int, until: Int }

fn Hold.seconds(self) -> Int { @until - @from }

fn Hold.distance_to(self, other: Hold) -> F64 {
  point_of(@samples[0]).distance_to(point_of(other.samples[0]))
}

fn position_of(sample: Sample) -> (Int, Int) { (sample.latitude, sample.longitude) }

fn holds_of(samples: [Sample]) -> List<Hold> {
  runs = samples.chunks_by(position_of)
  List.filled_by(runs.size, at => {
    run = runs[at]
    last = if at + 1 < runs.size { runs[at + 1][0] } else { run[run.size - 1] }
    Hold { samples: run, from: run[0].second, until: last.second }
  })
}

// Returns the seconds that the phone may take to get a new position, if it repeats a third or more
// of those around this one.
fn update_interval(holds: [Hold], at: Size) -> Int? {
  around = holds[..at].last_items(neighbors) + holds[at + 1..].first_items(neighbors)
  repeated = around.filter(hold => hold.samples.size > 1 and hold.seconds() <= max_silence)
  if 3 * repeated.size < around.size { return none }
  repeated.map(hold => hold.seconds()).max()
}

// Whether the ride goes on from too far away for the rider to have waited until the second `left`.
fn is_frozen(hold: Hold, left: Int, later: [Hold]) -> Bool {
  // The next position has to be too far, and so do those soon after it, since strays come back.
  soon = later.filter(other => other.from - hold.until <= max_silence)
  if soon.any(other => not is_too_far(hold.distance_to(other))) { return false }

  onward = List.filled_by(later.size - 1, at => Move {
    meters: later[at].distance_to(later[at + 1]),
    seconds: max(later[at].seconds(), 1),
  })

  leaving = Move { meters: hold.distance_to(later[0]), seconds: hold.until - left }
  Suspect.frozen.is_too_fast(leaving, onward)
}

// Returns how many of a position's samples show where the rider was.
fn fresh_count(holds: [Hold], at: Size) -> Size {
  (hold, later) = (holds[at], holds[at + 1..].first_items(neighbors + 1))
  if hold.samples.size == 1 { return 1 }
  interval = update_interval(holds, at)
  if interval is not none and hold.seconds() <= max_silence { return 1 }
  if later.is_empty() { return hold.samples.size }

  // A wait may have ended at any time since the phone last got a position.
  waited = hold.samples.count(sample => sample.second < hold.until - (interval else 0))
  count = min(waited + 1, hold.samples.size)

  // Nothing bears out a last sample, so it's left to the rule for a wrong end.
  if later.size == 1 and later[0].samples.size == 1 { return count }
  if is_frozen(hold, hold.samples[count - 1].second, later) { 1 } else { count }
}

// Returns the useful samples, less the repeats that the rider may have ridden on from.
pub fn fresh(samples: [Sample]) -> List<Sample> {
  claim every period: LongPeriod {
    if is_silent(samples, period) { is_silent(result, period) }
  }

  useful = samples.filter(is_useful)
  holds = holds_of(useful)
  var kept = List<Sample>(), start = 0
  for at, hold in holds {
    kept.extend(useful[start..start + fresh_count(holds, at)])
    start += hold.samples.size
  }

  kept
}

// Returns the samples up to the first that has their last position.
pub fn without_last_repeats(samples: [Sample]) -> [Sample] {
  last = samples.last() else return samples
  elsewhere = samples.find_last_where(sample => position_of(sample) != position_of(last))
    else return samples[..1]
  samples[..elsewhere + 2]
}
