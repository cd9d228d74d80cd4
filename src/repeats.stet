// Leaves out the samples that only repeat an old position.
//
// A phone may log its latest position many times before it gets a new one, which would show the
// rider standing still and then leaping ahead. A real wait repeats a position too, and keeps its
// samples, so that it isn't taken for a gap.
import ./fixes { is_useful, max_silence }
import ./trip { LongPeriod, Sample, is_silent }

// A position is judged by this many others on each side of it.
const neighbors = 3

// The samples in a row that have one position. It's held until the next comes, or the samples end.
data Hold { samples: [Sample], from: Int, until: Int }

fn Hold.seconds(self) -> Int { @until - @from }

fn position_of(sample: Sample) -> (Int, Int) { (sample.latitude, sample.longitude) }

fn holds_of(samples: [Sample]) -> List<Hold> {
  runs = samples.chunks_by(position_of)
  List.filled_by(runs.size, at => {
    run = runs[at]
    last = if at + 1 < runs.size { runs[at + 1][0] } else { run[run.size - 1] }
    Hold { samples: run, from: run[0].second, until: last.second }
  })
}

// Returns the seconds that the phone may take to get a new position, if it repeats a third or more
// of those around this one.
fn update_interval(holds: [Hold], at: Size) -> Int? {
  around = holds[..at].last_items(neighbors) + holds[at + 1..].first_items(neighbors)
  repeated = around.filter(hold => hold.samples.size > 1 and hold.seconds() <= max_silence)
  if 3 * repeated.size < around.size { return none }
  repeated.map(hold => hold.seconds()).max()
}

// Returns how many of a position's samples show where the rider was.
fn fresh_count(holds: [Hold], at: Size) -> Size {
  hold = holds[at]
  if hold.samples.size == 1 { return 1 }
  interval = update_interval(holds, at)
  if interval is not none and hold.seconds() <= max_silence { return 1 }
  if at == holds.size - 1 { return hold.samples.size }

  // This is a wait, which may have ended at any time since the phone last got a position.
  waited = hold.samples.count(sample => sample.second < hold.until - (interval else 0))
  min(waited + 1, hold.samples.size)
}

// Returns the useful samples, less the repeats that the rider may have ridden on from.
pub fn fresh(samples: [Sample]) -> List<Sample> {
  claim every period: LongPeriod {
    if is_silent(samples, period) { is_silent(result, period) }
  }

  useful = samples.filter(is_useful)
  holds = holds_of(useful)
  var kept = List<Sample>(), start = 0
  for at, hold in holds {
    kept.extend(useful[start..start + fresh_count(holds, at)])
    start += hold.samples.size
  }

  kept
}
