// Condenses samples into fixes. A fix is the average of a run of samples that are too close
// together to show movement, so a wait at a light is one fix, however much its samples wander.
import ./earth { Point }
import ./trip { LongPeriod, Sample, Second, is_silent, units_per_degree }
import ./turns_back { Role }

// A silence of more seconds than this is a gap.
pub const max_silence = 30

// A sample that's less accurate than this, in meters, probably came from a cell tower.
pub const worst_useful_accuracy = 100
const assumed_accuracy = 15.0
const min_spacing = 25.0

pub data Fix {
  point: Point,
  accuracy: F64,               // in meters
  from: Second,                // the time of its first sample
  until: Second,               // and of its last
  first: Point,                // where its first sample was
  last: Point,                 // and its last
  samples: Int = 1,            // how many it has
  is_scattered: Bool = false,  // true if a sample's accuracy had to be corrected
  role: Role = :ordinary,      // whether it's the tip of a plain turn back
} where from <= until

pub spec fn are_clear_of(fixes: [Fix], period: LongPeriod) -> Bool {
  every fix in fixes { period.is_clear_of(fix.from, fix.until) }
}

// What a path pays to set a fix aside, as a negative log likelihood.
pub const skip_cost = 6.0

// The standard deviation of a fix's error, with an allowance for the map's and a road's width.
pub fn spread(fix: Fix) -> F64 { (0.7 * fix.accuracy).hypot(8.0) }

// Beyond this distance, it's cheaper to set a fix aside than to match it.
pub fn radius(fix: Fix) -> F64 { spread(fix) * (2.0 * skip_cost).sqrt() }

// The rider's progress is measured between these points, each the median of a fix and its
// neighbors. Otherwise a stray fix would lengthen the straight lines, and so excuse the detour to
// it.
pub fn steadied(fixes: [Fix], at: Size) -> Point {
  if at == 0 or at == fixes.size - 1 or not fixes[at].role.is_smoothed { return fixes[at].point }
  (before, fix, after) = (fixes[at - 1], fixes[at], fixes[at + 1])
  if max(fix.from - before.until, after.from - fix.until) > max_silence { return fix.point }
  earth.median(before.point, fix.point, after.point)
}

// A fix that's being gathered. Its samples are weighted by how accurate they say they are.
type Run { fix: Fix, weight: F64 }

fn Run.new(fix: Fix) -> Run { Run { fix, weight: weight_of(fix) } }

fn weight_of(fix: Fix) -> F64 { 1.0 / (fix.accuracy * fix.accuracy) }

fn Run.accepts(self, next: Fix) -> Bool {
  if not next.role.is_smoothed { return false }
  reach = @fix.role.stop_radius else max(min_spacing, 1.5 * next.accuracy)
  next.from - @fix.until <= max_silence and @fix.first.distance_to(next.point) < reach
}

// Errors among tall buildings last for many seconds, so more samples don't make a fix more
// accurate.
fn Run.add(edit self, next: Fix) {
  @weight += weight_of(next)
  samples = @fix.samples + 1
  share = if @fix.role.is_smoothed { weight_of(next) / @weight } else { 0.0 }
  @fix = Fix {
    point: @fix.point.toward(next.point, share),
    accuracy: (F64(samples) / @weight).sqrt(),
    from: @fix.from,
    until: next.until,
    first: @fix.first,
    last: next.last,
    samples,
    is_scattered: @fix.is_scattered or next.is_scattered,
    role: @fix.role,
  }
}

pub fn point_of(sample: Sample) -> Point {
  degree = F64(units_per_degree)
  earth.point(F64(sample.latitude) / degree, F64(sample.longitude) / degree)
}

// A reading is a fix of just one sample.
fn reading_of(sample: Sample) -> Fix {
  point = point_of(sample)
  Fix {
    point,
    accuracy: if sample.accuracy == 0 { assumed_accuracy } else { F64(sample.accuracy) },
    from: sample.second,
    until: sample.second,
    first: point,
    last: point,
  }
}

// With more seconds than this between a sample's two neighbors, the rider may really have been
// there.
const max_spike_seconds = 6

// A spike jumps away and straight back, faster than a rider could. It would cut a run in two.
fn is_spike(before: Fix, fix: Fix, after: Fix) -> Bool {
  // Turning a corner adds up to 0.41 of the straight line.
  corner = 0.45 * before.point.distance_to(after.point)
  fix.role.is_smoothed
    and after.from - before.until <= max_spike_seconds
    and earth.detour(before.point, fix.point, after.point) > max(fix.accuracy + 30.0, corner)
}

fn without_spikes(fixes: [Fix]) -> List<Fix> {
  claim every period: LongPeriod {
    if are_clear_of(fixes, period) { are_clear_of(result, period) }
  }

  var kept = List<Fix>()
  for at, fix in fixes {
    if 0 < at < fixes.size - 1 and is_spike(fixes[at - 1], fix, fixes[at + 1]) { continue }
    kept.push(fix)
  }

  kept
}

pub fn of(samples: [Sample]) -> List<Fix> {
  // No fix averages samples from both sides of a silence.
  claim every period: LongPeriod {
    if is_silent(samples, period) { are_clear_of(result, period) }
  }

  condense(readings_of(samples))
}

pub fn is_useful(sample: Sample) -> Bool { sample.accuracy <= worst_useful_accuracy }

pub fn readings_of(samples: [Sample]) -> List<Fix> {
  claim every period: LongPeriod {
    if is_silent(samples, period) { are_clear_of(result, period) }
  }

  samples.filter(is_useful).map(reading_of)
}

// The first and last samples stay on their own, since averaging them would shorten the trip.
pub fn condense(readings: [Fix]) -> List<Fix> {
  claim every period: LongPeriod {
    if are_clear_of(readings, period) { are_clear_of(result, period) }
  }

  singles = without_spikes(turns_back.marked(readings))
  if singles.size <= 2 { return singles }

  var fixes: List<Fix> = [singles[0]], run = Run.new(singles[1])
  for next in singles[2..singles.size - 1] {
    if run.accepts(next) {
      run.add(next)
    } else {
      fixes.push(run.fix)
      run = Run.new(next)
    }
  }

  fixes + [run.fix, singles[singles.size - 1]]
}
