// Finds where samples scatter more than the phone admits, and works out how poor they really are.
//
// That takes two signs. The samples wobble, so that each is far from the line between its
// neighbors, but so do those of a ride that twists through alleys. They also miss the path that was
// matched when the phone was believed, but so does a smooth drift. Only scatter does both.
import ./fixes { Fix, are_clear_of, max_silence, radius, worst_useful_accuracy }
import ./matcher { Match }
import ./trip { LongPeriod, Sample, is_silent }

// The numbers in this module were tuned on the rides in test/accuracy.py, and on simulated waits.
const max_excess = 28.0         // Any more meters over a tolerance count as this many.
const change_cost = 3.25        // the score that it takes to begin or end a stretch
const max_strays = 3            // So few misses aren't scatter, and the matcher sets them aside.
const accuracy_per_meter = 1.9  // of a stretch's median scatter

// Samples that are closer in time than this share most of their error, so they add little evidence.
const sample_seconds = 5

// The meters that a phone admits to. Even the best samples get an allowance for the map.
fn tolerance_of(reading: Fix) -> F64 { max(9.0 + 0.3 * reading.accuracy, 0.9 * reading.accuracy) }

// A path can come close to a wait's samples by circling, so a miss counts for more at a sample that
// doubles back, as those often do. Between sparse samples a rider has time to do so too.
fn doubling_error(wobble: F64, miss: F64, is_sparse: Bool) -> F64 {
  factor = if not is_sparse { 3.0 } else if miss > 9.0 { 2.2 } else { 1.0 }
  max(miss, min(wobble, factor * miss))
}

// What one sample shows. `scatter` is in meters. A score is positive if it's more than the phone
// admits.
data Clue { wobble_score: F64, miss_score: F64, scatter: F64 }

// `elapsed` is the time since the reading before, and `miss` is the distance from the path, or none
// if the rider had left the open ways.
fn clue_of(here: Fix, elapsed: Int, miss: F64?, neighbors: [Fix]) -> Clue? {
  apart = sample_seconds - 1
  before =
    try neighbors.get(neighbors.partition_point(other => other.from <= here.from - apart) - 1)
  after = try neighbors.get(neighbors.partition_point(other => other.from < here.from + apart))
  if max(here.from - before.from, after.from - here.from) > max_silence { return none }
  seconds = after.from - before.from
  expected = before.point.toward(after.point, F64(here.from - before.from) / F64(seconds))
  wobble = here.point.distance_to(expected)
  is_sparse = elapsed > sample_seconds + 1
  doubles_back = wobble > 0.7 * before.point.distance_to(after.point)
  error = if doubles_back { doubling_error(wobble, miss else wobble, is_sparse) } else { try miss }
  tolerance = tolerance_of(here)
  weight = F64(min(elapsed, sample_seconds)) / F64(sample_seconds)
  Clue {
    wobble_score: weight * min(wobble - tolerance, max_excess) / tolerance,
    miss_score: weight * min(error - tolerance, max_excess) / tolerance,

    // Most of the wobble of sparse samples is the ride's own.
    scatter: if is_sparse and not doubles_back { min(wobble, 2.0 * error) } else { wobble },
  }
}

fn clues_of(readings: [Fix], trip_fixes: [Fix], found: Match) -> List<Clue?> {
  // A fix that was set aside was missed by at least its radius.
  var misses: List<F64?> = List.filled_by(trip_fixes.size, fix => {
    if found.courses[fix] is :lost { none } else { some(radius(trip_fixes[fix])) }
  })

  var is_stray = found.courses.map(course => course is not :lost)
  for anchor in found.anchors {
    misses[anchor.fix] = anchor.miss
    is_stray[anchor.fix] = false
  }

  // A stray would make the good samples on either side of it seem to wobble.
  neighbors = readings.filter(reading => not is_stray[find_fix(reading, trip_fixes)])
  List.filled_by(readings.size, at => {
    (here, previous) = (readings[at], try readings.get(at - 1))
    fix = find_fix(here, trip_fixes)

    // A spike is in no fix at all, so it was set aside too.
    is_spike = here.point.distance_to(trip_fixes[fix].point) > radius(here)
    miss = if is_spike { some(radius(here)) } else { misses[fix] }
    clue_of(here, here.from - previous.from, miss, neighbors)
  })
}

// Returns the position of the fix that a reading went into, or of the next if it was dropped.
fn find_fix(reading: Fix, trip_fixes: [Fix]) -> Size {
  trip_fixes.partition_point(fix => fix.until < reading.from)
}

// Returns the stretches, as ranges of positions, that make the sum of their scores the greatest.
// Each pays `change_cost` for either end, or `edge_cost` if that's an end of all the scores.
fn best_stretches(scores: [F64], edge_cost: F64) -> List<(Size, Size)> {
  // For each position, how much better it is to be in a stretch there than not, judged so far.
  var leads = List<F64>(), lead = -edge_cost
  for score in scores {
    lead = lead.clamp(-change_cost, change_cost) + score
    leads.push(lead)
  }

  var stretches = List<(Size, Size)>(), end: Size? = none
  if lead > edge_cost { end = scores.size }
  for at in reverse 0..scores.size {
    if end is none and leads[at] > change_cost { end = at + 1 }
    if end is some(until) and leads[at] < -change_cost {
      stretches.push((at + 1, until))
      end = none
    }
  }

  if end is some(until) { stretches.push((0, until)) }
  stretches.reversed()
}

// Gives a stretch's readings the accuracy that its clues show, unless they admit to it already.
fn correct(edit readings: [Fix], clues: [Clue]) {
  claim every at, reading in readings {
    reading.from == (old readings)[at].from and reading.until == (old readings)[at].until
  }

  if clues.count(clue => clue.miss_score > 0.0) <= max_strays { return }
  median = clues.sorted_by(clue => clue.scatter)[clues.size / 2].scatter

  // The matcher isn't built for any worse, and would search much of the map for each fix.
  accuracy = min(accuracy_per_meter * median, F64(worst_useful_accuracy))
  for edit reading in readings {
    if reading.accuracy < accuracy { reading = Fix { ..reading, accuracy, is_scattered: true } }
  }
}

// Returns none if the phone can be believed. `found` is the match of `trip_fixes`, which are those
// of the samples as they came.
pub fn corrected_fixes(samples: [Sample], trip_fixes: [Fix], found: Match) -> List<Fix>? {
  claim every period: LongPeriod {
    if result is some(corrected) and is_silent(samples, period) { are_clear_of(corrected, period) }
  }

  var readings = fixes.readings_of(samples)
  clues = clues_of(readings, trip_fixes, found)
  wobbles = clues.map(clue => clue?.wobble_score else 0.0)
  misses = clues.map(clue => clue?.miss_score else 0.0)

  // A stretch of wobbles has paid for its ends, so one of misses inside it may share them for free.
  for (start, end) in best_stretches(wobbles, change_cost / 2.0) {
    for inner in best_stretches(misses[start..end], 0.0) {
      (from, until) = (start + inner.0, start + inner.1)
      correct(edit readings[from..until], clues[from..until].filter_map(clue => clue))
    }
  }

  if readings.any(reading => reading.is_scattered) { fixes.condense(readings) } else { none }
}
