import ./town { sample }

fn spans(samples: [Sample]) -> List<(Int, Int)> {
  of(samples).map(fix => (Int(fix.from), Int(fix.until)))
}

test "a wait becomes one fix, in the middle of its samples" {
  samples =
    List.filled_by(62, second => sample(second, if second % 2 == 0 { 8.0 } else { -8.0 }, 0.0))
  expect spans(samples) == [(0, 0), (1, 60), (61, 61)]
  expect of(samples)[1].point.distance_to(town.point((0, 0))) < 1.0
}

test "a spike doesn't cut a wait in two" {
  samples = List.filled_by(12, second => sample(second, if second == 5 { 90.0 } else { 0.0 }, 0.0))
  expect spans(samples) == [(0, 0), (1, 10), (11, 11)]
}

test "a corner isn't a spike, however fast it's taken" {
  samples = [(-66.0, 0.0), (0.0, 0.0), (0.0, 66.0)]
  expect of(List.filled_by(3, at => sample(3 * at, samples[at].0, samples[at].1))).size == 3
}

test "samples that show movement stay apart" {
  samples = List.filled_by(4, i => sample(5 * i, 30.0 * F64(i), 0.0))
  expect spans(samples) == [(0, 0), (5, 5), (10, 10), (15, 15)]
}

test "a wait is split at a silence of over 30 seconds" {
  samples = [0, 1, 31, 62, 63, 64].map(second => sample(second, 0.0, 0.0))
  expect spans(samples) == [(0, 0), (1, 31), (62, 63), (64, 64)]
}

test "a sample from a cell tower is left out, and doesn't fill a silence" {
  samples = [(0, 5), (1, 5), (21, 101), (41, 100), (42, 0)].map(
    ((second, accuracy)) => sample(second, 0.0, 0.0, u8(accuracy))
  )
  expect spans(samples) == [(0, 0), (1, 1), (41, 41), (42, 42)]
}

test "no fix hides a gap" (steps: List<(u8, i8, u8)>) {
  var samples = List<Sample>(), second = 0
  for (elapsed, east, accuracy) in steps {
    second += elapsed % 40
    samples.push(sample(second, F64(east) / 4.0, 0.0, accuracy))
  }

  for fix in of(samples) {
    inside = samples.filter(each => fix.from <= each.second <= fix.until and each.accuracy <= 100)
    for at in 1..inside.size { expect inside[at].second - inside[at - 1].second <= 30 }
  }
}
