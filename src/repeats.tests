// A position that's logged again is no news of where the rider is, unless the rider is waiting.
import ./report { Report }
import ./town { Spot, grid, ride }
import ./trip { Paid, Sample }

const zigzag: List<Spot> = [
  (0, 0),
  (300, 0),
  (300, 300),
  (600, 300),
  (600, 0),
  (900, 0),
  (900, 300),
  (1200, 300),
]

fn measure(samples: [Sample], paid: Paid? = none) -> Report {
  report.measure(grid(), samples, paid) else panic("nothing was matched")
}

fn is_about(measured: Report, meters: Int) -> Bool {
  (measured.distance.total() - meters).abs() <= 50
}

// Logs each position every second until the next comes, and the last for `last_seconds`.
fn repeated(samples: [Sample], last_seconds: Int) -> List<Sample> {
  var logged = List<Sample>()
  for at, each in samples {
    until = samples.get(at + 1)?.second else (each.second + last_seconds)
    for second in each.second..until { logged.push(Sample { ..each, second }) }
  }

  logged
}

test "a phone that repeats each position until the next keeps the whole ride" {
  interval = each(10, 15, 30)
  measured = measure(repeated(ride(zigzag, interval), interval), 1500)
  expect is_about(measured, 2100) and measured.stretches.is_empty()
  expect measured.fare_check?.verdict == :under_ridden
}

test "and so does a short ride" {
  measured = measure(repeated(ride([(0, 0), (600, 0)], 15), 15), 450)
  expect is_about(measured, 600) and measured.fare_check?.verdict == :under_any_route
}

test "a real wait at one position is neither a gap nor uncovered" {
  samples = ride([(0, 0), (1000, 0)], 1) + ride([(1000, 0), (2000, 0)], 1, from_second: 220)
  measured = measure(repeated(samples, 121), 2000)
  expect is_about(measured, 2000) and measured.stretches.is_empty()
  expect measured.fare_check?.verdict == :no_shortfall
}
