// Scatter isn't counted as riding, whatever the phone says of its accuracy, and real turns are.
import ./report { Report }
import ./town { Spot, Town, ride, sample }
import ./trip { Sample }

// A street every 60 m, from 0 to 1,200 east and from -120 to 120 north.
fn measure_on_grid(samples: [Sample]) -> Report {
  var map = Town.new()
  for row in -2..=2 {
    map.street("Row", List.filled_by(21, i => (60 * i, 60 * row)))
  }

  for column in 0..=20 {
    map.street("Column", List.filled_by(5, i => (60 * column, 60 * i - 120)))
  }

  report.measure(map.roads(), samples) else panic("nothing was matched")
}

// Rides east for 1,200 m with a wait from second 60, at 600 m. `errors` has one for each sample of
// it.
fn ride_with_wait(errors: [(F64, F64)], every_seconds: Int, accuracy: u8) -> List<Sample> {
  var samples = ride([(0, 0), (600, 0)], every_seconds, accuracy: accuracy)
  for at, (east, north) in errors {
    samples.push(sample(60 + every_seconds * (at + 1), 600.0 + east, north, accuracy))
  }

  end = 60 + every_seconds * (errors.size + 1)
  samples + ride([(600, 0), (1200, 0)], every_seconds, end, accuracy: accuracy)
}

// Expects one noisy stretch and no other, whose ends are within 15 s of these.
fn expect_noisy(measured: Report, from: Int, until: Int) {
  expect measured.stretches.map(stretch => stretch.weakness) == [:noisy]
  expect (measured.stretches[0].from - from).abs() <= 15
  expect (measured.stretches[0].until - until).abs() <= 15
}

test "ten minutes of scatter add nothing, if the accuracy is unknown or too hopeful" {
  errors = List.filled_by(119, at => (30.0 * F64(at + 1).sin(), 30.0 * F64((at + 1).pow(2)).cos()))
  measured = measure_on_grid(ride_with_wait(errors, 5, each(0, 10)))
  expect 1140 <= measured.distance.total() <= 1260
  expect_noisy(measured, 60, 660)
}

// Goes east from (0, 0), by turns on that street and on the one 60 m north of it.
fn twists(count: Int) -> List<Spot> {
  var spots: List<Spot> = [(0, 0)]
  for east in 0..120 * count by 120 {
    spots += [(east + 60, 0), (east + 60, 60), (east + 120, 60), (east + 120, 0)]
  }

  spots
}

test "good samples of a ride that twists keep their length" {
  measured = measure_on_grid(ride(twists(10), speed: 6, accuracy: each(5, 0)))
  expect 2340 <= measured.distance.total() <= 2460
  expect measured.stretches.all(stretch => stretch.weakness != :noisy)
}
