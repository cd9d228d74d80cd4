// A wrong position at either end of a trip adds nothing, and the rider is told what's left out.
import ./report { Report }
import ./town { Town, ride, sample }
import ./trip { Sample }

// A street every 100 m, from -500 to 2,500 east and from -800 to 800 north.
fn measure_on_grid(samples: [Sample]) -> Report {
  var map = Town.new()
  for row in -8..=8 {
    map.street("Row", List.filled_by(31, i => (100 * i - 500, 100 * row)))
  }

  for column in -5..=25 {
    map.street("Column", List.filled_by(17, i => (100 * column, 100 * i - 800)))
  }

  report.measure(map.roads(), samples) else panic("nothing was matched")
}

fn straight_ride(every_seconds: Int = 5) -> List<Sample> {
  ride([(0, 0), (2000, 0)], every_seconds, speed: 8)
}

// `weak` lists the weak stretches, as in "uncovered 0-5".
fn expect_report(measured: Report, meters: Int, weak: Str) {
  expect (measured.distance.total() - meters).abs() <= 30
  expect measured.stretches.map(s => "{s.weakness.name} {s.from}-{s.until}").join(", ") == weak
}

test "a first sample from a few streets away is set aside" {
  (every_seconds, east, north, accuracy) =
    each((5, 0.0, 200.0, 20), (5, -200.0, 0.0, 20), (15, 0.0, 400.0, 5), (30, 0.0, 600.0, 5))

  var samples = straight_ride(every_seconds)
  samples[0] = sample(0, east, north, u8(accuracy))
  expect_report(measure_on_grid(samples), 2000 - 8 * every_seconds, "uncovered 0-{every_seconds}")
}

test "so is a last sample" {
  var samples = straight_ride()
  samples[50] = sample(250, 2000.0, 200.0, 20)
  expect_report(measure_on_grid(samples), 1960, "uncovered 245-250")
}

test "a ride that's fast all the way keeps its ends, and so does a trip of two samples" {
  expect_report(measure_on_grid(ride([(0, 0), (2000, 0)], each(5, 20), speed: 20)), 2000, "")
  expect_report(measure_on_grid([sample(0, 0.0, 0.0), sample(20, 400.0, 0.0)]), 400, "")
}

test "a start at an ordinary speed is kept, however slow the rest is" {
  samples = [sample(0, 0.0, 0.0)] + ride([(300, 0), (900, 0)], 30, from_second: 30, speed: 2)
  expect_report(measure_on_grid(samples), 900, "")
}
