// A turn back counts where the samples plainly show it, and a wait is never taken for one.
import ./report { Report }
import ./roads { Roads }
import ./town { Spot, Town, grid, ride, sample }
import ./trip { Paid, Sample }

// A street, with a dead end that runs north from (1000, 0).
fn lane_map(length: Int) -> Roads {
  var map = Town.new()
  map.street("Raya", [(0, 0), (1000, 0), (2000, 0)])
  map.street("Buntu", [(1000, 0), (1000, length)])
  map.roads()
}

fn up_the_lane(length: Int) -> List<Spot> {
  [(0, 0), (1000, 0), (1000, length), (1000, 0), (2000, 0)]
}

fn measure(roads: Roads, samples: [Sample], paid: Paid? = none) -> Report {
  report.measure(roads, samples, paid) else panic("nothing was matched")
}

fn is_about(measured: Report, meters: Int) -> Bool {
  (measured.distance.total() - meters).abs() <= 50
}

test "a ride up a dead end and back counts to its tip" {
  (length, speed) = each((50, 5), (500, 8))
  samples = ride(up_the_lane(length), 1, speed: speed)
  expect is_about(measure(lane_map(length), samples), 2000 + 2 * length)
}

test "so does going back along a street" {
  measured = measure(grid(), ride([(0, 0), (1050, 0), (950, 0), (2000, 0)], 1), 2000)
  expect is_about(measured, 2200) and measured.fare_check?.verdict == :under_ridden
}

// Rides along Raya, with a wait at the lane's mouth. `error` is that of each second of the wait.
fn expect_wait_adds_nothing(seconds: Int, error: fn(F64) -> (F64, F64)) {
  var samples = ride([(0, 0), (1000, 0)], 1, speed: 5)
  for second in 1..seconds {
    (east, north) = error(F64(second))
    samples.push(sample(200 + second, 1000.0 + east, north))
  }

  measured = measure(lane_map(50), samples + ride([(1000, 0), (2000, 0)], 1, 200 + seconds, 5))
  expect is_about(measured, 2000) and measured.path.all(section => section.way == 1)
}

test "a wait at the mouth of a dead end doesn't enter it" {
  expect_wait_adds_nothing(120, k => (10.0 * k.sin(), 10.0 * (k * k).cos()))
}
