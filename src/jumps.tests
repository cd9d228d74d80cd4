// A few samples that jump away from a ride add nothing, and a real way around a block still counts.
import ./report { Report }
import ./town { Spot, grid, ride }
import ./trip { Sample }

const straight: List<Spot> = [(0, 0), (2000, 0)]

fn measure(samples: [Sample]) -> Report {
  report.measure(grid(), samples, 2000) else panic("nothing was matched")
}

fn is_about(measured: Report, meters: Int) -> Bool {
  (measured.distance.total() - meters).abs() <= 50
}

fn is_weak(measured: Report, from: Int, until: Int) -> Bool {
  measured.stretches.any(stretch => stretch.from < from and until < stretch.until)
}

// Moves the samples from one second to another, both included, to the north.
fn moved(take samples: List<Sample>, from: Int, until: Int, north: Int) -> List<Sample> {
  for edit each in samples {
    if from <= each.second <= until { each.latitude += north * 100_000 / 110_587 }
  }

  samples
}

test "one to three samples that jump add nothing, and the rider is told" {
  (every_seconds, from, until, north) = each(
    (5, 100, 110, 200),
    (5, 100, 105, 100),
    (10, 100, 100, 60),
    (15, 105, 105, 100),
    (30, 90, 90, 200),
  )

  measured = measure(moved(ride(straight, every_seconds), from, until, north))
  expect is_about(measured, 2000) and is_weak(measured, from, until)
  expect measured.fare_check?.verdict == :no_shortfall
}

test "a real ride around a block counts, however fast it steadily is" {
  (speed, every_seconds) = each((10, 5), (10, 10), (10, 15), (20, 5), (20, 10))
  spots: List<Spot> = [(0, 0), (900, 0), (900, 100), (1100, 100), (1100, 0), (2000, 0)]
  measured = measure(ride(spots, every_seconds, speed: speed))
  expect is_about(measured, 2200) and measured.stretches.is_empty()
}
