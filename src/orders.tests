// Recordings that hold more than the ride that was paid for.
import ./report { FareCheck, Report }
import ./town { grid, ride, sample }
import ./trip { Order, Paid, Sample }

fn recording() -> List<Sample> { ride([(0, 0), (0, 800), (1200, 800), (1200, 0), (2000, 0)]) }

// The recording, less the samples after one second and before another.
fn without(after: Int, before: Int) -> List<Sample> {
  recording().filter(each => not (after < each.second < before))
}

// From (0, 800) to (1200, 0).
const the_order: Order = Order { pickup: 80, dropoff: 280 }

fn measure(samples: [Sample], order: Order?, paid: Paid = 2000) -> Report {
  report.measure(grid(), samples, paid, order) else panic("nothing was matched")
}

fn check(measured: Report) -> FareCheck {
  measured.fare_check else panic("a paid distance gets a verdict")
}

fn weak(measured: Report) -> Text {
  measured.stretches.map(s => "{s.weakness.name} {s.from}-{s.until}").join(", ")
}

fn is_about(meters: Int, expected: Int) -> Bool { (meters - expected).abs() <= 40 }

test "the ride to the passenger and the ride after don't count" {
  whole = measure(recording(), none)
  expect is_about(whole.distance.total(), 3600) and check(whole).verdict.code == 2

  measured = measure(recording(), the_order)
  expect is_about(measured.distance.observed, 2000) and measured.distance.inferred == 0
  expect weak(measured) == ""
  expect measured.streets.map(street => street.name) == ["Row8", "Column12"]

  FareCheck { verdict, sure_distance, shortest_route } = check(measured)
  expect is_about(sure_distance, 1890) and is_about(shortest_route, 2000) and verdict.code == 4
  expect check(measure(recording(), the_order, 1800)).verdict.code == 1
}

test "an order that lasts the whole recording changes nothing" {
  expect measure(recording(), Order { pickup: 0, dropoff: 360 }) == measure(recording(), none)
}

test "a recording may hold several orders" {
  (pickup, dropoff, meters) = each((0, 80, 800), (80, 200, 1200), (200, 360, 1600))
  expect is_about(measure(recording(), Order { pickup, dropoff }).distance.total(), meters)
}

test "where the rider was outside the order changes nothing, even just beside its ends" {
  order = each(the_order, Order { pickup: 76, dropoff: 284 })
  var moved = recording()
  for edit each in moved {
    if not (80 <= each.second <= 280) { each.latitude += 4521 }  // 5 km north
  }

  expect measure(each(without(10, 70), moved), order) == measure(recording(), order)
}

test "a gap keeps the samples' clock, and its meters count from the pickup" {
  measured = measure(without(160, 230), the_order)
  expect is_about(measured.distance.observed, 1300) and is_about(measured.distance.inferred, 700)
  expect weak(measured) == "gap 160-230" and is_about(measured.stretches[0].start, 800)
  expect is_about(check(measured).sure_distance, 1696)
}

test "the time between an order's ends and its samples is uncovered, however short" {
  measured = measure(recording(), Order { pickup: 79, dropoff: 283 })
  expect weak(measured) == "uncovered 79-80, uncovered 280-283"
  expect measured.stretches.map(each => each.start) == [0, measured.distance.total()]
  expect Report { ..measured, stretches: [] } == measure(recording(), the_order)
}

test "a gap that spans an end isn't crossed, and over 30 seconds of that leaves the verdict open" {
  (samples, meters, uncovered, code) = each(
    (without(60, 110), 1700, "80-110", 4),
    (without(60, 115), 1650, "80-115", 3),
    (without(240, 300), 1600, "240-280", 3),
  )

  measured = measure(samples, the_order)
  expect is_about(measured.distance.observed, meters) and measured.distance.inferred == 0
  expect weak(measured) == "uncovered {uncovered}" and check(measured).verdict.code == code
}

test "an order that outlasts the recording says so" {
  measured =
    measure(ride([(0, 0), (2000, 0)], from_second: 100), Order { pickup: 0, dropoff: 0xffff_ffff })
  expect weak(measured) == "uncovered 0-100, uncovered 300-4294967295"
  expect check(measured).verdict.code == 3
}

test "a wrong first sample of an order is set aside, and reported once" {
  (pickup, second, uncovered) = each((80, 80, "80-80"), (78, 80, "78-80"), (77, 78, "77-80"))
  samples = (recording()[..16] + [sample(second, 0.0, 500.0)]) + recording()[16..]
  measured = measure(samples, Order { pickup, dropoff: 280 })
  expect is_about(measured.distance.total(), 2000) and weak(measured) == "uncovered {uncovered}"
}

test "an order needs two samples, and those at its very ends count" {
  (pickup, dropoff, has_two) =
    each((80, 85, true), (80, 84, false), (81, 85, false), (81, 84, false), (400, 500, false))

  expect (report.measure(grid(), recording(), order: Order { pickup, dropoff }) is not none)
    == has_two
}
