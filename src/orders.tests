// Recordings that hold more than the ride that was paid for.
import ./checks { fare_check_of, is_about, is_within, labels, measure }
import ./report { FareCheck, Report, Verdict }
import ./town { grid, repeated, ride, sample, straight }
import ./trip { Order, Paid, Sample }

fn recording() -> List<Sample> { ride([(0, 0), (0, 800), (1200, 800), (1200, 0), (2000, 0)]) }

// The recording, less the samples after one second and before another.
fn without(after: Int, before: Int) -> List<Sample> {
  recording().filter(each => not (after < each.second < before))
}

// From (0, 800) to (1200, 0).
const the_order: Order = Order { pickup: 80, dropoff: 280 }
const paid: Paid = 2000

test "the ride to the passenger and the ride after don't count" {
  whole = measure(grid(), recording(), paid)
  expect is_about(whole, 3600, 40) and fare_check_of(whole).verdict == :under_ridden

  measured = measure(grid(), recording(), paid, the_order)
  expect is_within(measured.distance.observed, 2000, 40) and measured.distance.inferred == 0
  expect labels(measured.stretches) == ""
  expect measured.streets.map(street => street.name) == ["Row8", "Column12"]

  FareCheck { verdict, sure_distance, shortest_route } = fare_check_of(measured)
  expect is_within(sure_distance, 1890, 40)
    and is_within(shortest_route, 2000, 40)
    and verdict == :no_shortfall
  expect fare_check_of(measure(grid(), recording(), 1800, the_order)).verdict == :under_any_route
}

test "an order that lasts the whole recording changes nothing" {
  expect measure(grid(), recording(), paid, Order { pickup: 0, dropoff: 360 })
    == measure(grid(), recording(), paid)
}

test "a recording may hold several orders" {
  (pickup, dropoff, meters) = each((0, 80, 800), (80, 200, 1200), (200, 360, 1600))
  expect is_about(measure(grid(), recording(), paid, Order { pickup, dropoff }), meters, 40)
}

test "where the rider was outside the order changes nothing, even just beside its ends" {
  order = each(the_order, Order { pickup: 76, dropoff: 284 })
  var moved = recording()
  for edit each in moved {
    if not (80 <= each.second <= 280) { each.latitude += 4521 }  // 5 km north
  }

  expect measure(grid(), each(without(10, 70), moved), paid, order)
    == measure(grid(), recording(), paid, order)
}

test "a gap keeps the samples' clock, and its meters count from the pickup" {
  measured = measure(grid(), without(160, 230), paid, the_order)
  expect is_within(measured.distance.observed, 1300, 40)
    and is_within(measured.distance.inferred, 700, 40)
  expect labels(measured.stretches) == "gap 160-230"
    and is_within(measured.stretches[0].start, 800, 40)
  expect is_within(fare_check_of(measured).sure_distance, 1696, 40)
}

test "the time between an order's ends and its samples is uncovered, however short" {
  measured = measure(grid(), recording(), paid, Order { pickup: 79, dropoff: 283 })
  expect labels(measured.stretches) == "uncovered 79-80, uncovered 280-283"
  expect measured.stretches.map(each => each.start) == [0, measured.distance.total()]
  expect Report { ..measured, stretches: [] } == measure(grid(), recording(), paid, the_order)
}

test "a gap that spans an end isn't crossed, and over 30 seconds of that leaves the verdict open" {
  (samples, meters, uncovered, verdict) = each(
    (without(60, 110), 1700, "80-110", Verdict.no_shortfall),
    (without(60, 115), 1650, "80-115", Verdict.cannot_tell),
    (without(240, 300), 1600, "240-280", Verdict.cannot_tell),
  )

  measured = measure(grid(), samples, paid, the_order)
  expect is_within(measured.distance.observed, meters, 40) and measured.distance.inferred == 0
  expect labels(measured.stretches) == "uncovered {uncovered}"
    and fare_check_of(measured).verdict == verdict
}

test "an order that outlasts the recording says so" {
  order = Order { pickup: 0, dropoff: 0xffff_ffff }
  measured = measure(grid(), ride(straight, from_second: 100), paid, order)
  expect labels(measured.stretches) == "uncovered 0-100, uncovered 300-4294967295"
  expect fare_check_of(measured).verdict == :cannot_tell
}

test "a wrong first sample of an order is set aside, and reported once" {
  (pickup, second, uncovered) = each((80, 80, "80-80"), (78, 80, "78-80"), (77, 78, "77-80"))
  samples = (recording()[..16] + [sample(second, 0.0, 500.0)]) + recording()[16..]
  measured = measure(grid(), samples, paid, Order { pickup, dropoff: 280 })
  expect is_about(measured, 2000, 40) and labels(measured.stretches) == "uncovered {uncovered}"
}

test "an order that turns back to where it began counts both ways" {
  samples = ride([(0, 0), (1500, 0), (1000, 0), (2000, 0)])
  measured = measure(grid(), samples, 500, Order { pickup: 100, dropoff: 200 })
  expect is_about(measured, 1000) and measured.distance.inferred == 0
  expect measured.stretches.is_empty()

  checked = fare_check_of(measured)
  expect checked.shortest_route < 50 and checked.verdict == :under_ridden
}

test "an order may begin and end among the repeats of a position" {
  (pickup, dropoff, meters, weak) = each((55, 155, 1000, ""), (59, 151, 900, "uncovered 59-60"))
  measured = measure(grid(), repeated(ride(straight, 10), 10), order: Order { pickup, dropoff })
  expect is_about(measured, meters) and measured.distance.inferred == 0
  expect labels(measured.stretches) == weak
}

test "an order needs two samples, and those at its very ends count" {
  (pickup, dropoff, has_two) =
    each((80, 85, true), (80, 84, false), (81, 85, false), (81, 84, false), (400, 500, false))

  expect (report.measure(grid(), recording(), order: Order { pickup, dropoff }) is not none)
    == has_two
}
