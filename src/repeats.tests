// A position that's logged again is no news of where the rider is, unless the rider is waiting.
import ./checks { is_about, labels, measure }
import ./fixes
import ./report { Report }
import ./town { Spot, grid, repeated, ride, straight }
import ./trip { Sample }

const zigzag: List<Spot> = [
  (0, 0),
  (300, 0),
  (300, 300),
  (600, 300),
  (600, 0),
  (900, 0),
  (900, 300),
  (1200, 300),
]

test "a phone that repeats each position until the next keeps the whole ride" {
  interval = each(10, 15, 30)
  measured = measure(grid(), repeated(ride(zigzag, interval), interval), 1500)
  expect is_about(measured, 2100) and measured.stretches.is_empty()
  expect measured.fare_check?.verdict == :under_ridden
}

test "and so does a short ride" {
  measured = measure(grid(), repeated(ride([(0, 0), (600, 0)], 15), 15), 450)
  expect is_about(measured, 600) and measured.fare_check?.verdict == :under_any_route
}

test "a real wait at one position is neither a gap nor uncovered" {
  samples = ride([(0, 0), (1000, 0)], 1) + ride([(1000, 0), (2000, 0)], 1, from_second: 220)
  measured = measure(grid(), repeated(samples, 121), 2000)
  expect is_about(measured, 2000) and measured.stretches.is_empty()
  expect measured.fare_check?.verdict == :no_shortfall
}

// A ride over the grid that goes east, and north or south, by turns.
type Ride { blocks: [i8; 6], speed: Int where 2 <= it <= 20 }

fn Ride.spots(self) -> List<Spot> {
  var spots: List<Spot> = [(0, 0)]
  for count in @blocks {
    (east, north) = spots[spots.size - 1]
    turn = east + 100 + 100 * Int(count).floor_mod(3)
    spots += [(turn, north), (turn, 100 * (Int(count) % 4))]
  }

  spots.dedup()
  spots
}

// The seconds that a phone takes to get its next position.
type Interval = Int where 2 <= it <= 30

// Keeps the first sample, and one after each of the intervals in turn.
fn thinned(samples: [Sample], intervals: [Int]) -> List<Sample> {
  var kept: List<Sample> = [samples[0]]
  for each in samples {
    if each.second - kept[kept.size - 1].second >= intervals[kept.size % intervals.size] {
      kept.push(each)
    }
  }

  kept
}

test "any ride gets the same report whether or not its positions are logged again" (
  route: Ride,
  intervals: [Interval; 3],
  last_seconds: Interval,
) {
  samples = ride(route.spots(), 1, speed: route.speed)
  once = thinned(samples, intervals.map(seconds => Int(seconds)))
  if once.size < 3 { return }

  (plain, again) =
    (measure(grid(), once, 1000), measure(grid(), repeated(once, last_seconds), 1000))
  expect again.path == plain.path

  // If the last position is set aside, then its repeats are uncovered too.
  expect again == plain or plain.stretches.any(stretch => stretch.weakness == :uncovered)
}

// A wait on the way from (0, 0) to (2000, 0), or at either end.
type Stop {
  interval: Int where 1 <= it <= 30,
  speed: Int where 2 <= it <= 13,  // Over 50 km/h, an end may be set aside.
  blocks_before: Int where 0 <= it <= 20,
  seconds: Int where 1 <= it <= 400,
}

test "any real wait is observed, however often the phone gets a position" (stop: Stop) {
  spot: Spot = (100 * stop.blocks_before, 0)
  before = ride([(0, 0), spot], 1, speed: stop.speed)
  after = ride([spot, (2000, 0)], 1, before.size + stop.seconds, stop.speed)
  once = thinned(repeated(before + after, stop.interval), [stop.interval])
  measured = measure(grid(), each(once, repeated(once, stop.interval)))
  expect is_about(measured, 2000) and measured.stretches.is_empty()
}

// Puts each sample after one second and before another where the rider was at the first.
fn frozen(samples: [Sample], after: Int, before: Int) -> List<Sample> {
  stuck = samples.last_where(each => each.second <= after) else panic("the ride has begun")
  samples.map(each => if after < each.second < before {
    Sample { ..stuck, second: each.second }
  } else {
    each
  })
}

// Describes the gaps and the uncovered stretches, as in "gap 20-60".
fn missing(measured: Report) -> Text {
  labels(measured.stretches.filter(each => each.weakness is :gap | :uncovered))
}

test "a position that freezes until the last sample leaves all of that time uncovered" {
  from = each(0, 100)
  measured = measure(grid(), frozen(ride(straight, each(1, 5)), from, 200), 1000)
  expect is_about(measured, 10 * from) and missing(measured) == "uncovered {from}-200"
  expect measured.fare_check?.verdict == :cannot_tell
}

// The position freezes at a sample, and stays for `seconds`, or until the last one.
type Freeze {
  every_seconds: Int where 1 <= it <= 15,
  speed: Int where 3 <= it <= 13,
  percent_before: Int where 0 <= it <= 90,
  seconds: Int where 31 <= it <= 700,
}

test "any time that a position is frozen is reported whole, as a gap or as uncovered" (
  freeze: Freeze,
) {
  samples = ride(straight, freeze.every_seconds, speed: freeze.speed)
  from = samples[samples.size * freeze.percent_before / 100].second
  end = samples[samples.size - 1].second
  until = samples.first_where(each => each.second >= from + freeze.seconds)?.second else end
  measured = measure(grid(), frozen(samples, from, until))

  // A rider who gets no farther than this may really have waited, and then ridden on in time.
  lost = freeze.speed * (until - from)
  if lost <= max(80, max(15, 2 * freeze.speed) * freeze.every_seconds) { return }

  if missing(measured) == "uncovered {from}-{end}" {
    expect until == end and is_about(measured, freeze.speed * from)
  } else {
    expect missing(measured) == "gap {from}-{until}" and is_about(measured, 2000)
  }
}

test "any ride on a phone that takes over 30 seconds for a position is inferred, repeats or not" (
  route: Ride,
  extra: Interval,
) {
  interval = 30 + extra
  once = thinned(ride(route.spots(), 1, speed: route.speed), [interval])

  // Positions that are any closer could be those of a wait.
  points = fixes.readings_of(once).map(reading => reading.point)
  if once.size < 3 or any at in 1..once.size { points[at - 1].distance_to(points[at]) <= 75.0 } {
    return
  }

  // The last position's repeats are a wait, which is part of the minute that a jump is judged by.
  with_wait = once[..once.size - 1] + repeated(once.last_items(1), interval)
  measured = measure(grid(), repeated(once, interval))
  expect measured == measure(grid(), with_wait)
  expect measured.distance.observed <= measure(grid(), once).distance.observed + 15
}
