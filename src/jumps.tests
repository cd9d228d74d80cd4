// A few samples that jump away from a ride add nothing, and a real way around a block still counts.
import ./checks { is_about, labels, measure }
import ./report { Report }
import ./town { Spot, grid, moved, repeated, ride, straight }

fn is_weak(measured: Report, from: Int, until: Int) -> Bool {
  measured.stretches.any(stretch => stretch.from < from and until < stretch.until)
}

test "one to three samples that jump add nothing, and the rider is told" {
  (every_seconds, from, until, north) = each(
    (5, 100, 110, 200),
    (5, 100, 105, 100),
    (10, 100, 100, 60),
    (15, 105, 105, 100),
    (30, 90, 90, 200),
  )

  measured = measure(grid(), moved(ride(straight, every_seconds), from, until, north), 2000)
  expect is_about(measured, 2000) and is_weak(measured, from, until)
  expect measured.fare_check?.verdict == :no_shortfall
}

test "a jump is set aside even if the matcher would rather lose the good sample before it" {
  measured = measure(grid(), moved(ride(straight, 17, speed: 2), 34, 68, 486), 2000)
  expect is_about(measured, 2000) and is_weak(measured, 34, 68)
}

test "a jump is set aside however often it's logged" {
  measured = measure(grid(), repeated(moved(ride(straight, 10), 100, 100, 100), 10), 2000)
  expect is_about(measured, 2000) and measured.distance.inferred == 0
  expect labels(measured.stretches) == "strays 90-110"
  expect measured.fare_check?.verdict == :no_shortfall
}

test "a jump and two wrong ends are all set aside" {
  wrong_ends = moved(moved(ride(straight), 0, 0, 200), 200, 200, 200)
  measured = measure(grid(), moved(wrong_ends, 100, 105, 100), 2000)
  expect is_about(measured, 1900) and measured.distance.inferred == 0
  expect labels(measured.stretches) == "uncovered 0-5, strays 95-110, uncovered 195-200"
  expect measured.fare_check?.verdict == :no_shortfall
}

test "four samples aren't a jump" {
  measured = measure(grid(), moved(ride(straight), 100, 115, 100), 2000)
  expect is_about(measured, 2200) and measured.distance.inferred == 0
  expect measured.stretches.is_empty() and measured.fare_check?.verdict == :under_ridden
}

test "a real ride around a block counts, however fast it steadily is" {
  (speed, every_seconds) = each((10, 5), (10, 10), (10, 15), (20, 5), (20, 10))
  spots: List<Spot> = [(0, 0), (900, 0), (900, 100), (1100, 100), (1100, 0), (2000, 0)]
  measured = measure(grid(), ride(spots, every_seconds, speed: speed), 2000)
  expect is_about(measured, 2200) and measured.stretches.is_empty()
}

// Some samples in a row are moved, anywhere from the second sample to the last but one.
type Leap {
  speed: Int where 2 <= it <= 16,
  every_seconds: Int where 1 <= it <= 30,
  count: Int where 1 <= it <= 3,
  percent_before: Int where 0 <= it <= 100,
  north: Int where -500 <= it <= 500,
}

test "any jump adds nothing and is reported, unless the rule believes it" (leap: Leap) {
  samples = ride(straight, leap.every_seconds, speed: leap.speed)
  first = 1 + (samples.size - 2 - leap.count) * leap.percent_before / 100
  (from, until) = (samples[first].second, samples[first + leap.count - 1].second)
  measured = measure(grid(), moved(samples, from, until, leap.north), 2000)
  expect measured.distance.total() >= 1950 or not measured.stretches.is_empty()

  // The rule from NOTES.md, with a tenth to spare for where the samples are placed on the path.
  added = measured.distance.total() - 2000
  seconds = samples[first + leap.count].second - samples[first - 1].second
  speed = F64(leap.speed) + F64(added) / F64(seconds)
  expect added <= 75 or speed <= 1.1 * max(50.0 / 3.6, 1.5 * F64(leap.speed))

  // One stray alone may go unmarked, and so may those that are dropped as spikes.
  if added <= 50 and leap.count > 1 and leap.north.abs() >= 100 and leap.every_seconds > 3 {
    // Where the rule for ends applies instead, the path begins or ends at one of them.
    expect is_weak(measured, from, until)
      or measured.stretches.any(
        each => each.weakness == :uncovered and each.from <= until and from <= each.until
      )
  }
}

// A ride that leaves its street for some blocks, and is `faster` than its usual speed meanwhile.
type Detour {
  wide: Int where 1 <= it <= 3,
  high: Int where 1 <= it <= 3,
  speed: Int where 4 <= it <= 20,
  faster: Int where 0 <= it <= 8,
  every_seconds: Int where 1 <= it <= 10,
}

test "any real detour that isn't a burst of speed counts, with nothing weak" (detour: Detour) {
  speed = detour.speed + detour.faster
  if speed > 12 and 10 * speed > 13 * detour.speed { return }

  (east, north) = (900 + 100 * detour.wide, 100 * detour.high)
  before = ride([(0, 0), (900, 0)], 1, speed: detour.speed)
  around = ride([(900, 0), (900, north), (east, north), (east, 0)], 1, before.size - 1, speed)
  after = ride([(east, 0), (2000, 0)], 1, before.size + around.size - 2, detour.speed)
  all = before + around[1..] + after[1..]
  samples =
    all.filter(each => each.second % detour.every_seconds == 0 or each.second == all.size - 1)

  // The samples have to show it.
  if speed * detour.every_seconds > 100 { return }
  measured = measure(grid(), samples, 2000)
  expect is_about(measured, 2000 + 2 * north) and measured.stretches.is_empty()
}
