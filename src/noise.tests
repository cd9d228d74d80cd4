// Scatter isn't counted as riding, whatever the phone says of its accuracy, and real turns are.
import random
import ./checks { measure }
import ./report { Report }
import ./roads { Roads }
import ./town { Spot, Town, ride, sample }
import ./trip { Sample }

// A street every 60 m, from 0 to 1,200 east and from -120 to 120 north.
fn dense_grid() -> Roads {
  var map = Town.new()
  for row in -2..=2 {
    map.street("Row", List.filled_by(21, i => (60 * i, 60 * row)))
  }

  for column in 0..=20 {
    map.street("Column", List.filled_by(5, i => (60 * column, 60 * i - 120)))
  }

  map.roads()
}

// Rides east for 1,200 m with a wait from second 60, at 600 m. `errors` has one for each sample of
// it.
fn ride_with_wait(errors: [(F64, F64)], every_seconds: Int, accuracy: u8) -> List<Sample> {
  var samples = ride([(0, 0), (600, 0)], every_seconds, accuracy: accuracy)
  for at, (east, north) in errors {
    samples.push(sample(60 + every_seconds * (at + 1), 600.0 + east, north, accuracy))
  }

  end = 60 + every_seconds * (errors.size + 1)
  samples + ride([(600, 0), (1200, 0)], every_seconds, end, accuracy: accuracy)
}

// A stretch begins and ends at a good sample, so it may take in a few seconds more.
fn expect_only_weak_between(measured: Report, from: Int, until: Int) {
  expect measured.stretches.all(
    stretch => from - 20 <= stretch.from and stretch.until <= until + 20
  )
}

fn noisy_seconds(measured: Report) -> Int {
  measured.stretches.sum(each => if each.weakness == :noisy { each.until - each.from } else { 0 })
}

test "ten minutes of scatter add nothing, if the accuracy is unknown or too hopeful" {
  errors = List.filled_by(119, at => (30.0 * F64(at + 1).sin(), 30.0 * F64((at + 1).pow(2)).cos()))
  measured = measure(dense_grid(), ride_with_wait(errors, 5, each(0, 10)))
  expect 1140 <= measured.distance.total() <= 1260
  expect_only_weak_between(measured, 60, 660)
  expect noisy_seconds(measured) >= 590
}

// Goes east from (0, 0), by turns on that street and on the one 60 m north of it.
fn twists(count: Int) -> List<Spot> {
  var spots: List<Spot> = [(0, 0)]
  for east in 0..120 * count by 120 {
    spots += [(east + 60, 0), (east + 60, 60), (east + 120, 60), (east + 120, 0)]
  }

  spots
}

test "good samples of a ride that twists keep their length" {
  measured = measure(dense_grid(), ride(twists(10), speed: 6, accuracy: each(5, 0)))
  expect 2340 <= measured.distance.total() <= 2460
  expect measured.stretches.all(stretch => stretch.weakness != :noisy)
}

// Each sample is off by up to `meters` east or west, and north or south.
type Scatter {
  seed: u64,
  meters: Int where 0 <= it <= 80,
  minutes: Int where 1 <= it <= 10,
  every_seconds: Int where 1 <= it <= 5,
  accuracy: u8 where it <= 10,
}

fn Scatter.errors(self) -> List<(F64, F64)> {
  var rng = random.new(@seed)
  List.filled_by(60 * @minutes / @every_seconds, _ => {
    (F64(rng.between(-@meters, @meters)), F64(rng.between(-@meters, @meters)))
  })
}

test "any wait in scatter adds nothing, and only the wait is noisy" (scatter: Scatter) {
  samples = ride_with_wait(scatter.errors(), scatter.every_seconds, scatter.accuracy)
  measured = measure(dense_grid(), samples)
  expect 1140 <= measured.distance.total() <= 1260
  expect_only_weak_between(measured, 60, 60 + 60 * scatter.minutes)

  // Any less may be within what the phone admits, or look like it by chance.
  if scatter.meters >= 30 { expect noisy_seconds(measured) > 30 * scatter.minutes }
}

test "scatter so wide that most of its samples are dropped as spikes adds nothing" {
  scatter = Scatter {
    seed: each(1, 2, 3, 4),
    meters: 80,
    minutes: 10,
    every_seconds: 3,
    accuracy: 3,
  }

  measured = measure(dense_grid(), ride_with_wait(scatter.errors(), 3, 3))
  expect 1140 <= measured.distance.total() <= 1260
}

test "a smooth offset isn't scatter" {
  measured = measure(dense_grid(), ride([(30, 20), (1170, 20)], each(1, 5, 15)))
  expect 1110 <= measured.distance.observed <= 1170 and noisy_seconds(measured) == 0
}

type GoodRide {
  seed: u64,
  speed: Int where 3 <= it <= 10,
  every_seconds: Int where 1 <= it <= 10,
  accuracy: u8 where it <= 10,
}

test "any good samples of a ride that twists keep their length" (good: GoodRide) {
  var rng = random.new(good.seed)
  var samples = ride(twists(10), good.every_seconds, speed: good.speed, accuracy: good.accuracy)
  for edit each in samples {
    each.latitude += rng.between(-4, 4)
    each.longitude += rng.between(-4, 4)
  }

  measured = measure(dense_grid(), samples)
  expect 2340 <= measured.distance.total() <= 2460
  expect measured.stretches.all(stretch => stretch.weakness != :noisy)
}

test "good twists on either side of scatter keep their length, and aren't noisy" {
  errors = Scatter { seed: 1, meters: 30, minutes: 5, every_seconds: 5, accuracy: 0 }.errors()
  var samples = ride(twists(5), speed: 6, accuracy: 0)
  for at, (east, north) in errors { samples.push(sample(205 + 5 * at, 600.0 + east, north, 0)) }
  onward = twists(5).map(((east, north)) => (600 + east, north))
  measured = measure(dense_grid(), samples + ride(onward, 5, 505, speed: 6, accuracy: 0))
  expect 2340 <= measured.distance.total() <= 2460
  expect_only_weak_between(measured, 200, 505)
  expect noisy_seconds(measured) >= 290
}
