// A turn back counts where the samples plainly show it, and a wait is never taken for one.
import math { tau }
import ./checks { is_about, measure }
import ./roads { Roads }
import ./town { Spot, Town, grid, ride, sample }
import ./trip { Sample }

// A street, with a dead end that runs north from (1000, 0).
fn lane_map(length: Int) -> Roads {
  var map = Town.new()
  map.street("Raya", [(0, 0), (1000, 0), (2000, 0)])
  map.street("Buntu", [(1000, 0), (1000, length)])
  map.roads()
}

fn up_the_lane(length: Int) -> List<Spot> {
  [(0, 0), (1000, 0), (1000, length), (1000, 0), (2000, 0)]
}

test "a ride up a dead end and back counts to its tip" {
  (length, speed) = each((50, 5), (500, 8))
  samples = ride(up_the_lane(length), 1, speed: speed)
  expect is_about(measure(lane_map(length), samples), 2000 + 2 * length)
}

test "so does going back along a street" {
  measured = measure(grid(), ride([(0, 0), (1050, 0), (950, 0), (2000, 0)], 1), 2000)
  expect is_about(measured, 2200) and measured.fare_check?.verdict == :under_ridden
}

// Rides along Raya, with a wait at the lane's mouth. `error` is that of each second of the wait.
fn expect_wait_adds_nothing(seconds: Int, error: fn(F64) -> (F64, F64)) {
  var samples = ride([(0, 0), (1000, 0)], 1, speed: 5)
  for second in 1..seconds {
    (east, north) = error(F64(second))
    samples.push(sample(200 + second, 1000.0 + east, north))
  }

  measured = measure(lane_map(50), samples + ride([(1000, 0), (2000, 0)], 1, 200 + seconds, 5))
  expect is_about(measured, 2000) and measured.path.all(section => section.way == 1)
}

test "a wait at the mouth of a dead end doesn't enter it" {
  expect_wait_adds_nothing(120, k => (10.0 * k.sin(), 10.0 * (k * k).cos()))
}

// A ride from (0, 0) to (2000, 0) that goes up the lane, or turns back along Raya at `east`.
type Turn {
  is_up_the_lane: Bool,
  east: Int where 800 <= it <= 1500,
  length: Int where 50 <= it <= 700,
  speed: Int where 1 <= it <= 20,
  rest: Int where 0 <= it <= 300,  // the seconds that the rider stops at the first tip
}

fn Turn.samples(self, every_seconds: Int, accuracy: u8) -> List<Sample> {
  spots: List<Spot> = if @is_up_the_lane {
    up_the_lane(@length)
  } else {
    [(0, 0), (@east, 0), (@east - @length, 0), (2000, 0)]
  }

  // These are a meter apart, so that a sample needn't fall on a tip.
  places = ride(spots, 1, speed: 1, accuracy: accuracy)
  tip = if @is_up_the_lane { 1000 + @length } else { @east }
  seconds = (places.size - 1).ceil_div(@speed) + @rest
  List.filled_by(seconds.ceil_div(every_seconds) + 1, at => {
    second = min(at * every_seconds, seconds)
    meters = max(min(@speed * second, tip), @speed * (second - @rest))
    Sample { ..places[min(meters, places.size - 1)], second }
  })
}

test "any turn back counts to within 50 m, with an exact sample every second" (turn: Turn) {
  // README.md has these limits. A lane's sides go on along Raya, so it's always long enough.
  shortest = max(if turn.speed < 2 { 80 } else { 45 }, 4 * turn.speed) + turn.speed + 2
  if not turn.is_up_the_lane and turn.length < shortest { return }

  expect is_about(measure(lane_map(turn.length), turn.samples(1, 5)), 2000 + 2 * turn.length)
}

type Logging { every_seconds: Int where 1 <= it <= 30, accuracy: u8 where it <= 25 }

test "with fewer or poorer samples, any turn back that's long enough loses little more than a step" (
  turn: Turn,
  logging: Logging,
) {
  spacing = turn.speed * logging.every_seconds
  if turn.length < max(80, 4 * spacing) + spacing + 2 { return }

  samples = turn.samples(logging.every_seconds, logging.accuracy)
  lost = 2000 + 2 * turn.length - measure(lane_map(turn.length), samples).distance.total()
  tips = if turn.is_up_the_lane { 1 } else { 2 }
  expect -50 <= lost <= 60 + tips * spacing
}

// In a wait, the position swings to and fro along a line at this angle to Raya.
type Swing {
  meters: Int where 0 <= it <= 30,
  period: Int where 2 <= it <= 120,
  degrees: Int where 0 <= it < 360,
  swings: Int where 1 <= it <= 6,
}

test "any wait whose position swings to and fro adds nothing" (swing: Swing) {
  // One swing of 45 m from end to end is just what a ride there and back would show.
  if swing.swings == 1 and swing.meters > 20 { return }

  angle = F64(swing.degrees).to_radians()
  expect_wait_adds_nothing(swing.swings * swing.period, second => {
    meters = F64(swing.meters) * (tau * second / F64(swing.period)).sin()
    (meters * angle.cos(), meters * angle.sin())
  })
}
