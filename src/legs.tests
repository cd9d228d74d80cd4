import ./checks { label }
import ./pipeline
import ./town { Town, ride, sample }
import ./trip { Sample, Trip }

fn straight() -> Town {
  var map = Town.new()
  map.street("Main", [(0, 0), (1000, 0)])
  map
}

fn legs_on(map: Town, samples: [Sample]) -> List<Leg> {
  pipeline.legs_of(map.roads(), Trip.of(samples) else panic("there are two samples"))
}

// Describes the weak legs, as in "gap 20-60".
fn weak_legs(map: Town, samples: [Sample]) -> Text {
  legs = legs_on(map, samples)
  expect not legs.is_empty()
  legs.filter_map(leg => leg.weakness.map(why => label(why, leg.from, leg.until))).join(", ")
}

test "good samples leave no leg weak" {
  expect weak_legs(straight(), ride([(0, 0), (1000, 0)], each(1, 5, 30))) == ""
}

test "a silence is a gap once it's over 30 seconds" {
  samples = ride([(0, 0), (1000, 0)], 1)
  expect weak_legs(straight(), samples[..=20] + samples[50..]) == ""
  expect weak_legs(straight(), samples[..=20] + samples[51..]) == "gap 20-51"
}

test "a silence is a gap even if the rider is back at the same place after it" {
  samples = ride([(0, 0), (500, 0)]) + ride([(500, 0), (1000, 0)], from_second: 900)
  expect weak_legs(straight(), samples) == "gap 50-900"
}

test "a silence in the middle of a wait is a gap, even if a cell tower's samples fill it" {
  wait = List.filled_by(21, i => sample(50 + 5 * i, 500.0, 0.0, if 6 < i < 14 { 101 } else { 5 }))
  samples = ride([(0, 0), (500, 0)]) + wait + ride([(500, 0), (1000, 0)], from_second: 150)
  expect weak_legs(straight(), samples) == "gap 80-120"
}

test "samples that are set aside make a leg weak, and a gap if they last" {
  last = each(10, 11, 15)
  var samples = ride([(0, 0), (1000, 0)])
  for i in 10..=last { samples[i] = sample(5 * i, 50.0 * F64(i), 200.0) }
  expect weak_legs(straight(), samples) == match last {
    10 => ""
    11 => "strays 45-60"
    else => "gap 45-80"
  }
}

test "poor accuracy makes a leg weak" {
  var samples = ride([(0, 0), (1000, 0)], 10)
  for i in 4..=5 { samples[i].accuracy = 40 }
  expect weak_legs(straight(), samples) == "noisy 40-50"
}

// Main has a side lane from 300 m to 700 m.
fn with_side_lane(north: Int, tags: Str = "highway=service") -> Town {
  var map = Town.new()
  map.street("Main", [(0, 0), (300, 0), (700, 0), (1000, 0)])
  map.street("Lane", [(300, 0), (330, north), (670, north), (700, 0)], tags)
  map
}

test "a lane that fits the samples nearly as well is marked" {
  along_lane = List.filled_by(7, i => "parallel {35 + 5 * i}-{40 + 5 * i}")
  expect weak_legs(with_side_lane(12), ride([(0, 4), (1000, 4)])) == along_lane.join(", ")
}

test "a lane is marked after a gap too" {
  samples = ride([(0, 4), (100, 4)]) + ride([(400, 4), (500, 4)], 10, from_second: 100)
  expect weak_legs(with_side_lane(12), samples) == "gap 10-100, parallel 100-110"
}

test "a lane isn't marked if it's clearly farther, closed, or leads the other way" {
  samples = ride([(0, 4), (1000, 4)])
  expect weak_legs(with_side_lane(30), samples) == ""
  expect weak_legs(with_side_lane(12, "highway=busway"), samples) == ""
  expect weak_legs(with_side_lane(12, "highway=service,oneway=-1"), samples) == ""
}

test "riding against a one-way street gives the legal way around, which is marked" {
  var map = Town.new()
  map.street("Around", [(0, 0), (500, 0), (500, 150), (600, 150), (600, 0), (1000, 0)])
  map.street("Against", [(600, 0), (500, 0)], "highway=primary,oneway=yes")
  samples = ride([(0, 0), (1000, 0)], 10)
  expect weak_legs(map, samples) == "detour 50-60"
  expect (legs_on(map, samples).sum(leg => leg.meters()) - 1300).abs() <= 30
}

expect legs_on(straight(), ride([(0, 500), (1000, 500)])).is_empty()
