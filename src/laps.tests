// A rider is credited with the laps that were ridden, and no others.
import ./checks { is_about, measure }
import ./report { Report }
import ./town { Spot, Town, ride }

const one_way = "highway=residential,oneway=yes"

// West and East are joined by Against, which is one-way westward, and by Round to the north of it.
fn block(width: Int, height: Int) -> Town {
  var map = Town.new()
  map.street("West", [(-500, 0), (0, 0)])
  map.street("East", [(width, 0), (width + 500, 0)])
  map.street("Against", [(width, 0), (0, 0)], one_way)
  map.street("Round", round_of(width, height))
  map
}

fn round_of(width: Int, height: Int) -> List<Spot> {
  [(0, 0), (0, height), (width, height), (width, 0)]
}

fn streets_of(measured: Report) -> Text {
  var ways = measured.path.map(section => section.way)
  ways.dedup()
  ways.map(way => ["West", "East", "Against", "Round"].get(way - 1) else "Side").join(" ")
}

fn expect_one_crossing(measured: Report, round_meters: Int) {
  expect streets_of(measured) == "West Round East"
  expect is_about(measured, 1000 + round_meters, 30)
  expect measured.stretches.all(stretch => stretch.weakness != :uncovered)
}

// A sample may be matched to a place up to `reach` meters away, which can be on either end of
// Round.
fn is_round_weak(measured: Report, round_meters: Int, reach: Int = 30) -> Bool {
  measured.stretches.any(stretch => {
    stretch.start <= 500 + reach and stretch.start + stretch.meters >= 500 + round_meters - reach
  })
}

test "a ride against a one-way street goes around the block once" {
  measured = measure(block(600, 200).roads(), ride([(-500, 0), (1100, 0)], speed: each(5, 10)))
  expect_one_crossing(measured, 1000)
  expect is_round_weak(measured, 1000)
}

test "a ride against a long one-way street is inferred, and the street after it is covered" {
  measured = measure(block(2000, 300).roads(), ride([(-500, 0), (2500, 0)], speed: each(5, 10)))
  expect_one_crossing(measured, 2600)
  expect is_round_weak(measured, 2600) and (measured.distance.inferred - 2600).abs() <= 30
}

test "a ride against a one-way alley that twists goes around once" {
  alley = List.filled_by(10, i => (60 * (i / 2 + i % 2), if i / 2 % 2 == 0 { 0 } else { -60 }))
  var map = Town.new()
  map.street("West", [(-500, 0), (0, 0)])
  map.street("East", [(300, 0), (800, 0)])
  map.street("Against", alley.reversed(), one_way)
  map.street("Round", round_of(300, 200))
  samples = ride([(-500, 0)] + alley + [(800, 0)], each(1, 5, 10), speed: each(3, 6, 10))
  expect_one_crossing(measure(map.roads(), samples), 700)
}

test "a lap that was really ridden counts" {
  spots = [(-500, 0)] + round_of(600, 200) + round_of(600, 200) + [(1100, 0)]
  measured = measure(block(600, 200).roads(), ride(spots, speed: 5))
  expect streets_of(measured) == "West Round Against Round East"
  expect (measured.distance.observed - 3600).abs() <= 30
  expect measured.distance.inferred == 0 and measured.stretches.is_empty()
}

// The street that the rider shouldn't have taken, and the side streets that leave it every 100 m.
type Ban = one_way_street | closed_road | not_in_the_map
type Sides = no_sides | dead_ends | up_to_round

type Shortcut {
  ban: Ban,
  sides: Sides,
  hundreds_wide: Int where 1 <= it <= 12,
  height: Int where 60 <= it <= 300,
  speed: Int where 2 <= it <= 14,
  every_seconds: Int where 1 <= it <= 10,
  knows_accuracy: Bool,
  laps: Int where 0 <= it <= 2,
}

fn Shortcut.map(self) -> Town {
  width = 100 * @hundreds_wide
  crossings = List.filled_by(@hundreds_wide + 1, i => (100 * i, 0))
  var map = Town.new()
  map.street("West", [(-500, 0), (0, 0)])
  map.street("East", [(width, 0), (width + 500, 0)])
  map.street("Against", crossings.reversed(), match @ban {
    :one_way_street => one_way
    :closed_road => "highway=motorway"
    :not_in_the_map => "railway=rail"
  })

  map.street("Round", [(0, 0)] + crossings.map(((east, _)) => (east, @height)) + [(width, 0)])
  for (east, _) in crossings[1..@hundreds_wide] {
    match @sides {
      :no_sides => {}
      :dead_ends => map.street("Side", [(east, 0), (east, -100)])
      :up_to_round => map.street("Side", [(east, 0), (east, @height)])
    }
  }

  map
}

fn Shortcut.measure(self, spots: [Spot]) -> Report {
  accuracy: u8 = if @knows_accuracy { 5 } else { 0 }
  measure(@map().roads(), ride(spots, @every_seconds, speed: @speed, accuracy: accuracy))
}

test "any forbidden shortcut is crossed once, by the cheapest legal route" (shortcut: Shortcut) {
  width = 100 * shortcut.hundreds_wide
  round_meters = width + 2 * shortcut.height
  measured = shortcut.measure([(-500, 0), (width + 500, 0)])
  if round_meters <= 33 * width / shortcut.speed {
    expect_one_crossing(measured, round_meters)

    // Only a sample that's well clear of both ends can show the shortcut, and one alone that's on
    // no open way could be a stray.
    spacing = max(shortcut.speed * shortcut.every_seconds, 25)
    needed = if shortcut.ban == :one_way_street { 1 } else { 2 }
    reach = if shortcut.knows_accuracy { 30 } else { 45 }

    // The path may begin a segment late.
    if width - 90 >= needed * spacing { expect is_round_weak(measured, round_meters, reach + 15) }
  } else {
    // There wasn't time for the legal route, so some of the trip may be set aside or uncovered.
    expect measured.distance.total() <= 1030 + round_meters
  }
}

test "any laps that were really ridden count in full" (shortcut: Shortcut) {
  width = 100 * shortcut.hundreds_wide
  var spots: List<Spot> = [(-500, 0)]
  for _ in 0..=shortcut.laps { spots += round_of(width, shortcut.height) }
  measured = Shortcut { ..shortcut, ban: :one_way_street }.measure(spots + [(width + 500, 0)])
  meters = 1000 + width + 2 * shortcut.height + shortcut.laps * 2 * (width + shortcut.height)
  expect (measured.distance.observed - meters).abs() <= 30 and measured.distance.inferred == 0
}

test "a single sample against a one-way street makes the way around weak" {
  measured = measure(block(100, 50).roads(), ride([(-500, 0), (600, 0)]))
  expect_one_crossing(measured, 200)
  expect is_round_weak(measured, 200)
}

test "no crossing is faster than a motorcycle" {
  // The legal route is 4,100 m, and the whole ride took 110 s.
  measured = measure(block(100, 2000).roads(), ride([(-500, 0), (600, 0)]))
  expect measured.distance.total() <= 600
  expect measured.stretches.any(stretch => stretch.weakness == :uncovered)
}

test "a ride through gated streets that the map doesn't join to the rest keeps its beginning" {
  var map = Town.new()
  map.street("West", [(-500, 0), (0, 0)])
  map.street("East", [(1000, 0), (1500, 0)])
  map.street("Against", [(50, 0), (950, 0)])
  map.street("Round", round_of(1000, 300))
  expect_one_crossing(measure(map.roads(), ride([(-500, 0), (1500, 0)])), 1600)
}

// Open streets that the rider leaves by a gate that's closed in the map.
type Estate {
  has_way_in: Bool,  // and if so, it's one-way
  before: Int where 100 <= it <= 1500,
  inside: Int where 200 <= it <= 1500,
  after: Int where 100 <= it <= 1500,
  speed: Int where 2 <= it <= 14,
  every_seconds: Int where 1 <= it <= 10,
}

test "any ride through streets with no way out keeps the parts on both sides" (estate: Estate) {
  // No path can have both the estate and the part after it, so what the path through the estate
  // would leave out is made the larger.
  (start, width) = (-estate.before, estate.inside + 100)
  end = width + max(estate.after, width + 300 - if estate.has_way_in { 0 } else { estate.before })
  var map = Town.new()
  map.street("West", [(start, 0), (0, 0)])
  map.street("East", [(width, 0), (end, 0)])
  map.street("Against", [(50, 0), (width - 50, 0)])
  map.street("Round", round_of(width, 100))
  if estate.has_way_in { map.street("Side", [(0, 0), (50, 0)], one_way) }

  samples = ride([(start, 0), (end, 0)], estate.every_seconds, speed: estate.speed)
  measured = measure(map.roads(), samples)
  expect streets_of(measured) == "West Round East"
  expect is_about(measured, end - start + 200, 30)
}
