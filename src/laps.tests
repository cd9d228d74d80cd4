// A rider is credited with the laps that were ridden, and no others.
import ./report { Report }
import ./town { Spot, Town, ride }
import ./trip { Sample }

const one_way = "highway=residential,oneway=yes"

// West and East are joined by Against, which is one-way westward, and by Round to the north of it.
fn block(width: Int, height: Int) -> Town {
  var map = Town.new()
  map.street("West", [(-500, 0), (0, 0)])
  map.street("East", [(width, 0), (width + 500, 0)])
  map.street("Against", [(width, 0), (0, 0)], one_way)
  map.street("Round", round_of(width, height))
  map
}

fn round_of(width: Int, height: Int) -> List<Spot> {
  [(0, 0), (0, height), (width, height), (width, 0)]
}

fn measure(map: Town, samples: [Sample]) -> Report {
  report.measure(map.roads(), samples) else panic("nothing was matched")
}

fn streets_of(measured: Report) -> Text {
  var ways = measured.path.map(section => section.way)
  ways.dedup()
  ways.map(way => ["West", "East", "Against", "Round"].get(way - 1) else "Side").join(" ")
}

// Expects the path to go by Round once, with all of that in one weak stretch and nothing uncovered.
fn expect_one_crossing(measured: Report, round_meters: Int) {
  expect streets_of(measured) == "West Round East"
  expect (measured.distance.total() - (1000 + round_meters)).abs() <= 30
  expect measured.stretches.all(stretch => stretch.weakness != :uncovered)
  expect measured.stretches.any(stretch => {
    stretch.start <= 530 and stretch.start + stretch.meters >= 470 + round_meters
  })
}

test "a ride against a one-way street goes around the block once" {
  samples = ride([(-500, 0), (1100, 0)], speed: each(5, 10))
  expect_one_crossing(measure(block(600, 200), samples), 1000)
}

test "a ride against a long one-way street is inferred, and the street after it is covered" {
  measured = measure(block(2000, 300), ride([(-500, 0), (2500, 0)], speed: each(5, 10)))
  expect_one_crossing(measured, 2600)
  expect (measured.distance.inferred - 2600).abs() <= 30
}

test "a lap that was really ridden counts" {
  spots = [(-500, 0)] + round_of(600, 200) + round_of(600, 200) + [(1100, 0)]
  measured = measure(block(600, 200), ride(spots, speed: 5))
  expect streets_of(measured) == "West Round Against Round East"
  expect (measured.distance.observed - 3600).abs() <= 30
  expect measured.distance.inferred == 0 and measured.stretches.is_empty()
}
