// A dead end beside the rider's street adds nothing, however slowly it's passed, unless it's
// ridden.
import ./report { Report }
import ./town { Spot, Town, ride, sample }
import ./trip { Sample }

fn measure(map: Town, samples: [Sample]) -> Report {
  report.measure(map.roads(), samples) else panic("nothing was matched")
}

fn lane_map() -> Town {
  var map = Town.new()
  map.street("Raya", [(0, 0), (1000, 0), (5000, 0)])
  map.street("Buntu", [(1000, 0), (1000, 15), (2500, 15)])
  map
}

// Rides along Raya, with positions that are on Buntu while it's beside.
fn drifting_ride(speed: Int, every_seconds: Int) -> List<Sample> {
  List.filled_by(5000 / (speed * every_seconds) + 2, at => {
    east = min(at * speed * every_seconds, 5000)
    sample(at * every_seconds, F64(east), if 1000 <= east <= 2500 { 15.0 } else { 0.0 })
  })
}

test "a crawl past a dead end doesn't go up it and back, and is weak beside it" {
  measured = measure(lane_map(), drifting_ride(each(1, 2, 3, 4, 10), each(1, 5)))
  expect 4950 <= measured.distance.observed <= 5050 and measured.distance.inferred == 0
  [stretch] = measured.stretches else panic("one stretch is weak")
  expect stretch.weakness == :parallel
  expect (stretch.start - 1000).abs() <= 75 and (stretch.start + stretch.meters - 2500).abs() <= 75
}

test "a crawl up a dead end and back counts in full" {
  up: List<Spot> = [(1000, 0), (1000, 15), (2500, 15)]
  samples = ride([(0, 0)] + up + up.reversed() + [(5000, 0)], speed: 2)
  measured = measure(lane_map(), samples)
  expect 7930 <= measured.distance.observed <= 8080 and measured.distance.inferred == 0
}
