// A way that runs beside the rider's doesn't lead the path astray, however well it fits for a time.
import ./report { Report }
import ./town { Spot, Town, ride }
import ./trip { Sample }

fn measure(map: Town, samples: [Sample]) -> Report {
  report.measure(map.roads(), samples) else panic("nothing was matched")
}

fn expect_whole_ride(measured: Report, meters: Int) {
  expect measured.streets.map(street => street.name) == ["Ridden"]
  expect (measured.distance.total() - meters).abs() <= 30
  expect measured.stretches.all(stretch => stretch.weakness != :uncovered)
}

test "samples that drift toward a dead end beside the street don't go up it and back" {
  var map = Town.new()
  map.street("Ridden", [(0, 0), (500, 0), (5000, 0)])
  map.street("Lane", [(500, 0), (520, 15), (2000, 15)])
  measured = measure(map, ride([(0, 13), (5000, 13)]))
  expect_whole_ride(measured, 5000)
  expect measured.distance.inferred == 0
}

test "a trip that begins beside a street behind a wall keeps its beginning" {
  var map = Town.new()
  map.street("Ridden", [(0, 0), (3000, 0)])
  map.street("Lane", [(0, 15), (1000, 15)])
  expect_whole_ride(measure(map, ride([(0, 13), (3000, 13)])), 3000)
}

test "a gap that ends on the far bank of a canal is crossed by the bridge" {
  var map = Town.new()
  bridge: List<Spot> = [(0, 0), (0, 1000), (1000, 1000), (1000, 20)]
  map.street("Ridden", [(-1000, 0)] + bridge + [(2000, 20), (2000, 1500)])
  map.street("Near", [(0, 0), (3000, 0)])
  after = ride([(1100, 10), (2000, 10), (2000, 1500)], from_second: 500)
  expect_whole_ride(measure(map, ride([(-1000, 0), (0, 0)]) + after), 6460)
}
