// A way that runs beside the rider's doesn't lead the path astray, however well it fits for a time.
import ./checks { is_about, measure }
import ./report { Report }
import ./town { Spot, Town, ride }
import ./trip { Sample }

fn expect_whole_ride(measured: Report, meters: Int) {
  expect measured.streets.map(street => street.name) == ["Ridden"]
  expect is_about(measured, meters, 30)
  expect measured.stretches.all(stretch => stretch.weakness != :uncovered)
}

test "samples that drift toward a dead end beside the street don't go up it and back" {
  var map = Town.new()
  map.street("Ridden", [(0, 0), (500, 0), (5000, 0)])
  map.street("Lane", [(500, 0), (520, 15), (2000, 15)])
  measured = measure(map.roads(), ride([(0, 13), (5000, 13)]))
  expect_whole_ride(measured, 5000)
  expect measured.distance.inferred == 0
}

test "a trip that begins beside a street behind a wall keeps its beginning" {
  var map = Town.new()
  map.street("Ridden", [(0, 0), (3000, 0)])
  map.street("Lane", [(0, 15), (1000, 15)])
  expect_whole_ride(measure(map.roads(), ride([(0, 13), (3000, 13)])), 3000)
}

test "a gap that ends on the far bank of a canal is crossed by the bridge" {
  var map = Town.new()
  bridge: List<Spot> = [(0, 0), (0, 1000), (1000, 1000), (1000, 20)]
  map.street("Ridden", [(-1000, 0)] + bridge + [(2000, 20), (2000, 1500)])
  map.street("Near", [(0, 0), (3000, 0)])
  after = ride([(1100, 10), (2000, 10), (2000, 1500)], from_second: 500)
  expect_whole_ride(measure(map.roads(), ride([(-1000, 0), (0, 0)]) + after), 6460)
}

// How the other way is joined to the rider's. It's never joined at its far end.
type Link = not_at_all | at_its_start | by_a_bridge_in_a_gap

// The rider goes east from (0, 0), and the other way runs from there for `length` meters.
type Neighbor {
  link: Link,
  lead_in: Int where 0 <= it <= 1000,  // the meters ridden before it
  length: Int where 100 <= it <= 2000,
  apart: Int where 8 <= it <= 25,
  drift: Int where 0 <= it <= 15,       // how far toward it the samples are
  bridge: Int where 100 <= it <= 2000,  // how far out of the way that is
  speed: Int where 1 <= it <= 14,
  every_seconds: Int where 1 <= it <= 10,
  knows_accuracy: Bool,
}

fn Neighbor.ride(self, spots: [Spot], from_second: Int = 0) -> List<Sample> {
  ride(spots, @every_seconds, from_second, @speed, if @knows_accuracy { 5 } else { 0 })
}

test "any way beside the rider's that leads nowhere changes nothing" (other: Neighbor) {
  (start, end) = (-other.lead_in, other.length + 1500)
  beside: List<Spot> = [(20, other.apart), (other.length, other.apart)]
  var map = Town.new()
  if other.link is :by_a_bridge_in_a_gap {
    fork: Spot = (-100, other.apart)
    before: List<Spot> = [(start - 300, other.apart), fork]
    map.street("Ridden", before + [(-100, -other.bridge), (0, -other.bridge), (0, 0), (end, 0)])
    map.street("Other", [fork] + beside)
    early = other.ride(before)
    after_gap = early[early.size - 1].second + 900
    samples = early + other.ride([(50, other.drift), (end, other.drift)], after_gap)
    expect_whole_ride(
      measure(map.roads(), samples),
      300 + other.apart + 2 * other.bridge + end - start,
    )
  } else {
    map.street("Ridden", [(start, 0), (0, 0), (end, 0)])
    map.street("Other", if other.link is :at_its_start { [(0, 0)] + beside } else { beside })
    samples = other.ride([(start, other.drift), (end, other.drift)])
    expect_whole_ride(measure(map.roads(), samples), end - start)
  }
}
