// A dead end beside the rider's street adds nothing, however slowly it's passed, unless it's
// ridden.
import ./checks { is_about, measure }
import ./fixes
import ./matcher
import ./town { Spot, Town, ride, sample }
import ./trip { Sample }

fn lane_map() -> Town {
  var map = Town.new()
  map.street("Raya", [(0, 0), (1000, 0), (5000, 0)])
  map.street("Buntu", [(1000, 0), (1000, 15), (2500, 15)])
  map
}

// Rides along Raya, with positions that are on Buntu while it's beside.
fn drifting_ride(speed: Int, every_seconds: Int) -> List<Sample> {
  List.filled_by(5000 / (speed * every_seconds) + 2, at => {
    east = min(at * speed * every_seconds, 5000)
    sample(at * every_seconds, F64(east), if 1000 <= east <= 2500 { 15.0 } else { 0.0 })
  })
}

test "a crawl past a dead end doesn't go up it and back, and is weak beside it" {
  measured = measure(lane_map().roads(), drifting_ride(each(1, 2, 3, 4, 10), each(1, 5)))
  expect 4950 <= measured.distance.observed <= 5050 and measured.distance.inferred == 0
  [stretch] = measured.stretches else panic("one stretch is weak")
  expect stretch.weakness == :parallel
  expect (stretch.start - 1000).abs() <= 75 and (stretch.start + stretch.meters - 2500).abs() <= 75
}

test "a crawl up a dead end and back counts in full" {
  up: List<Spot> = [(1000, 0), (1000, 15), (2500, 15)]
  samples = ride([(0, 0)] + up + up.reversed() + [(5000, 0)], speed: 2)
  measured = measure(lane_map().roads(), samples)
  expect 7930 <= measured.distance.observed <= 8080 and measured.distance.inferred == 0
}

// How a rider would have to get back from the lane's far end.
type Return = u_turn | one_way_loop

// Raya runs east. A lane leaves it at (0, 0), and runs beside it for `length` meters.
type Lane {
  way_back: Return,
  length: Int where 20 <= it <= 3000,
  apart: Int where 8 <= it <= 20,
  accuracy: u8 where it <= 15,
}

fn Lane.spots(self) -> List<Spot> { [(0, 0), (0, @apart), (@length, @apart)] }

fn Lane.is_beside(self, east: F64) -> Bool { 0.0 <= east <= F64(@length) }

fn Lane.map(self) -> Town {
  var map = Town.new()
  map.street("Raya", [(-1000, 0), (0, 0), (@length + 1000, 0)])
  match @way_back {
    :u_turn => map.street("Lane", @spots())
    :one_way_loop => {
      around = @spots()[1..] + [(@length, 80), (0, 80), (0, @apart)]
      map.street("Mouth", @spots()[..2])
      map.street("Lane", around, "highway=residential,oneway=yes")
    }
  }

  map
}

// A ride along Raya, from `before` meters before the lane to `after` meters after it. Either may be
// negative. Beside the lane, its positions are `drift` meters toward it.
type Pass {
  before: Int where -300 <= it <= 500,
  after: Int where -300 <= it <= 500,
  drift: Int where 0 <= it <= 20,
  decimeters_per_second: Int where 3 <= it <= 140,
  every_seconds: Int where 1 <= it <= 120,
  is_westward: Bool,
}

// The samples are evenly spaced, so the speed may be a little lower.
fn Pass.places(self, lane: Lane) -> List<F64> {
  meters = @before + lane.length + @after
  steps = (10 * meters).ceil_div(@decimeters_per_second * @every_seconds)
  places = List.filled_by(steps + 1, at => F64(meters * at) / F64(steps) - F64(@before))
  if @is_westward { places.reversed() } else { places }
}

test "any dead end that's passed adds nothing, however slowly" (lane: Lane, pass: Pass) {
  meters = pass.before + lane.length + pass.after
  if meters < 100 { return }

  places = pass.places(lane)
  samples = List.filled_by(places.size, at => {
    north = if lane.is_beside(places[at]) { F64(pass.drift) } else { 0.0 }
    sample(at * pass.every_seconds, places[at], north, lane.accuracy)
  })

  measured = measure(lane.map().roads(), samples)

  // If the trip's east end is in reach of the lane, the lane needs no return, so it may be taken.
  // That adds its mouth or the loop's two sides, and leaves out the few meters beyond it.
  may_take_lane = pass.after < 50
  sides = if lane.way_back is :one_way_loop and pass.is_westward { 160 } else { lane.apart }
  (less, more) = if may_take_lane { (max(pass.after, 0), sides) } else { (0, 0) }

  // Each end may be placed a segment or so inward, and the west end in the lane's mouth.
  expect meters - less - 35 <= measured.distance.total() <= meters + more + 50
  expect measured.stretches.all(stretch => stretch.weakness != :uncovered)
  expect pass.every_seconds > 30 or measured.distance.inferred == 0

  // The rider is told if the lane leads the same way, and fits several samples better.
  leads_same_way = lane.way_back is :u_turn or not pass.is_westward
  on_lane = places.filter(east => lane.is_beside(east))
  is_long = on_lane.size >= 3 and (on_lane[on_lane.size - 1] - on_lane[0]).abs() >= 100.0
  if leads_same_way and is_long and 2 * pass.drift >= lane.apart + 4 and not may_take_lane {
    expect measured.stretches.any(stretch => stretch.weakness is :parallel | :gap)
  }
}

type Visit {
  speed: Int where 1 <= it <= 13,  // Over 50 km/h, an end may be set aside.
  every_seconds: Int where 1 <= it <= 30,
  begins_in_lane: Bool,
  goes_home: Bool,
}

test "any dead end that's ridden counts in full" (lane: Lane, visit: Visit) {
  // The samples have to show the return. Each of its two turns may be cut short between two of
  // them, and those within 25 m of each other are averaged.
  spacing = visit.speed * visit.every_seconds + 25
  if lane.length < 3 * spacing + 50 { return }

  up = lane.spots()
  lead_in: List<Spot> = if visit.begins_in_lane { [] } else { [(-500, 0)] + up[..2] }
  last: Spot = if visit.goes_home { (-500, 0) } else { (lane.length + 500, 0) }
  spots = lead_in + up.reversed() + [last]
  samples = ride(spots, visit.every_seconds, speed: visit.speed, accuracy: lane.accuracy)
  map = Lane { ..lane, way_back: :u_turn }.map()
  measured = measure(map.roads(), samples)
  var meters = 0
  for at in 1..spots.size {
    meters += (spots[at].0 - spots[at - 1].0).abs() + (spots[at].1 - spots[at - 1].1).abs()
  }

  expect measured.distance.total() <= meters + 30

  // Allowing for drift takes nothing away from it.
  (roads, trip_fixes) = (map.roads(), fixes.of(samples))
  plain = matcher.best_match(roads, trip_fixes) else panic("nothing was matched")
  expect whole(avoided(roads, trip_fixes, plain)).meters() >= whole(plain).meters() - 15.0

  // README.md says that a turning point can be taken for a stray, if it's far from its neighbors.
  if spacing <= 115 {
    expect meters - 2 * spacing - 80 <= measured.distance.observed
      and measured.distance.inferred == 0
  } else {
    expect meters - 7 * spacing <= measured.distance.total()
  }
}

test "a short dead end counts if the samples show the return, though Raya is close to them all" {
  lane = Lane { way_back: :u_turn, length: 50, apart: 15, accuracy: 5 }
  spots = [(550, 0)] + lane.spots() + lane.spots().reversed() + [(-500, 0)]
  expect is_about(measure(lane.map().roads(), ride(spots, 30, speed: 1)), 1180, 30)
}

test "a sample on the outside of a corner doesn't excuse the lane that ends there" {
  var map = Town.new()
  map.street("Raya", [(0, 0), (1000, 0), (2500, 0), (2500, -1000)])
  map.street("Buntu", [(1000, 0), (1000, 15), (2500, 15)])
  samples = ride([(2500, -1000), (2500, -200)], 200, speed: 1)
    + ride([(2500, 15), (1100, 15)], 200, from_second: 1000, speed: 1)
    + ride([(900, 0), (0, 0)], 200, from_second: 2600, speed: 1)
  expect is_about(measure(map.roads(), samples), 3500, 30)
}

test "a row of dead ends adds nothing" {
  var map = Town.new()
  map.street("Raya", List.filled_by(11, i => (500 * i, 0)))
  for east in 500..4500 by 500 {
    map.street("Buntu", [(east, 0), (east, 15), (east + 480, 15)])
  }

  measured = measure(map.roads(), ride([(0, 15), (5000, 15)], each(5, 30), speed: 1))
  expect (measured.distance.observed - 5000).abs() <= 30 and measured.distance.inferred == 0
}
