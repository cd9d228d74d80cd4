// The distance that a rider can stand behind.
import ./legs { Leg, path_of }
import ./report { length }
import ./roads { Roads }

// The claims have their own copy of the rule in NOTES.md, so that it can't share a slip with the
// code.
pub spec fn trimmed(tenths: Int) -> Int { max(tenths * 97 / 100 / 10 - 50, 0) }

spec fn line_of(roads: Roads, leg: Leg) -> Int {
  first = leg.segments.first() else return 0
  start = roads.points.get(first.from) else return 0
  end = roads.points.get(leg.segments[leg.segments.size - 1].to) else return 0
  start.distance_to(end).floor().to_int() else 0
}

spec fn has_noisy_tenth(legs: [Leg]) -> Bool {
  10 * legs.sum(leg => if leg.weakness == :noisy { length(leg.segments) } else { 0 })
    >= length(path_of(legs))
}

spec fn counted_tenths(roads: Roads, leg: Leg, is_trip_noisy: Bool) -> Int {
  meters = length(leg.segments)
  if leg.weakness is some(:gap | :detour | :strays) { return 10 * min(line_of(roads, leg), meters) }
  if leg.weakness is some(:noisy | :parallel) or is_trip_noisy { 9 * meters } else { 10 * meters }
}

pub spec fn by_the_rule(roads: Roads, legs: [Leg]) -> Int {
  trimmed(legs.sum(leg => counted_tenths(roads, leg, has_noisy_tenth(legs))))
}

// The trip's length, if each gap had been crossed in a straight line.
pub spec fn with_straight_gaps(roads: Roads, legs: [Leg]) -> Int {
  legs.sum(leg => if leg.weakness == :gap { line_of(roads, leg) } else { length(leg.segments) })
}

// Allows for the error in any length that's measured on the map.
pub fn trim(meters: Size) -> Size { trim_tenths(10 * meters) }

fn trim_tenths(tenths: Size) -> Size { max(97 * tenths / 1000 - 50, 0) }

pub fn distance(roads: Roads, legs: [Leg]) -> Size {
  claim result == by_the_rule(roads, legs)
  claim result <= length(path_of(legs))
  claim result <= with_straight_gaps(roads, legs)

  total = legs.sum(leg => leg.meters())
  noisy = legs.sum(leg => if leg.weakness == :noisy { leg.meters() } else { 0 })
  is_trip_noisy = 10 * noisy >= total
  prove total == length(path_of(legs))
  prove is_trip_noisy == has_noisy_tenth(legs)

  var tenths = 0
  for at, leg in legs {
    invariant tenths == legs[..at].sum(each => counted_tenths(roads, each, has_noisy_tenth(legs)))
    invariant 0 <= tenths <= 10 * length(path_of(legs[..at]))
    invariant tenths <= 10 * with_straight_gaps(roads, legs[..at])

    tenths += sure_tenths(roads, leg, is_trip_noisy)
  }

  trim_tenths(tenths)
}

// Legs are counted in tenths of a meter, so that nothing is rounded until they've been added up.
fn sure_tenths(roads: Roads, leg: Leg, is_trip_noisy: Bool) -> Size {
  claim result == counted_tenths(roads, leg, is_trip_noisy)

  match leg.weakness {
    some(:gap | :detour | :strays) => 10 * min(straight_line(roads, leg), leg.meters())
    some(:noisy | :parallel) => 9 * leg.meters()
    // An uncovered leg has no meters.
    none | some(:uncovered) => if is_trip_noisy { 9 * leg.meters() } else { 10 * leg.meters() }
  }
}

// This rounds down, so that a gap never adds more than its straight line.
fn straight_line(roads: Roads, leg: Leg) -> Size {
  if leg.segments.is_empty() { return 0 }
  (start, end) = (leg.segments[0].from, leg.segments[leg.segments.size - 1].to)
  meters = roads.points[start].distance_to(roads.points[end])
  meters.floor().to_int() else panic("the earth is finite")
}
