// The distance that a rider can stand behind.
import ./earth
import ./legs { Leg }
import ./roads { Roads }

// Allows for the error in any length that's measured on the map.
pub fn trim(meters: Size) -> Size { trim_tenths(10 * meters) }

fn trim_tenths(tenths: Int) -> Size { max(97 * tenths / 1000 - 50, 0) }

pub fn distance(roads: Roads, legs: [Leg]) -> Size {
  total = legs.sum(leg => leg.meters())
  noisy = legs.sum(leg => if leg.weakness == :noisy { leg.meters() } else { 0 })
  trim_tenths(legs.sum(leg => sure_tenths(roads, leg, 10 * noisy >= total)))
}

// Legs are counted in tenths of a meter, so that nothing is rounded until they've been added up.
fn sure_tenths(roads: Roads, leg: Leg, is_trip_noisy: Bool) -> Int {
  match leg.weakness {
    some(:gap | :detour | :strays) => 10 * min(straight_line(roads, leg), leg.meters())
    some(:noisy | :parallel) => 9 * leg.meters()
    some(:uncovered) => 0
    none => if is_trip_noisy { 9 * leg.meters() } else { 10 * leg.meters() }
  }
}

// This rounds down, so that a gap never adds more than its straight line.
fn straight_line(roads: Roads, leg: Leg) -> Int {
  if leg.segments.is_empty() { return 0 }
  (start, end) = (leg.segments[0].from, leg.segments[leg.segments.size - 1].to)
  earth.whole(roads.points[start].distance_to(roads.points[end]).floor())
}
