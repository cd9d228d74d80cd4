// What a rider is told about a trip.
part sections, streets, verdict

import ./legs { Leg, Weakness, are_in_order, has_gap_around, is_accounted_for, path_of }
import ./pipeline { legs_of }
import ./roads { Roads, Segment, Way, is_open }
import ./routes
import ./sure { trim }
import ./trail { is_connected }
import ./trip { LongPeriod, Order, Paid, Sample, Second, Trip, is_silent }

// Wherever a distance is reported, the meters that were inferred across gaps are kept apart.
pub data Distance { observed: Size = 0, inferred: Size = 0 }

pub fn Distance.total(self) -> Int { @observed + @inferred }

fn Distance.add(edit self, meters: Int, is_inferred: Bool) {
  if is_inferred { @inferred += meters } else { @observed += meters }
}

// A part of the trip where the evidence is weak. It begins `start` meters along the path.
pub data Stretch { weakness: Weakness, from: Second, until: Second, start: Size, meters: Size }

pub data Report {
  distance: Distance,
  streets: List<Street>,
  stretches: List<Stretch>,
  path: List<Section>,
  fare_check: FareCheck? = none,  // if the rider said what was paid for
}

pub spec fn length(path: [Segment]) -> Int { path.sum(segment => Int(segment.meters)) }

pub spec fn gap_length(legs: [Leg]) -> Int {
  legs.sum(leg => if leg.weakness == :gap { length(leg.segments) } else { 0 })
}

spec fn gap_stretch_length(stretches: [Stretch]) -> Int {
  stretches.sum(stretch => if stretch.weakness == :gap { stretch.meters } else { 0 })
}

spec fn says_uncovered(report: Report, from: Int, until: Int) -> Bool {
  any stretch in report.stretches {
    stretch.weakness == :uncovered and stretch.from == from and stretch.until == until
  }
}

spec fn marks(stretches: [Stretch], weakness: Weakness, period: LongPeriod) -> Bool {
  any stretch in stretches {
    stretch.weakness == weakness and period.is_within(stretch.from, stretch.until)
  }
}

// Returns none if the trip's samples are too few, or can't be matched.
pub fn measure(
  roads: Roads,
  recording: [Sample],
  paid: Paid? = none,
  order: Order? = none,
) -> Report? {
  // So all that's claimed of a trip's report holds for this one.
  claim match Trip.of(recording, order) {
    some(trip) => result == measure_trip(roads, trip, paid)
    none => result is none
  }

  // An order can't hide missing time. Any silence between the pickup and the drop-off is reported,
  // even if it's before the order's first sample or after its last.
  claim every period: LongPeriod {
    if result is some(report)
        and order is some(times)
        and period.is_within(times.pickup, times.dropoff)
        and is_silent(recording, period) {
      marks(report.stretches, :gap, period) or marks(report.stretches, :uncovered, period)
    }
  }

  measure_trip(roads, try Trip.of(recording, order), paid)
}

// Where the rider was before the pickup or after the drop-off never changes the report, its two
// figures or its verdict.
pub proof fn only_the_order_counts(
  roads: Roads,
  recording: [Sample],
  other: [Sample],
  paid: Paid?,
  order: Order,
) {
  require order.aboard(recording) == order.aboard(other)
  claim measure(roads, recording, paid, order) == measure(roads, other, paid, order)
}

fn measure_trip(roads: Roads, trip: Trip, paid: Paid?) -> Report? {
  // The distance is that of the matched path, and the inferred part is that of its gaps.
  claim (result is none) == legs_of(roads, trip).is_empty()
  claim if result is some(report) {
    report.distance.observed + report.distance.inferred == length(path_of(legs_of(roads, trip)))
      and report.distance.inferred == gap_length(legs_of(roads, trip))
  }

  // The path that the rider is sent is the matched one, section by section.
  claim if result is some(report) {
    summarizes(report.path, pieces_of(roads.ways, legs_of(roads, trip)))
      and report.path.sum(section => section.meters)
        == report.distance.observed + report.distance.inferred
      and inferred_length(report.path) == report.distance.inferred
  }

  // It names only open ways, and each can be turned into from the one before.
  claim if result is some(report) { can_be_ridden(roads, report.path) }

  // The main streets are the longest on the matched path, and have the meters that it has on them.
  claim if result is some(report) {
    have_their_meters(report.streets, roads.ways, legs_of(roads, trip))
      and are_the_longest(report.streets, roads.ways, legs_of(roads, trip))
  }

  // The rider is told if the path leaves out either end of the trip.
  claim if result is some(report) {
    matched = legs_of(roads, trip)
    (from, until) = (matched[0].from, matched[matched.size - 1].until)
    (from <= trip.from or says_uncovered(report, trip.from, from))
      and (trip.until <= until or says_uncovered(report, until, trip.until))
  }

  // Any silence during the trip lies wholly inside a stretch that's inferred or uncovered.
  claim every period: LongPeriod {
    if result is some(report)
        and period.is_within(trip.from, trip.until)
        and is_silent(trip.samples, period) {
      marks(report.stretches, :gap, period) or marks(report.stretches, :uncovered, period)
    }
  }

  // The rest of the report is made without the paid distance.
  claim if result is some(report) {
    Report { ..report, fare_check: none }
      == of(roads.ways, legs_of(roads, trip), trip.from, trip.until)
  }

  // A paid distance gets a verdict, by the report and the two figures that the rider is sent.
  claim if result is some(report) {
    match (report.fare_check, paid) {
      (some(checked), some(meters)) => has_right_verdict(checked, report, meters)
      (none, none) => true
      else => false
    }
  }

  // A rider who was paid for the whole distance is never told that it was short.
  claim if result is some(report)
      and report.fare_check is some(checked)
      and paid is some(meters)
      and meters >= report.distance.observed + report.distance.inferred {
    checked.verdict is :cannot_tell | :no_shortfall
  }

  // The sure distance is never over the distance, and a gap adds no more than its straight line.
  claim if result is some(report) and report.fare_check is some(checked) {
    checked.sure_distance == sure.by_the_rule(roads, legs_of(roads, trip))
      and checked.sure_distance <= report.distance.observed + report.distance.inferred
      and checked.sure_distance <= sure.with_straight_gaps(roads, legs_of(roads, trip))
  }

  // The shortest legal route can be ridden, and none between the path's ends is shorter.
  claim if result?.fare_check is some(checked) {
    routes.is_shortest(roads, path_of(legs_of(roads, trip)), checked.shortest_route)
  }

  trip_legs = legs_of(roads, trip)
  if trip_legs.is_empty() { return none }
  var report = of(roads.ways, trip_legs, trip.from, trip.until)
  proof pieces_follow_path(roads.ways, trip_legs)
  proof summary_can_be_ridden(
    roads,
    report.path,
    pieces_of(roads.ways, trip_legs),
    path_of(trip_legs),
  )
  if paid is some(meters) {
    report.fare_check = check_fare(roads, trip_legs, report, meters)
  }

  report
}

// `from` and `until` are when the trip begins and ends, whether or not the path does.
fn of(ways: [Way], legs: [Leg], from: Second, until: Second) -> Report {
  require not legs.is_empty()
  proved require are_in_order(legs)

  // The segments' lengths add up exactly to the distance, and so does the path that's reported.
  claim result.distance.observed + result.distance.inferred == length(path_of(legs))
  claim result.path.sum(section => section.meters) == length(path_of(legs))

  claim summarizes(result.path, pieces_of(ways, legs))
  claim have_their_meters(result.streets, ways, legs)
    and are_the_longest(result.streets, ways, legs)

  // The inferred meters are exactly those of the gaps, in the total, the path and the stretches.
  claim result.distance.inferred == gap_length(legs)
  claim inferred_length(result.path) == gap_length(legs)
  claim gap_stretch_length(result.stretches) == gap_length(legs)

  // If the path begins late or ends early, the rider is told.
  claim if from < legs[0].from { says_uncovered(result, from, legs[0].from) }
  claim if legs[legs.size - 1].until < until {
    says_uncovered(result, legs[legs.size - 1].until, until)
  }

  claim every period: LongPeriod {
    if period.is_within(from, until) and is_accounted_for(legs, period) {
      marks(result.stretches, :gap, period) or marks(result.stretches, :uncovered, period)
    }
  }

  distance = distance_of(legs)
  Report {
    distance,
    streets: main_streets(ways, legs),
    stretches: uncovered(from, legs[0].from, 0)
      + weak_stretches(legs)
      + uncovered(legs[legs.size - 1].until, until, distance.total()),
    path: sections_of(ways, legs),
  }
}

fn distance_of(legs: [Leg]) -> Distance {
  claim result.observed + result.inferred == length(path_of(legs))
  claim result.inferred == gap_length(legs)

  var distance = Distance {}
  for leg in legs { distance.add(leg.meters(), leg.weakness == :gap) }
  distance
}

fn uncovered(from: Second, until: Second, start: Int) -> List<Stretch> {
  if from < until {
    [Stretch { weakness: :uncovered, from, until, start, meters: 0 }]
  } else {
    []
  }
}

// Neighboring legs with the same weakness make one stretch.
fn weak_stretches(legs: [Leg]) -> List<Stretch> {
  proved require are_in_order(legs)
  claim gap_stretch_length(result) == gap_length(legs)
  claim every period: LongPeriod {
    if has_gap_around(legs, period) { marks(result, :gap, period) }
  }

  var stretches = List<Stretch>(), start = 0, previous: Weakness? = none
  for at, leg in legs {
    invariant gap_stretch_length(stretches) == gap_length(legs[..at])
    invariant previous is none or stretches.last()?.weakness == previous
    invariant previous is none or (at > 0 and stretches.last()?.until == legs[at - 1].until)
    invariant every stretch in stretches { stretch.from <= stretch.until }

    // A stretch only grows, since the legs are in order, so a silence stays inside it.
    invariant every period: LongPeriod {
      if has_gap_around(legs[..at], period) { marks(stretches, :gap, period) }
    }

    meters = leg.meters()
    if leg.weakness is some(weakness) {
      if previous == weakness {
        edit last = stretches[stretches.size - 1]
        last.until = leg.until
        last.meters += meters
      } else {
        stretches.push(Stretch { weakness, from: leg.from, until: leg.until, start, meters })
      }
    }

    previous = leg.weakness
    start += meters
  }

  stretches
}
