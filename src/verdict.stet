// Tells a rider whether a trip was paid short.
part of report

pub table Verdict | code: u8 | words: Str {
  under_any_route | 1        | "less than any legal route"
  under_ridden    | 2        | "less than you rode"
  cannot_tell     | 3        | "can't tell"
  no_shortfall    | 4        | "no shortfall found"
}

// The shortest legal route isn't trimmed.
pub data FareCheck { verdict: Verdict, sure_distance: Size, shortest_route: Size }

// The report is what it would be without a paid distance, and the figures are the same for any.
pub proof fn paid_changes_only_the_verdict(
  roads: Roads,
  samples: [Sample],
  paid: Paid,
  other: Paid,
  order: Order?,
) {
  claim if measure(roads, samples, none, order) returns unasked {
    if measure(roads, samples, paid, order) returns first {
      if measure(roads, samples, other, order) returns second {
        differ_only_in_verdict(unasked, first, second)
      }
    }
  }
}

spec fn differ_only_in_verdict(unasked: Report?, first: Report?, second: Report?) -> Bool {
  plain = unasked else return first is none and second is none
  a = first?.fare_check else return false
  b = second?.fare_check else return false
  first == Report { ..plain, fare_check: a }
    and second == Report { ..plain, fare_check: b }
    and a.sure_distance == b.sure_distance
    and a.shortest_route == b.shortest_route
}

// With more seconds than this uncovered, what's missing from the distance could hide a shortfall.
const max_uncovered_seconds = 30

// This has its own copy of the rule in README.md, so that it can't share a slip with the code.
spec fn has_right_verdict(checked: FareCheck, report: Report, paid: Int) -> Bool {
  is_under_any_route = paid < sure.trimmed(10 * checked.shortest_route)
  is_short = is_under_any_route or paid < checked.sure_distance
  is_in_doubt = paid < sure.trimmed(10 * (report.distance.observed + report.distance.inferred))
    or report.stretches
        .filter(each => each.weakness == :uncovered)
        .sum(each => each.until - each.from)
      > 30
  match checked.verdict {
    :under_any_route => is_under_any_route
    :under_ridden => is_short and not is_under_any_route
    :cannot_tell => is_in_doubt and not is_short
    :no_shortfall => not is_in_doubt and not is_short
  }
}

fn check_fare(roads: Roads, legs: [Leg], report: Report, paid: Paid) -> FareCheck {
  proved require is_connected(path_of(legs))
  proved require every segment in path_of(legs) { roads.segments.has(segment) }
  claim routes.is_shortest(roads, path_of(legs), result.shortest_route)
  claim result.sure_distance == sure.by_the_rule(roads, legs)
  claim result.sure_distance <= min(length(path_of(legs)), sure.with_straight_gaps(roads, legs))
  claim has_right_verdict(result, report, paid)

  // A rider who was paid for the whole distance is never told that it was short.
  claim if paid >= length(path_of(legs)) { result.verdict is :cannot_tell | :no_shortfall }

  sure_distance = sure.distance(roads, legs)
  shortest_route = routes.shortest_between_ends(roads, legs.flat_map(leg => leg.segments))
  verdict = verdict_on(paid, report, sure_distance, shortest_route)
  FareCheck { verdict, sure_distance, shortest_route }
}

fn verdict_on(paid: Paid, report: Report, sure_distance: Size, shortest_route: Size) -> Verdict {
  if paid < trim(shortest_route) { return :under_any_route }
  if paid < sure_distance { return :under_ridden }
  uncovered_seconds = report.stretches.sum(each => if each.weakness == :uncovered {
    each.until - each.from
  } else {
    0
  })

  if paid < trim(report.distance.total()) or uncovered_seconds > max_uncovered_seconds {
    :cannot_tell
  } else {
    :no_shortfall
  }
}
