// The main streets that a rider took.
part of report

pub data Street { name: Text, distance: Distance }

const max_streets = 8
const min_street_meters = 50  // Any less may be just a crossing.

spec fn meters_on(ways: [Way], segments: [Segment], name: Str) -> Int {
  segments.sum(segment => if ways.get(segment.way)?.name == name { Int(segment.meters) } else { 0 })
}

spec fn observed_on(ways: [Way], legs: [Leg], name: Str) -> Int {
  legs.sum(leg => if leg.weakness == :gap { 0 } else { meters_on(ways, leg.segments, name) })
}

spec fn inferred_on(ways: [Way], legs: [Leg], name: Str) -> Int {
  legs.sum(leg => if leg.weakness == :gap { meters_on(ways, leg.segments, name) } else { 0 })
}

// Each street is listed once, with exactly the path's meters on the ways of that name.
spec fn have_their_meters(streets: [Street], ways: [Way], legs: [Leg]) -> Bool {
  streets.all_distinct(street => street.name) and every street in streets {
    street.distance.observed == observed_on(ways, legs, street.name)
      and street.distance.inferred == inferred_on(ways, legs, street.name)
  }
}

// A named street of 50 m or more is only left out for eight that are at least as long.
spec fn are_the_longest(streets: [Street], ways: [Way], legs: [Leg]) -> Bool {
  streets.size <= 8
    and (every street in streets { street.name != "" and meters_of(street) >= 50 })
    and every name: Text {
      meters = observed_on(ways, legs, name) + inferred_on(ways, legs, name)
      name == ""
        or meters < 50
        or streets.any(street => street.name == name)
        or (streets.size == 8 and every street in streets { meters_of(street) >= meters })
    }
}

spec fn meters_of(street: Street) -> Int { street.distance.observed + street.distance.inferred }

// Returns the named streets with the most meters, in the order that the rider first entered them.
fn main_streets(ways: [Way], legs: [Leg]) -> List<Street> {
  claim have_their_meters(result, ways, legs)
  claim are_the_longest(result, ways, legs)

  longest_of(named_streets(ways, legs))
}

// Returns every street that's long enough to list.
fn named_streets(ways: [Way], legs: [Leg]) -> List<Street> {
  claim have_their_meters(result, ways, legs)
  claim every street in result { street.name != "" and meters_of(street) >= 50 }
  claim every name: Text {
    if name != "" and observed_on(ways, legs, name) + inferred_on(ways, legs, name) >= 50 {
      result.any(street => street.name == name)
    }
  }

  distances_by_name(ways, legs)
    .map((name, distance) => Street { name, distance })
    .filter(street => street.distance.total() >= min_street_meters)
}

fn distances_by_name(ways: [Way], legs: [Leg]) -> Map<Text, Distance> {
  claim not result.has("")
  claim every name: Text {
    name == ""
      or ((result.get(name)?.observed else 0) == observed_on(ways, legs, name)
        and (result.get(name)?.inferred else 0) == inferred_on(ways, legs, name))
  }

  var distances = Map<Text, Distance>()
  for at, leg in legs {
    invariant not distances.has("")

    // Each name has the meters of the legs so far.
    invariant every name: Text {
      name == ""
        or ((distances.get(name)?.observed else 0) == observed_on(ways, legs[..at], name)
          and (distances.get(name)?.inferred else 0) == inferred_on(ways, legs[..at], name))
    }

    for done, segment in leg.segments {
      invariant every name: Text {
        more = meters_on(ways, leg.segments[..done], name)
        name == ""
          or ((distances.get(name)?.observed else 0)
              == observed_on(ways, legs[..at], name) + (if leg.weakness == :gap { 0 } else { more })
            and (distances.get(name)?.inferred else 0)
              == inferred_on(ways, legs[..at], name)
                + (if leg.weakness == :gap { more } else { 0 }))
      }

      name = ways[segment.way].name
      if name.is_empty() { continue }
      distances.get_or_insert(name, Distance {}).add(segment.meters, leg.weakness == :gap)
    }
  }

  distances
}

fn longest_of(streets: [Street]) -> List<Street> {
  proved require streets.all_distinct(street => street.name)
  claim result.all_distinct(street => street.name)
    and every street in result { streets.has(street) }
  claim result.size == min(streets.size, 8)
  claim every other in streets {
    result.has(other)
      or (result.size == 8 and every street in result { meters_of(street) >= meters_of(other) })
  }

  ranked = streets.sorted_by(street => -street.distance.total())
  longest = ranked.first_items(max_streets)
  spec rest = ranked[longest.size..]
  prove streets.filter(street => longest.has(street)).size == longest.size by {
    permutation_distinct(streets, ranked, street => street.name)
    permutation_filter(streets, ranked, street => longest.has(street))
    prove ranked == longest + rest
    filter_none(rest, street => longest.has(street))
  }

  streets.filter(street => longest.has(street))
}
