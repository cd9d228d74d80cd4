// The main streets that a rider took.
part of report

pub data Street { name: Text, distance: Distance }

const max_streets = 8
const min_street_meters = 50  // Any less may be just a crossing.

// Returns the named streets with the most meters, in the order that the rider first entered them.
fn main_streets(ways: [Way], legs: [Leg]) -> List<Street> {
  var distances = Map<Text, Distance>()
  for leg in legs {
    for segment in leg.segments {
      name = ways[segment.way].name
      if name.is_empty() { continue }
      distances.get_or_insert(name, Distance {}).add(segment.meters, leg.weakness == :gap)
    }
  }

  streets = distances
    .map((name, distance) => Street { name, distance })
    .filter(street => street.distance.total() >= min_street_meters)
  longest = streets.sorted_by(street => -street.distance.total())
  streets.filter(street => longest.first_items(max_streets).has(street))
}
