// The path as the rider is sent it.
part of report

// Consecutive segments on one OpenStreetMap way, which are all observed or all inferred.
pub data Section { way: Int, meters: Int, is_inferred: Bool }

spec fn inferred_length(path: [Section]) -> Int {
  path.sum(section => if section.is_inferred { section.meters } else { 0 })
}

fn sections_of(ways: [Way], legs: [Leg]) -> List<Section> {
  claim result.sum(section => section.meters) == length(path_of(legs))
  claim inferred_length(result) == gap_length(legs)

  var sections = List<Section>()
  for leg in legs {
    for segment in leg.segments {
      way = ways[segment.way].osm_id
      add_section(edit sections, Section {
        way,
        meters: segment.meters,
        is_inferred: leg.weakness == :gap,
      })
    }
  }

  sections
}

fn add_section(edit sections: List<Section>, next: Section) {
  if sections.last() is some(last)
      and last.way == next.way
      and last.is_inferred == next.is_inferred {
    sections[sections.size - 1].meters += next.meters
  } else {
    sections.push(next)
  }
}
