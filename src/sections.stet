// The path as the rider is sent it.
part of report

// Consecutive segments on one OpenStreetMap way, which are all observed or all inferred.
pub data Section { way: Int, meters: Size, is_inferred: Bool }

spec fn inferred_length(path: [Section]) -> Int {
  path.sum(section => if section.is_inferred { section.meters } else { 0 })
}

spec fn way_id(ways: [Way], segment: Segment) -> Int { ways.get(segment.way)?.osm_id else 0 }

spec fn piece_of(ways: [Way], leg: Leg, segment: Segment) -> Section {
  Section { way: way_id(ways, segment), meters: segment.meters, is_inferred: leg.weakness == :gap }
}

// The path with a section for every segment.
spec fn pieces_of(ways: [Way], legs: [Leg]) -> [Section] {
  legs.flat_map(leg => leg.segments.map(segment => piece_of(ways, leg, segment)))
}

spec fn stands_for(section: Section, run: [Section]) -> Bool {
  section.meters == run.sum(piece => piece.meters) and every piece in run {
    piece.way == section.way and piece.is_inferred == section.is_inferred
  }
}

// The pieces can be cut into runs, so that each section stands for one, in order.
spec fn summarizes(sections: [Section], pieces: [Section]) -> Bool {
  last = sections.last() else return pieces.is_empty()
  any start in 0..pieces.size {
    stands_for(last, pieces[start..]) and summarizes(sections[..sections.size - 1], pieces[..start])
  }
}

spec fn is_open_way(roads: Roads, id: Int) -> Bool {
  any way in roads.ways {
    way.osm_id == id and (way.access.forward or way.access.backward)
  }
}

// At some node a motorcycle may arrive by the first way, and leave by the second.
spec fn leads_to(roads: Roads, first: Int, second: Int) -> Bool {
  any arrival in roads.segments {
    any departure in roads.segments {
      arrival.to == departure.from
        and way_id(roads.ways, arrival) == first
        and way_id(roads.ways, departure) == second
    }
  }
}

spec fn can_be_ridden(roads: Roads, sections: [Section]) -> Bool {
  (every section in sections { is_open_way(roads, section.way) })
    and every at in 1..sections.size { leads_to(roads, sections[at - 1].way, sections[at].way) }
}

fn sections_of(ways: [Way], legs: [Leg]) -> List<Section> {
  claim summarizes(result, pieces_of(ways, legs))
  claim result.sum(section => section.meters) == length(path_of(legs))
  claim inferred_length(result) == gap_length(legs)

  var sections = List<Section>()
  for at, leg in legs {
    invariant summarizes(sections, pieces_of(ways, legs[..at]))
    invariant sections.sum(section => section.meters) == length(path_of(legs[..at]))
    invariant inferred_length(sections) == gap_length(legs[..at])

    spec before = sections
    spec var pieces = pieces_of(ways, legs[..at])
    for done, segment in leg.segments {
      invariant pieces
        == pieces_of(ways, legs[..at]) + leg.segments[..done].map(each => piece_of(ways, leg, each))
      invariant summarizes(sections, pieces)
      invariant sections.sum(section => section.meters)
        == before.sum(section => section.meters) + length(leg.segments[..done])
      invariant inferred_length(sections)
        == inferred_length(before)
          + if leg.weakness == :gap { length(leg.segments[..done]) } else { 0 }

      way = ways[segment.way].osm_id
      next = Section { way, meters: segment.meters, is_inferred: leg.weakness == :gap }
      add_section(edit sections, next, proof_only(pieces))
      spec pieces += [next]
    }
  }

  sections
}

fn add_section(edit sections: List<Section>, next: Section, pieces: ProofOnly<List<Section>>) {
  proved require summarizes(sections, pieces)
  claim summarizes(sections, pieces + [next])

  if sections.last() is some(last)
      and last.way == next.way
      and last.is_inferred == next.is_inferred {
    sections[sections.size - 1].meters += next.meters
  } else {
    sections.push(next)
  }
}

proof fn pieces_follow_path(ways: [Way], legs: [Leg]) {
  claim pieces_of(ways, legs).map(piece => piece.way)
    == path_of(legs).map(segment => way_id(ways, segment))
}

proof fn summary_can_be_ridden(
  roads: Roads,
  sections: [Section],
  pieces: [Section],
  path: [Segment],
) {
  require summarizes(sections, pieces)
  require pieces.map(piece => piece.way) == path.map(segment => way_id(roads.ways, segment))
  require is_connected(path) and every segment in path { roads.segments.has(segment) }
  claim can_be_ridden(roads, sections)

  // The path can be ridden segment by segment, and joining runs on one way adds no turn.
  prove can_be_ridden(roads, pieces)

  summary_keeps_turns(roads, sections, pieces)
}

proof fn summary_keeps_turns(roads: Roads, sections: [Section], pieces: [Section]) {
  require summarizes(sections, pieces) and can_be_ridden(roads, pieces)
  claim can_be_ridden(roads, sections)
  claim sections.last()?.way == pieces.last()?.way
  decreases sections.size

  if sections.last() is some(last) {
    earlier = sections[..sections.size - 1]
    if range_list(0, pieces.size).first_where(
      start => stands_for(last, pieces[start..]) and summarizes(earlier, pieces[..start])
    ) is some(start) {
      summary_keeps_turns(roads, earlier, pieces[..start])
    }
  }
}
