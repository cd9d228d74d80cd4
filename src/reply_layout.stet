// A reply's bytes as PROTOCOL.md gives them, for the claims on its writer and reader. It has its
// own copy of every code, so that it can't share a slip with them.
part of reply

// A reply is sent whole if it fits in `room`. Otherwise the phone is told what size would do.
pub spec fn is_sent_as(reply: Reply, id: u64, room: Int, bytes: [u8]) -> Bool {
  size = reply_bytes(id, reply).size
  if size <= room { return bytes == reply_bytes(id, reply) }
  bytes
    == reply_bytes(id, if size <= 65_507 { :needs_room(u16(size)) } else { :refused(:too_large) })
}

spec fn reply_bytes(id: u64, reply: Reply) -> [u8] {
  "RODE".bytes + big_endian_bytes(Int(id), 8) + body_bytes(reply)
}

spec fn body_bytes(reply: Reply) -> [u8] {
  match reply {
    :measured(report) => [0] + report_bytes(report)
    :needs_room(size) => [1] + big_endian_bytes(Int(size), 2)
    :refused(:unknown_version) => [2]
    :refused(:malformed) => [3]
    :refused(:no_match) => [4]
    :refused(:too_large) => [5]
    :refused(:busy) => [6]
    :refused(:server_fault) => [7]
  }
}

spec fn report_bytes(report: Report) -> [u8] {
  distance_bytes(report.distance)
    + streets_bytes(report.streets)
    + stretches_bytes(report.stretches)
    + path_bytes(report.path)
    + fare_check_bytes(report.fare_check)
}

spec fn distance_bytes(distance: Distance) -> [u8] {
  leb128.encoding(distance.observed) + leb128.encoding(distance.inferred)
}

spec fn streets_bytes(streets: [Street]) -> [u8] {
  leb128.encoding(streets.size) + streets.flat_map(street_bytes)
}

spec fn street_bytes(street: Street) -> [u8] {
  leb128.encoding(street.name.size) + street.name.bytes + distance_bytes(street.distance)
}

spec fn stretches_bytes(stretches: [Stretch]) -> [u8] {
  leb128.encoding(stretches.size) + stretches.flat_map(stretch_bytes)
}

spec fn stretch_bytes(stretch: Stretch) -> [u8] {
  [reason_byte(stretch.weakness)]
    + leb128.encoding(stretch.from)
    + leb128.encoding(stretch.until)
    + leb128.encoding(stretch.start)
    + leb128.encoding(stretch.meters)
}

spec fn reason_byte(weakness: Weakness) -> u8 {
  match weakness {
    :gap => 1
    :uncovered => 2
    :detour => 3
    :strays => 4
    :noisy => 5
    :parallel => 6
  }
}

spec fn path_bytes(path: [Section]) -> [u8] {
  leb128.encoding(path.size) + path.flat_map(section_bytes)
}

spec fn section_bytes(section: Section) -> [u8] {
  zigzag.encoding(section.way)
    + leb128.encoding(section.meters)
    + [if section.is_inferred { 1 } else { 0 }]
}

spec fn fare_check_bytes(fare_check: FareCheck?) -> [u8] {
  checked = fare_check else return []
  [verdict_byte(checked.verdict)]
    + leb128.encoding(checked.sure_distance)
    + leb128.encoding(checked.shortest_route)
}

spec fn verdict_byte(verdict: Verdict) -> u8 {
  match verdict {
    :under_any_route => 1
    :under_ridden => 2
    :cannot_tell => 3
    :no_shortfall => 4
  }
}
