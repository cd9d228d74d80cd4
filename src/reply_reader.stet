// Reads a reply, as a phone would. Each reader claims that if a value's bytes come next, it returns
// that value and moves past them. A verdict is only known to be absent by the datagram's end, so
// the readers that reach it need their value's bytes to be all that's left.
part of reply

// No two replies have the same bytes, so a report's observed and inferred meters can't be confused.
pub proof fn reads_back(id: u64, reply: Reply) { claim decode(id, encode(id, reply)) == reply }

type Unreadable {}

// Returns none unless the datagram is a whole reply to the request with this id.
pub fn decode(id: u64, datagram: [u8]) -> Reply? {
  claim every reply: Reply {
    if datagram == reply_bytes(id, reply) { result == reply }
  }

  var input = cursor.new(try datagram.strip_prefix(magic))
  (its_id, reply) = (input.be64(), read_reply(edit input)) catch _ { return none }
  if its_id == id and input.is_at_end() { reply } else { none }
}

fn read_reply(edit input: cursor.Cursor) -> Reply {
  claim every reply: Reply {
    if old input.rest == body_bytes(reply) {
      succeeds and result == reply and input.rest.is_empty()
    }
  }

  status = input.u8()
  if status == measured_status { return :measured(read_report(edit input)) }
  if status == needs_room_status { return :needs_room(input.be16()) }
  :refused(Refusal.all.first_where(refusal => refusal.status == status) else fail Unreadable {})
}

fn read_report(edit input: cursor.Cursor) -> Report {
  claim every report: Report {
    if old input.rest == report_bytes(report) {
      succeeds and result == report and input.rest.is_empty()
    }
  }

  Report {
    distance: read_distance(edit input),
    streets: read_streets(edit input),
    stretches: read_stretches(edit input),
    path: read_path(edit input),
    fare_check: read_fare_check(edit input),
  }
}

fn read_distance(edit input: cursor.Cursor) -> Distance {
  claim every distance: Distance {
    if (old input.rest).starts_with(distance_bytes(distance)) {
      succeeds and result == distance and old input.rest == distance_bytes(distance) + input.rest
    }
  }

  Distance { observed: input.varint_size(), inferred: input.varint_size() }
}

fn read_streets(edit input: cursor.Cursor) -> List<Street> {
  claim every streets: List<Street> {
    if (old input.rest).starts_with(streets_bytes(streets)) {
      succeeds and result == streets and old input.rest == streets_bytes(streets) + input.rest
    }
  }

  count = input.varint_size()
  var found = List<Street>()
  for at in 0..count {
    invariant every streets: List<Street> {
      if (old input.rest).starts_with(streets_bytes(streets)) {
        count == streets.size
          and found == streets[..at]
          and old input.rest
            == leb128.encoding(count) + streets[..at].flat_map(street_bytes) + input.rest
      }
    }

    found.push(read_street(edit input))
  }

  found
}

fn read_street(edit input: cursor.Cursor) -> Street {
  claim every street: Street {
    if (old input.rest).starts_with(street_bytes(street)) {
      succeeds and result == street and old input.rest == street_bytes(street) + input.rest
    }
  }

  name = input.length_prefixed().utf8() else fail Unreadable {}
  Street { name, distance: read_distance(edit input) }
}

fn read_stretches(edit input: cursor.Cursor) -> List<Stretch> {
  claim every stretches: List<Stretch> {
    if (old input.rest).starts_with(stretches_bytes(stretches)) {
      succeeds and result == stretches and old input.rest == stretches_bytes(stretches) + input.rest
    }
  }

  count = input.varint_size()
  var found = List<Stretch>()
  for at in 0..count {
    invariant every stretches: List<Stretch> {
      if (old input.rest).starts_with(stretches_bytes(stretches)) {
        count == stretches.size
          and found == stretches[..at]
          and old input.rest
            == leb128.encoding(count) + stretches[..at].flat_map(stretch_bytes) + input.rest
      }
    }

    found.push(read_stretch(edit input))
  }

  found
}

fn read_stretch(edit input: cursor.Cursor) -> Stretch {
  claim every stretch: Stretch {
    if (old input.rest).starts_with(stretch_bytes(stretch)) {
      succeeds and result == stretch and old input.rest == stretch_bytes(stretch) + input.rest
    }
  }

  code = input.u8()
  Stretch {
    weakness: Weakness.all.first_where(weakness => weakness.code == code) else fail Unreadable {},
    from: read_second(edit input),
    until: read_second(edit input),
    start: input.varint_size(),
    meters: input.varint_size(),
  }
}

fn read_second(edit input: cursor.Cursor) -> Second {
  claim every second: Second {
    if (old input.rest).starts_with(leb128.encoding(second)) {
      succeeds and result == second and old input.rest == leb128.encoding(second) + input.rest
    }
  }

  Second.of(input.varint_size()) else fail Unreadable {}
}

fn read_path(edit input: cursor.Cursor) -> List<Section> {
  claim every path: List<Section> {
    if (old input.rest).starts_with(path_bytes(path)) {
      succeeds and result == path and old input.rest == path_bytes(path) + input.rest
    }
  }

  count = input.varint_size()
  var found = List<Section>()
  for at in 0..count {
    invariant every path: List<Section> {
      if (old input.rest).starts_with(path_bytes(path)) {
        count == path.size
          and found == path[..at]
          and old input.rest
            == leb128.encoding(count) + path[..at].flat_map(section_bytes) + input.rest
      }
    }

    found.push(read_section(edit input))
  }

  found
}

fn read_section(edit input: cursor.Cursor) -> Section {
  claim every section: Section {
    if (old input.rest).starts_with(section_bytes(section)) {
      succeeds and result == section and old input.rest == section_bytes(section) + input.rest
    }
  }

  (way, meters) = (zigzag.read(edit input), input.varint_size())
  Section { way, meters, is_inferred: input.u8() != 0 }
}

fn read_fare_check(edit input: cursor.Cursor) -> FareCheck? {
  claim every fare_check: FareCheck? {
    if old input.rest == fare_check_bytes(fare_check) {
      succeeds and result == fare_check and input.rest.is_empty()
    }
  }

  if input.is_at_end() { return none }
  code = input.u8()
  FareCheck {
    verdict: Verdict.all.first_where(verdict => verdict.code == code) else fail Unreadable {},
    sure_distance: input.varint_size(),
    shortest_route: input.varint_size(),
  }
}
