// The datagram that the server sends back. PROTOCOL.md gives its layout.
part reply_layout, reply_reader

import cursor
import leb128
import ./legs { Weakness }
import ./report { Distance, FareCheck, Report, Section, Street, Stretch, Verdict }
import ./request
import ./trip { Second }
import ./zigzag

// This differs from a request's, so that two servers can't be made to answer each other forever.
const magic = "RODE"

const measured_status: u8 = 0
const needs_room_status: u8 = 1

pub table Refusal | status: u8 | message: Literal {
  unknown_version | 2          | "the server doesn't speak this version of the protocol"
  malformed       | 3          | "the server couldn't read the request"
  no_match        | 4          | "the samples don't follow any ways that are open to motorcycles"
  too_large       | 5          | "the trip is too much for one request, so send it in parts"
  busy            | 6          | "the server is busy, so try again later"
  server_fault    | 7          | "the server has a bug"
}

pub type Reply = measured(Report) | needs_room(u16) | refused(Refusal)

// Anyone can put someone else's address on a request, so a reply is no larger than `room`, which is
// the request's size. A report is never trimmed to fit: the phone is asked to pad its request.
pub fn encode_within(id: u64, reply: Reply, room: Size) -> List<u8> {
  require room >= request.header_size
  claim result.size <= room
  claim is_sent_as(reply, id, room, result)

  whole = encode(id, reply)
  if whole.size <= room { return whole }
  if whole.size > request.max_datagram_size { return encode(id, :refused(:too_large)) }
  encode(id, :needs_room(u16(whole.size)))
}

fn encode(id: u64, reply: Reply) -> List<u8> {
  claim result == reply_bytes(id, reply)
  claim reply is :measured(_) or result.size <= request.header_size

  var out = copy magic.bytes
  out.put_be64(id)
  match reply {
    :measured(report) => {
      out.push(measured_status)
      put_report(edit out, report)
    }
    :needs_room(size) => {
      out.push(needs_room_status)
      out.put_be16(size)
    }
    :refused(refusal) => out.push(refusal.status)
  }

  out
}

fn put_number(edit out: List<u8>, number: Size) {
  claim out == old out + leb128.encoding(number)

  leb128.put(edit out, u64(number))
}

fn put_distance(edit out: List<u8>, distance: Distance) {
  put_number(edit out, distance.observed)
  put_number(edit out, distance.inferred)
}

fn put_report(edit out: List<u8>, report: Report) {
  claim out == old out + report_bytes(report)

  put_distance(edit out, report.distance)
  put_streets(edit out, report.streets)
  put_stretches(edit out, report.stretches)
  put_path(edit out, report.path)
  put_fare_check(edit out, report.fare_check)
}

fn put_streets(edit out: List<u8>, streets: [Street]) {
  claim out == old out + streets_bytes(streets)

  put_number(edit out, streets.size)
  for at, street in streets {
    invariant out == old out + leb128.encoding(streets.size) + streets[..at].flat_map(street_bytes)

    cursor.put_length_prefixed(edit out, street.name)
    put_distance(edit out, street.distance)
  }
}

fn put_stretches(edit out: List<u8>, stretches: [Stretch]) {
  claim out == old out + stretches_bytes(stretches)

  put_number(edit out, stretches.size)
  for at, stretch in stretches {
    invariant out
      == old out + leb128.encoding(stretches.size) + stretches[..at].flat_map(stretch_bytes)

    out.push(stretch.weakness.code)
    put_number(edit out, stretch.from)
    put_number(edit out, stretch.until)
    put_number(edit out, stretch.start)
    put_number(edit out, stretch.meters)
  }
}

fn put_path(edit out: List<u8>, path: [Section]) {
  claim out == old out + path_bytes(path)

  put_number(edit out, path.size)
  for at, section in path {
    invariant out == old out + leb128.encoding(path.size) + path[..at].flat_map(section_bytes)

    zigzag.put(edit out, section.way)
    put_number(edit out, section.meters)
    out.push(if section.is_inferred { 1 } else { 0 })
  }
}

fn put_fare_check(edit out: List<u8>, fare_check: FareCheck?) {
  claim out == old out + fare_check_bytes(fare_check)

  checked = fare_check else return
  out.push(checked.verdict.code)
  put_number(edit out, checked.sure_distance)
  put_number(edit out, checked.shortest_route)
}
