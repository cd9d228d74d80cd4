// Plays a phone's part, for trying a server from the command line.
import csv
import net
import settings
import tasks
import ./budgets
import ./reply { Reply }
import ./report { Distance, FareCheck, Report }
import ./request { Request, max_datagram_size }
import ./trip { Latitude, Longitude, Order, Paid, Sample, Second, units_per_degree }

const usual_size = 1200

pub type Error = bad_sample(number: Int) | too_few_samples | too_many_samples | no_reply

pub Error is Shown {
  fn text(self) -> LogLine {
    match self {
      :bad_sample(number) => "sample {number} is out of range, or earlier than the one before"
      :too_few_samples => "a trip needs at least two samples"
      :too_many_samples => "the trip doesn't fit in one datagram"
      :no_reply => "the server didn't reply"
    }
  }
}

data Row is csv.Csv { second: Int, latitude: F64, longitude: F64, accuracy: F64? }

pub fn read_samples(text: Str) -> List<Sample> {
  var samples = List<Sample>()
  for at, row in csv.decode<Row>(text, ',') {
    sample = sample_of(row) else fail Error.bad_sample(at + 1)
    if samples.last() is some(last) and last.second > sample.second {
      fail Error.bad_sample(at + 1)
    }

    samples.push(sample)
  }

  if samples.size < 2 { fail Error.too_few_samples }
  samples
}

fn sample_of(row: Row) -> Sample? {
  accuracy = try (row.accuracy else 0.0).ceil().to_int()
  Sample {
    second: try Second.of(row.second),
    latitude: try Latitude.of(try (row.latitude * F64(units_per_degree)).round().to_int()),
    longitude: try Longitude.of(try (row.longitude * F64(units_per_degree)).round().to_int()),
    accuracy: try u8.of(min(accuracy, 255)),  // In the protocol, 255 means that or worse.
  }
}

pub fn ask(
  server: settings.Peer,
  samples: [Sample],
  wants_path: Bool,
  paid: Paid? = none,
  order: Order? = none,
) -> Reply {
  if samples.size > 0xffff { fail Error.too_many_samples }
  id = Random.bytes(8).be64(0) else panic("there are 8 bytes")
  trip = Request { id, wants_path, samples: copy samples, paid, order }
  :ok(socket) = Udp.connect(server.host, server.port) else fail Error.no_reply
  first = exchange(socket, trip, usual_size)
  :needs_room(size) = first else return first

  // With a new id, a late copy of the first reply can't be taken for the second.
  exchange(socket, Request { ..trip, id: id +% 1 }, size)
}

fn exchange(socket: net.Socket, trip: Request, size: Size) -> Reply {
  datagram = trip.encode(size)
  if datagram.size > max_datagram_size { fail Error.too_many_samples }

  // What the server is busy with may be another copy, so that's only the answer once all have had
  // it.
  var unanswered = 0, was_busy = false
  for timeout in budgets.client_timeouts {
    if Udp.write(socket, datagram) is not :sent { break }
    unanswered += 1
    until = Clock.monotonic() + timeout
    while tasks.limit_waits(until - Clock.monotonic(), () => receive(socket, trip.id))
        is some(answer) {
      unanswered -= 1
      if answer is not :refused(:busy) or unanswered == 0 { return answer }
      was_busy = true
    }
  }

  if was_busy { :refused(:busy) } else { fail Error.no_reply }
}

fn receive(socket: net.Socket, id: u64) -> Reply? {
  loop {
    var bytes = List<u8>()
    :ok(_, _) = Udp.receive(socket, edit bytes, max_datagram_size) else return none
    if reply.decode(id, bytes) is some(answer) { return answer }
  }
}

pub fn describe_fare_check(paid: Paid, checked: FareCheck) -> Text {
  """
    Paid for: {paid} m
    Verdict: {checked.verdict.words}
    Sure distance: {checked.sure_distance} m
    Shortest legal route: {checked.shortest_route} m
    """
}

pub fn describe(report: Report) -> Text {
  var lines: List<Text> = ["Distance: {describe_distance(report.distance)}"]
  if report.stretches.any(stretch => stretch.weakness is :uncovered) {
    lines.push("Part of the trip isn't covered, so the ride may have been longer.")
  }

  if not report.streets.is_empty() { lines.push("Main streets:") }
  for street in report.streets {
    lines.push("  {printable(street.name)}: {describe_distance(street.distance)}")
  }

  if not report.stretches.is_empty() { lines.push("Weak evidence:") }
  for each in report.stretches {
    place = "seconds {each.from} to {each.until}, {each.meters} m starting at {each.start} m"
    lines.push("  {place}: {each.weakness.message}")
  }

  if not report.path.is_empty() { lines.push("Path:") }
  for section in report.path {
    lines.push(
      "  way {section.way}: {section.meters} m{if section.is_inferred { ", inferred" } else { "" }}"
    )
  }

  lines.join("\n")
}

fn describe_distance(distance: Distance) -> Text {
  if distance.inferred == 0 { return "{distance.observed} m" }
  "{distance.total()} m ({distance.observed} m observed, {distance.inferred} m inferred)"
}

// Anyone can edit the map, so a name mustn't be able to control the terminal.
fn printable(name: Str) -> Text {
  var text = ""
  for char in name.chars {
    text.push_char(if char.is_unsafe_to_print() { '?' } else { char })
  }

  text
}
