import fake_net { FakeUdp, Network, new_fake_network, no_faults }
import ./report { Section, Street, Stretch }
import ./request

const header = "second,latitude,longitude,accuracy\n"

test "samples are read from CSV" {
  expect read_samples("{header}0,-6.200004,106.82,7.2\n5,-6.2,106.820006,\n5,0,0,900\n") == [
    Sample { second: 0, latitude: -620_000, longitude: 10_682_000, accuracy: 8 },
    Sample { second: 5, latitude: -620_000, longitude: 10_682_001, accuracy: 0 },
    Sample { second: 5, latitude: 0, longitude: 0, accuracy: 255 },
  ]
}

test "a sample that's out of order or out of range is refused" {
  row = each("4,-6.2,106.8,5", "9,106.8,-6.2,5", "9,-6.2,1e300,5", "9,-6.2,106.8,-3")
  expect read_samples("{header}5,-6.2,106.8,5\n{row}\n") fails Error.bad_sample(2)
}

expect read_samples("{header}5,-6.2,106.8,5\n") fails Error.too_few_samples

test "a report is described with its inferred meters and its missing end" {
  distance = Distance { observed: 0, inferred: 100 }
  report = Report {
    distance,
    streets: [Street { name: "Sa\nbang", distance }],
    stretches: [Stretch { weakness: :uncovered, from: 70, until: 90, start: 100, meters: 0 }],
    path: [Section { way: 9, meters: 100, is_inferred: true }],
  }

  expect describe(report) == """
    Distance: 100 m (0 m observed, 100 m inferred)
    Part of the trip isn't covered, so the ride may have been longer.
    Main streets:
      Sa?bang: 100 m (0 m observed, 100 m inferred)
    Weak evidence:
      seconds 70 to 90, 0 m starting at 100 m: {report.stretches[0].weakness.message}
    Path:
      way 9: 100 m, inferred
    """
}

// What becomes of one copy of a request. The server replies within 30 s, if it does at all.
type Tenths = Int where 0 <= it < 295
type Fate = lost | busy(Tenths) | answered(Tenths)

// Waits for a copy and gives it its fate. Returns the reply, if one was sent.
fn serve_copy(socket: net.Socket, fate: Fate) -> Reply? {
  var bytes = List<u8>()
  :ok(_, sender) = Udp.receive(socket, edit bytes, max_datagram_size) else return none
  (answer, tenths) = match fate {
    :lost => return none
    :busy(tenths) => (Reply.refused(:busy), tenths)
    :answered(tenths) => (Reply.refused(:too_large), tenths)
  }

  _ = tasks.sleep(100ms * tenths)
  id = request.id_of(bytes) else panic("it's a request")
  _ = Udp.reply(socket, sender, reply.encode_within(id, answer, bytes.size))
  answer
}

test "the rider gets the answer to any copy of a request, and is told busy only without one" (
  fates: [Fate; 3],
) with Network = new_fake_network(no_faults), Udp = FakeUdp {} {
  socket = net.listen_udp("127.0.0.1", 9000)
  server = settings.parse_peer("127.0.0.1:9000") else panic("that's an address")
  samples = read_samples("{header}0,1,1,5\n9,1,1,5\n")
  (told, sent) = tasks.all(
    () => some(ask(server, samples, false)) catch _ { none },
    () => tasks.limit_waits(2m, () => tasks.map(fates, fate => serve_copy(socket, fate))),
  )

  replies = sent.filter_map(each => each)
  expect told == (replies.first_where(each => each != :refused(:busy)) else replies.first())

  // The server may have been busy with just the copy whose answer was lost, so another is sent.
  if told == :refused(:busy) and fates[0] is :lost { expect Udp.write.calls.size == 3 }
}
