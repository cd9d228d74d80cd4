// These tests run the real main on a simulated network and clock.
import server/scenarios { checkpoint, send_sigterm, udp_connect_to, write_bytes }
import ./reply
import ./request { Request }
import ./town { Town }
import ./trip { Sample }

with scenarios

fn with_server(scenario: fn()) {
  var map = Town.new()
  map.street("Sabang", [(0, 0), (1000, 0), (1000, 3000)])
  scenarios.run(
    main,
    settings: ["--map", "town.opl", "--listen", "127.0.0.1:8090"],
    files: [("town.opl", map.opl())],
    scenario,
  )
}

// Sends a datagram from the named phone, and returns the reply, which is empty if none came.
fn send(phone: Str, datagram: [u8]) -> List<u8> {
  udp_connect_to(phone, 8090)
  write_bytes(phone, datagram, 1s).bytes()
}

fn trip_at_sea() -> Request {
  samples = List.filled_by(2, second => Sample { second, latitude: 0, longitude: 0, accuracy: 5 })
  Request { id: 7, wants_path: false, samples }
}

test "a request that can't be answered is refused, with its id and the reason" {
  with_server(() => {
    var datagram = trip_at_sea().encode()
    expect send("phone", datagram) == "RODE\0\0\0\0\0\0\0".bytes + [7, 4]
    expect send("phone", datagram[..20]) == reply.encode(7, :malformed)
    datagram[12] = 2
    expect send("phone", datagram) == reply.encode(7, :unknown_version)
  })
}

test "a datagram that isn't a request gets no reply" {
  with_server(() => {
    expect send("phone", "GET / HTTP/1.1\r\n\r\n").is_empty()
    expect send("phone", trip_at_sea().encode()[..15]).is_empty()
    expect send("phone", reply.encode(7, :malformed) + List.filled(20, u8(0))).is_empty()
  })
}

test "the server won't start on a faulty map" {
  with_server(() => {
    scenarios.write_file("bad.opl", "n1 x106.8 y-6.2\n<osm>")
    result = scenarios.run_command("--map bad.opl --listen 127.0.0.1:8091")
    expect result.exit_code == 2 and result.stderr.contains("line 2: this isn't a node")
  })
}

test "a shutdown is prompt" {
  with_server(() => {
    since = checkpoint()
    send_sigterm()
    expect since.exit_codes() == [0] and checkpoint().at - since.at < 1000
  })
}
