// These tests run the real main on a simulated network and clock.
import codec
import tasks
import server/scenarios { checkpoint, send_sigterm, udp_connect_to, write_bytes }
import ./checks { fare_check_of, labels }
import ./reply { Reply }
import ./report { Report, Street }
import ./request { Request }
import ./town { Town, grid_town, ride, sample, straight }
import ./trip { Order, Paid, Sample }

with scenarios

const ask_command = "ask --server 127.0.0.1:8090 --trip trip.csv"

fn with_server(scenario: fn()) {
  var map = Town.new()
  map.street("Sabang", [(0, 0), (1000, 0), (1000, 3000)])
  with_server_on(map, scenario)
}

fn with_server_on(map: Town, scenario: fn()) {
  scenarios.run(
    main,
    settings: ["serve", "--map", "town.opl", "--listen", "127.0.0.1:8090"],
    files: [("town.opl", map.opl())],
    scenario,
  )
}

// Sends a datagram from the named phone, and returns the reply, which is empty if none came.
fn send(phone: Str, datagram: [u8]) -> List<u8> {
  udp_connect_to(phone, 8090)
  write_bytes(phone, datagram, 1s).bytes()
}

fn ask(phone: Str, request: Request, size: Size = 1200) -> Reply? {
  reply.decode(request.id, send(phone, request.encode(size)))
}

fn request_for(samples: [Sample]) -> Request {
  Request { id: 7, wants_path: false, samples: copy samples }
}

fn measured(reply: Reply?) -> Report {
  some(:measured(report)) = reply else panic("the trip wasn't measured")
  report
}

test "a trip is measured, with its gap kept apart, and its path if that's asked for" {
  samples = ride([(0, 0), (1000, 0)]) + ride([(1000, 1500), (1000, 2400)], from_second: 300)
  with_server(() => {
    report = measured(ask("phone", request_for(samples)))
    expect (report.distance.observed - 1900).abs() <= 30
    expect (report.distance.inferred - 1500).abs() <= 30
    expect report.streets == [Street { name: "Sabang", distance: report.distance }]
    expect labels(report.stretches) == "gap 100-300"
    expect report.path.is_empty()

    path = measured(ask("phone", Request { ..request_for(samples), wants_path: true })).path
    expect path.map(section => section.is_inferred) == [false, true, false]
    expect path.sum(section => section.meters) == report.distance.total()
  })
}

test "a trip that leaves the map says which time isn't covered" {
  with_server(() => {
    stretches = measured(ask("phone", request_for(ride([(1000, 0), (0, 0), (0, -900)])))).stretches
    expect labels(stretches) == "uncovered 100-190"
  })
}

test "a request that's smaller than its reply has to be padded" {
  request = Request { ..request_for(ride([(0, 0), (1000, 0)], 100)), paid: each(none, 900) }
  with_server(() => {
    some(:needs_room(size)) = ask("phone", request, 0) else panic("it should need padding")
    expect ask("phone", request, size - 1) == :needs_room(size)
    expect ask("phone", request, size) == ask("phone", request)
    expect ask("phone", request, size) is some(:measured(_))
    expect (measured(ask("phone", request, size)).fare_check is none) == (request.paid is none)
  })
}

test "a paid distance adds a verdict to the end of the same reply, and nothing to a refusal" {
  plain = Request { ..request_for(ride([(0, 0), (1000, 0)])), wants_path: each(false, true) }
  off_map = request_for(ride([(0, 900), (100, 900)]))
  with_server(() => {
    report = send("phone", plain.encode(1200))
    short = send("phone", Request { ..plain, paid: 800 }.encode(1200))
    full = send("phone", Request { ..plain, paid: 1000 }.encode(1200))
    figures = short[report.size + 1..]
    expect figures.size == 4

    // The codes that PROTOCOL.md gives these verdicts.
    (under_any_route, no_shortfall) = (u8(1), u8(4))
    expect short == report + [under_any_route] + figures
      and full == report + [no_shortfall] + figures
    expect send("phone", Request { ..off_map, paid: 800 }.encode())
      == send("phone", off_map.encode())
  })
}

// Sends the first request in PROTOCOL.md, with these flags, and these bytes before its padding.
fn send_example(flags: Str, rest: Str) -> List<u8> {
  hex = "52494445 0000000000000007 01 {flags} 0002 00bfd74ba0fa970a08 0a00780c {rest}"
  bytes = codec.from_hex(hex.replace(" ", "")) else panic("that's hex")
  send("phone", bytes + List.filled(100, u8(0)))
}

test "an order that has every sample gets the same reply, and one that leaves just one is refused" {
  with_server(() => {
    expect reply.decode(7, send_example("00", "")) is some(:measured(_))
    expect send_example("04", "00 0a") == send_example("00", "")
    expect send_example("06", "e807 00 0a") == send_example("02", "e807")
    expect reply.decode(7, send_example("04", "00 09")) == :refused(:no_match)
    expect reply.decode(7, send_example("04", "0a 0a")) == :refused(:malformed)
  })
}

test "a request that can't be answered is refused, with its id and the reason" {
  with_server(() => {
    var datagram = request_for(ride([(0, 900), (100, 900)])).encode()
    expect send("phone", datagram) == "RODE\0\0\0\0\0\0\0".bytes + [7, 4]
    expect reply.decode(7, send("phone", datagram[..20])) == :refused(:malformed)
    datagram[12] = 2
    expect reply.decode(7, send("phone", datagram)) == :refused(:unknown_version)
  })
}

test "a datagram that isn't a request gets no reply" {
  datagram = request_for(ride([(0, 0), (1000, 0)])).encode()
  with_server(() => {
    expect send("phone", "GET / HTTP/1.1\r\n\r\n").is_empty()
    expect send("phone", datagram[..15]).is_empty()
    expect send("phone", send("phone", datagram)).is_empty()
  })
}

test "riders who ask at once each get their own answer, and the same one as if they'd asked alone" {
  requests = List.filled_by(3, i => Request {
    ..request_for(ride([(0, 0), (200 + 200 * i, 0)])),
    id: u64(i),
  })

  with_server(() => {
    together = simulate(only: [], () => tasks.map_index(3, i => ask("phone-{i}", requests[i])))
    for i, request in requests {
      expect (measured(together[i]).distance.total() - (200 + 200 * i)).abs() <= 30
      expect together[i] == ask("alone", request)
    }
  })
}

test "riders who ask at once about one trip each get the verdict on their own paid distance" {
  trip = request_for(ride([(0, 0), (1000, 0), (500, 0)]))
  amounts: List<Paid?> = [300, 1000, none, 1500]
  with_server(() => {
    replies = simulate(only: [], () => tasks.map_index(4, i => {
      ask("phone-{i}", Request { ..trip, paid: amounts[i] })
    }))

    expect replies.map(each => measured(each).fare_check?.verdict)
      == [:under_any_route, :under_ridden, none, :no_shortfall]
  })
}

test "riders who ask at once about one recording each get the report on their own order" {
  recording = request_for(ride([(0, 0), (1000, 0), (1000, 500)]))
  orders: List<Order?> = [
    Order { pickup: 0, dropoff: 30 },
    none,
    Order { pickup: 60, dropoff: 150 },
  ]
  with_server(() => {
    replies = simulate(only: [], () => tasks.map_index(3, i => {
      ask("phone-{i}", Request { ..recording, order: orders[i] })
    }))

    for i, meters in [300, 1500, 900] {
      expect (measured(replies[i]).distance.total() - meters).abs() <= 30
    }
  })
}

test "the server won't start on a faulty map" {
  with_server(() => {
    scenarios.write_file("bad.opl", "n1 x106.8 y-6.2\n<osm>")
    result = scenarios.run_command("serve --map bad.opl --listen 127.0.0.1:8091")
    expect result.exit_code == 2 and result.stderr.contains("line 2: this isn't a node")
  })
}

test "the server won't start if two neighboring nodes of an open way are over 20 km apart" {
  (middle, complaint) = each(
    ("x106.83 y-6.2", "way 7 has neighboring nodes 2 and 3"),
    ("x0 y0", "way 7 has neighboring nodes 1 and 2"),
  )

  with_server(() => {
    map = "n1 x106.82 y-6.2\nn2 {middle}\nn3 x107.02 y-6.2\nw7 Thighway=primary Nn1,n2,n3"
    scenarios.write_file("far.opl", map)

    // The address is taken, so a server that accepts the map stops too, but for that reason.
    result = scenarios.run_command("serve --map far.opl --listen 127.0.0.1:8090")
    expect result.exit_code == 2 and result.stderr.contains(complaint)
  })
}

test "the client pads its request when the report is long" {
  // Every leg is weak, and takes more bytes to report than its sample took.
  var rows = "second,latitude,longitude,accuracy\n", second = 100_000
  for i in 0..200 {
    rows.add("{second},-6.2,{106.82 + 0.002 * F64(i / 2 % 2)},40\n")
    second += if i % 2 == 0 { 60 } else { 20 }
  }

  with_server(() => {
    scenarios.write_file("trip.csv", rows)
    result = scenarios.run_command("{ask_command} --path")
    expect result.exit_code == 0 and result.stdout.count("a gap in the samples") == 100
  })
}

fn csv_of(samples: [Sample]) -> Text {
  rows = samples.map(s => "{s.second},{F64(s.latitude) / 1e5},{F64(s.longitude) / 1e5},5\n")
  "second,latitude,longitude,accuracy\n" + rows.join("")
}

test "a trip file may have other columns, in any order, with CRLF and any clock" {
  samples = ride(straight)
  rows = samples.map(
    s => "5,10,{F64(s.longitude) / 1e5},{F64(s.latitude) / 1e5},{1_800_000_000 + s.second}\r\n"
  )

  with_server_on(grid_town(), () => {
    scenarios.write_file("trip.csv", csv_of(samples))
    usual = scenarios.run_command(ask_command)
    scenarios.write_file("trip.csv", "accuracy,speed,longitude,latitude,second\r\n" + rows.join(""))
    result = scenarios.run_command(ask_command)
    expect usual.stdout.starts_with("Distance: ")
    expect result.exit_code == 0 and result.stdout == usual.stdout
  })
}

test "the client names a column that a trip file lacks" {
  with_server(() => {
    scenarios.write_file("trip.csv", "second,latitude,longitude\n0,-6.2,106.82\n5,-6.2,106.8205\n")
    result = scenarios.run_command(ask_command)
    expect result.exit_code == 2 and result.stderr.contains("accuracy") and result.stdout == ""
  })
}

test "the client sends a long wait if it fits in one datagram, and says so if it doesn't" {
  wait = List.filled_by(20_000, second => sample(second, 0.0, 0.0))
  with_server_on(grid_town(), () => {
    scenarios.write_file("trip.csv", csv_of(wait[..16_000]))
    fits = scenarios.run_command(ask_command)
    expect fits.exit_code == 0 and fits.stdout == "Distance: 0 m\n"

    scenarios.write_file("trip.csv", csv_of(wait))
    too_long = scenarios.run_command(ask_command)
    expect too_long.exit_code == 1 and too_long.stdout == ""
    expect too_long.stderr.contains("the trip doesn't fit in one datagram")
  })
}

test "the client prints a verdict before its usual lines, and exits with 0 whatever it is" {
  (paid, words) = each(
    (1, "less than any legal route"),
    (2000, "less than you rode"),
    (2250, "can't tell"),
    (1_000_000, "no shortfall found"),
  )

  command = ask_command + each("", " --path")
  samples = ride([(0, 0), (1000, 0), (1000, 1000), (1000, 500)])
    .filter(each => not (60 < each.second < 140))
  with_server(() => {
    checked = fare_check_of(measured(ask("phone", Request { ..request_for(samples), paid: 1 })))
    scenarios.write_file("trip.csv", csv_of(samples))
    result = scenarios.run_command("{command} --paid {paid}")
    expect result.exit_code == 0 and result.stdout == """
      Paid for: {paid} m
      Verdict: {words}
      Sure distance: {checked.sure_distance} m
      Shortest legal route: {checked.shortest_route} m
      {scenarios.run_command(command).stdout}
      """
  })
}

test "the client refuses a paid distance that isn't a whole number in range" {
  paid = each("0", "4.2", "1000001", "-5", "far", "")
  with_server(() => {
    scenarios.write_file("trip.csv", "second,latitude,longitude,accuracy\n0,1,1,5\n9,1,1,5\n")
    result = scenarios.run_command("{ask_command} --paid {paid}")
    expect result.exit_code == 2 and result.stderr.contains("--paid") and result.stdout == ""
  })
}

test "the client prints its usual lines for the trip from the pickup to the drop-off" {
  command = "ask --server 127.0.0.1:8090" + each("", " --path") + each("", " --paid 900")
  samples = ride([(0, 0), (1000, 0), (1000, 1000)])
  with_server(() => {
    scenarios.write_file("all.csv", csv_of(samples))
    scenarios.write_file("part.csv", csv_of(samples.filter(each => 60 <= each.second <= 150)))
    result = scenarios.run_command("{command} --trip all.csv --pickup 60 --dropoff 150")
    expect result.exit_code == 0
    expect result.stdout == scenarios.run_command("{command} --trip part.csv").stdout

    after = scenarios.run_command("{command} --trip all.csv --pickup 200 --dropoff 4294967295")
    expect after.exit_code == 1
      and after.stderr.contains(
        "open to motorcycles, or fewer than two are from the pickup to the drop-off"
      )
  })
}

test "the client refuses a pickup and a drop-off that aren't two seconds in order" {
  (options, complaint) = each(
    ("--pickup 80", "--pickup and --dropoff go together"),
    ("--dropoff 280", "--pickup and --dropoff go together"),
    ("--pickup 80 --dropoff 80", "--dropoff has to be later than --pickup"),
    ("--pickup 80 --dropoff 79", "--dropoff has to be later than --pickup"),
    ("--pickup 8.5 --dropoff 280", "--pickup"),
    ("--pickup -1 --dropoff 280", "--pickup"),
    ("--pickup 0 --dropoff 4294967296", "--dropoff"),
  )

  with_server(() => {
    scenarios.write_file("trip.csv", csv_of(ride([(0, 0), (1000, 0)])))
    result = scenarios.run_command("{ask_command} {options}")
    expect result.exit_code == 2 and result.stderr.contains(complaint) and result.stdout == ""
  })
}

test "the client fails if no server replies" {
  with_server(() => {
    scenarios.write_file("trip.csv", "second,latitude,longitude,accuracy\n0,1,1,5\n9,1,1,5\n")
    result = scenarios.run_command("ask --server 127.0.0.1:8091 --trip trip.csv")
    expect result.exit_code == 1 and result.stderr.contains("didn't reply")
  })
}

test "a shutdown is prompt" {
  with_server(() => {
    since = checkpoint()
    send_sigterm()
    expect since.exit_codes() == [0] and checkpoint().at - since.at < 1000
  })
}

const demo_map: [u8] = embed "../demo/map.opl"
const demo_trip: [u8] = embed "../demo/trip.csv"

test "the example in README.md" {
  scenarios.run(
    main,
    settings: ["serve", "--map", "map.opl", "--listen", "127.0.0.1:8090"],
    files: [("map.opl", demo_map), ("trip.csv", demo_trip)],
    () => {
      result = scenarios.run_command(ask_command)
      expect result.stdout.starts_with("Distance: 4483 m (2475 m observed, 2008 m inferred)\n")

      paid = scenarios.run_command("{ask_command} --paid 3900")
      expect paid.stdout == """
        Paid for: 3900 m
        Verdict: less than any legal route
        Sure distance: 3693 m
        Shortest legal route: 4483 m
        {result.stdout}
        """

      order = scenarios.run_command("{ask_command} --paid 3600 --pickup 90 --dropoff 450")
      expect order.stdout.starts_with("""
        Paid for: 3600 m
        Verdict: no shortfall found
        Sure distance: 2834 m
        Shortest legal route: 3597 m
        Distance: 3597 m (1589 m observed, 2008 m inferred)
        """)
    },
  )
}
