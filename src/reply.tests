import codec

fn example() -> Report {
  distance = Distance { observed: 300, inferred: 100 }
  Report {
    distance,
    streets: [Street { name: "Sabang", distance }],
    stretches: [Stretch { weakness: :gap, from: 30, until: 70, start: 300, meters: 100 }],
    path: [
      Section { way: 9, meters: 300, is_inferred: false },
      Section { way: 9, meters: 100, is_inferred: true },
    ],
  }
}

test "the reply in PROTOCOL.md" {
  bytes = "524f4445 0000000000000007 00 ac02 64 01 06536162616e67 ac02 64 01 01 1e 46 ac02 64 "
    + "02 12 ac02 00 12 64 01"
  expect codec.hex(encode(7, :measured(example()))) == bytes.replace(" ", "")
}

fn example_with_verdict() -> Reply {
  fare_check = FareCheck { verdict: :no_shortfall, sure_distance: 338, shortest_route: 400 }
  :measured(Report { ..example(), fare_check })
}

test "the reply with a verdict in PROTOCOL.md" {
  expect codec.hex(encode(7, example_with_verdict()))
    == codec.hex(encode(7, :measured(example()))) + "04d2029003"
}

test "each verdict has the code that PROTOCOL.md gives it" {
  verdicts: List<Verdict> = [:under_any_route, :under_ridden, :cannot_tell, :no_shortfall]
  expect verdicts.map(verdict => verdict.code) == [1, 2, 3, 4]
}

test "a verdict counts toward the room that a reply needs" {
  expect decode(7, encode_within(7, example_with_verdict(), each(16, 42, 46))) == :needs_room(47)
  expect decode(7, encode_within(7, example_with_verdict(), 47)) == example_with_verdict()
}

test "a verdict that's cut short, too long or unknown isn't read" {
  var whole = encode(7, example_with_verdict())
  expect decode(7, whole[..each(43..47)]) is none and decode(7, whole + [u8(0)]) is none
  whole[42] = each(0, 5)
  expect decode(7, whole) is none
}

test "a report reads back" (
  id: u64,
  streets: List<(Text, u32, u32)>,
  stretches: List<(Weakness, Second, Second, u32, u32)>,
  path: List<(Int, u32, Bool)>,
  fare_check: FareCheck?,
) {
  report = Report {
    ..example(),
    streets: streets.map(s => Street {
      name: s.0,
      distance: Distance { observed: s.1, inferred: s.2 },
    }),
    stretches: stretches.map(s => Stretch {
      weakness: s.0,
      from: s.1,
      until: s.2,
      start: s.3,
      meters: s.4,
    }),
    path: path.map(s => Section { way: s.0, meters: s.1, is_inferred: s.2 }),
    fare_check,
  }

  expect decode(id, encode(id, :measured(report))) == :measured(report)
}

test "a refusal reads back" {
  reply = Reply.refused(each(Refusal.all))
  expect decode(7, encode_within(7, reply, 16)) == reply
}

test "a report that doesn't fit is replaced by the size that it needs" {
  reply = Reply.measured(example())
  expect decode(7, encode_within(7, reply, each(16, 41))) == :needs_room(42)
  expect decode(7, encode_within(7, reply, 42)) == reply
}

test "a report that no datagram could hold is refused" {
  report = Report { ..example(), path: List.filled(20_000, example().path[0]) }
  expect decode(7, encode_within(7, :measured(report), 65_507)) == :refused(:too_large)
}

test "a reply that's cut short, too long or for another request isn't read" {
  whole = encode(7, :measured(example()))
  expect decode(7, whole[..each(0..whole.size)]) is none
  expect decode(7, whole + [u8(0)]) is none and decode(8, whole) is none
}

test "no reply makes the reader panic" (body: List<u8>) {
  _ = decode(7, encode(7, :measured(example()))[..13] + body)
}
