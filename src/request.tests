import codec

fn hex(text: Str) -> List<u8> {
  codec.from_hex(text.replace(" ", "")) else panic("that's hex")
}

const header = "52494445 0000000000000007 01 00 0002"
const first_sample = "00 bfd74b a0fa970a 08"

fn with_second_sample(sample: Str) -> List<u8> { hex("{header} {first_sample} {sample}") }

test "the request in PROTOCOL.md" {
  request = Request {
    id: 7,
    wants_path: false,
    samples: [
      Sample { second: 0, latitude: -620_000, longitude: 10_682_000, accuracy: 8 },
      Sample { second: 10, latitude: -620_000, longitude: 10_682_060, accuracy: 12 },
    ],
  }

  expect request.encode() == with_second_sample("0a 00 78 0c")
  expect decode(with_second_sample("0a 00 78 0c")) == request
}

fn with_flags(flags: Str, rest: Str) -> List<u8> {
  hex("52494445 0000000000000007 01 {flags} 0002 {first_sample} 0a 00 78 0c {rest}")
}

test "a paid distance follows the samples, with or without the path" {
  (flags, wants_path) = each(("02", false), ("03", true))
  (bytes, paid) = each(("e807", 1000), ("01", 1), ("c0843d", 1_000_000))
  request = Request { ..decode(with_flags("00", "")), wants_path, paid: Paid.of(paid) }
  expect request.encode() == with_flags(flags, bytes)
  expect decode(with_flags(flags, bytes + each("", "0000"))) == request
}

test "a paid distance that's missing, out of range or followed by more than padding is refused" {
  rest = each("", "00", "000000", "e8", "c1843d", "ffffffffffffffffff01", "e807 01", "00 e807")
  expect decode(with_flags(each("02", "03"), rest)) fails :malformed
}

test "an unknown flag is refused, and so is a paid distance without its flag" {
  flags = each("08", "0a", "0c", "0e", "ff")
  expect decode(with_flags(flags, each("", "e807", "00 0a", "e807 00 0a"))) fails :malformed
  expect decode(with_flags(each("00", "01"), "e807")) fails :malformed
}

test "a pickup and a drop-off follow the samples and any paid distance" {
  (flags, wants_path, paid_bytes, paid) = each<(Str, Bool, Str, Paid?)>(
    ("04", false, "", none),
    ("05", true, "", none),
    ("06", false, "e807", 1000),
    ("07", true, "e807", 1000),
  )

  (bytes, pickup, dropoff) = each(
    ("00 0a", 0, 10),
    ("50 9802", 80, 280),
    ("feffffff0f ffffffff0f", 0xffff_fffe, 0xffff_ffff),
  )

  order = Order { pickup, dropoff }
  request = Request { ..decode(with_flags("00", "")), wants_path, paid, order }
  expect request.encode() == with_flags(flags, paid_bytes + bytes)
  expect decode(with_flags(flags, paid_bytes + bytes + each("", "0000"))) == request
}

test "times that are missing, out of order, too large or followed by more than padding are refused" {
  (flags, paid) = each(("04", ""), ("05", ""), ("06", "e807"), ("07", "e807"))
  times = each(
    "",
    "000000",
    "0a",
    "0a 0000",
    "e807",
    "0a 0a",
    "0a 05",
    "00 8080808010",
    "8080808010 8180808010",
    "00 ffffffffffffffffff01",
    "00 0a 01",
  )

  expect decode(with_flags(flags, paid + times)) fails :malformed
}

expect decode(with_flags("06", each("", "00 0a"))) fails :malformed
expect decode(with_flags("00", "00 0a")) fails :malformed
expect decode(with_flags("02", "e807 00 0a")) fails :malformed

test "a sample after the drop-off still has to be well formed" {
  samples = "52494445 0000000000000007 01 04 0003 {first_sample} 0a 00 78 0c"
  expect decode(hex("{samples} 0a 00 00 00 00 0a")) succeeds
  expect decode(hex("{samples} 0a ffffff07 00 00 00 0a")) fails :malformed
}

test "a request reads back, whatever its padding" (
  id: u64,
  wants_path: Bool,
  first: Sample,
  second: Sample,
  more: List<Sample>,
  paid: Paid?,
  order: Order?,
  size: u8,
) {
  samples = (more + [first, second]).sorted_by(sample => sample.second)
  request = Request { id, wants_path, samples, paid, order }
  datagram = request.encode(size)
  expect datagram.size >= size and id_of(datagram) == id and decode(datagram) == request
}

test "a request that's cut short is refused" {
  datagram = with_second_sample("0a 00 78 0c")
  expect decode(datagram[..each(0..datagram.size)]) fails :malformed
}

test "samples beyond the count aren't taken for padding" {
  expect decode(with_second_sample("0a 00 78 0c 0a 00 78 0c")) fails :malformed
}

test "a time or a position that's out of range is refused" {
  sample = each(
    "8080808010 00 00 00",
    "ffffffffffffffffff01 00 00 00",
    "00 ffffff07 00 00",
    "00 00 feffff07 00",
    "00 feffffffffffffffff01 00 00",
  )
  expect decode(with_second_sample(sample)) fails :malformed
}

test "times that add up to more than 32 bits are refused" {
  expect decode(hex("{header} ffffffff0f 00 00 00 00 00 00 00")) succeeds
  expect decode(hex("{header} ffffffff0f 00 00 00 01 00 00 00")) fails :malformed
}

expect decode(hex("524f4445 0000000000000007 01 00 0002 00000000 00000000")) fails :malformed
expect decode(hex("52494445 0000000000000007 02 00 0002")) fails :unknown_version
expect decode(hex("52494445 0000000000000007 01 02 0002 00000000 00000000")) fails :malformed
expect decode(hex("52494445 0000000000000007 01 00 0001 00000000")) fails :malformed

test "whatever follows a header, the samples that are read are in order" (body: List<u8>) {
  request = decode(hex(header) + body) catch _ { return }
  expect request.samples.map(sample => sample.second).is_sorted()
}
