import codec

fn hex(text: Str) -> List<u8> {
  codec.from_hex(text.replace(" ", "")) else panic("that's hex")
}

const header = "52494445 0000000000000007 01 00 0002"
const first_sample = "00 bfd74b a0fa970a 08"

fn with_second_sample(sample: Str) -> List<u8> { hex("{header} {first_sample} {sample}") }

test "the request in PROTOCOL.md" {
  request = Request {
    id: 7,
    wants_path: false,
    samples: [
      Sample { second: 0, latitude: -620_000, longitude: 10_682_000, accuracy: 8 },
      Sample { second: 10, latitude: -620_000, longitude: 10_682_060, accuracy: 12 },
    ],
  }

  expect request.encode() == with_second_sample("0a 00 78 0c")
  expect decode(with_second_sample("0a 00 78 0c")) == request
}

fn with_flags(flags: Str, rest: Str) -> List<u8> {
  hex("52494445 0000000000000007 01 {flags} 0002 {first_sample} 0a 00 78 0c {rest}")
}

test "a paid distance follows the samples, with or without the path" {
  (flags, wants_path) = each(("02", false), ("03", true))
  (bytes, paid) = each(("e807", 1000), ("01", 1), ("c0843d", 1_000_000))
  request = Request { ..decode(with_flags("00", "")), wants_path, paid: Paid.of(paid) }
  expect request.encode() == with_flags(flags, bytes)
  expect decode(with_flags(flags, bytes + each("", "0000"))) == request
}

test "a paid distance that's missing, out of range or followed by more than padding is refused" {
  rest = each("", "00", "000000", "e8", "c1843d", "ffffffffffffffffff01", "e807 01", "00 e807")
  expect decode(with_flags(each("02", "03"), rest)) fails :malformed
}

test "an unknown flag is refused, and so is a paid distance without its flag" {
  expect decode(with_flags(each("04", "06", "ff"), each("", "e807"))) fails :malformed
  expect decode(with_flags(each("00", "01"), "e807")) fails :malformed
}

test "a request reads back, whatever its padding" (
  id: u64,
  wants_path: Bool,
  first: Sample,
  second: Sample,
  more: List<Sample>,
  paid: Paid?,
  size: u8,
) {
  samples = (more + [first, second]).sorted_by(sample => sample.second)
  request = Request { id, wants_path, samples, paid }
  datagram = request.encode(size)
  expect datagram.size >= size and id_of(datagram) == id and decode(datagram) == request
}

test "a request that's cut short is refused" {
  datagram = with_second_sample("0a 00 78 0c")
  expect decode(datagram[..each(0..datagram.size)]) fails :malformed
}

test "samples beyond the count aren't taken for padding" {
  expect decode(with_second_sample("0a 00 78 0c 0a 00 78 0c")) fails :malformed
}

test "a time or a position that's out of range is refused" {
  sample = each(
    "8080808010 00 00 00",
    "ffffffffffffffffff01 00 00 00",
    "00 ffffff07 00 00",
    "00 00 feffff07 00",
    "00 feffffffffffffffff01 00 00",
  )
  expect decode(with_second_sample(sample)) fails :malformed
}

test "times that add up to more than 32 bits are refused" {
  expect decode(hex("{header} ffffffff0f 00 00 00 00 00 00 00")) succeeds
  expect decode(hex("{header} ffffffff0f 00 00 00 01 00 00 00")) fails :malformed
}

expect decode(hex("524f4445 0000000000000007 01 00 0002 00000000 00000000")) fails :malformed
expect decode(hex("52494445 0000000000000007 02 00 0002")) fails :unknown_version
expect decode(hex("52494445 0000000000000007 01 02 0002 00000000 00000000")) fails :malformed
expect decode(hex("52494445 0000000000000007 01 00 0001 00000000")) fails :malformed

test "whatever follows a header, the samples that are read are in order" (body: List<u8>) {
  request = decode(hex(header) + body) catch _ { return }
  expect request.samples.map(sample => sample.second).is_sorted()
}
