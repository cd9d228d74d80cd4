// The datagram that a phone sends. PROTOCOL.md gives its layout.
import cursor
import leb128
import ./trip { Latitude, Longitude, Sample, Second }

pub const magic = "RIDE"
pub const version: u8 = 1
pub const header_size = 16
pub const max_datagram_size = 65_507  // the most that UDP carries over IPv4

pub data Request { id: u64, wants_path: Bool, samples: List<Sample> }

pub type Problem = unknown_version | malformed

// Returns none if the datagram isn't meant for this server.
pub fn id_of(datagram: [u8]) -> u64? {
  claim if result is not none { datagram.size >= header_size }

  if datagram.size < header_size or not datagram.starts_with(magic) { return none }
  datagram.be64(4)
}

pub fn decode(datagram: [u8]) -> Request fails Problem {
  read_request(datagram) catch cursor.Error(_) { fail Problem.malformed }
}

fn read_request(datagram: [u8]) -> Request {
  var input = cursor.new(datagram)
  if input.bytes(magic.size) != magic.bytes { fail Problem.malformed }
  id = input.be64()
  if input.u8() != version { fail Problem.unknown_version }
  flags = input.u8()
  count = input.be16()
  if flags > 1 or count < 2 { fail Problem.malformed }

  var samples = List<Sample>(), previous = origin
  for _ in 0..count {
    previous = read_sample(edit input, previous)
    samples.push(previous)
  }

  // Anything but padding here means that the count is wrong, and part of the trip would be lost.
  if input.rest.any(byte => byte != 0) { fail Problem.malformed }
  Request { id, wants_path: flags == 1, samples }
}

// Each sample is sent as its difference from the one before, and the first from this one.
const origin: Sample = Sample { second: 0, latitude: 0, longitude: 0, accuracy: 0 }

fn read_sample(edit input: cursor.Cursor, previous: Sample) -> Sample {
  elapsed = u32.of(input.varint()) else fail Problem.malformed
  north = i32.of(input.zigzag_varint()) else fail Problem.malformed
  east = i32.of(input.zigzag_varint()) else fail Problem.malformed
  Sample {
    second: Second.of(previous.second + elapsed) else fail Problem.malformed,
    latitude: Latitude.of(previous.latitude + north) else fail Problem.malformed,
    longitude: Longitude.of(previous.longitude + east) else fail Problem.malformed,
    accuracy: input.u8(),
  }
}

// Packs a request, and pads it to at least `size` bytes, which is the room that its reply gets.
pub fn Request.encode(self, size: Size = 0) -> List<u8> {
  require @samples.size <= 0xffff
  require every i in 1..@samples.size { @samples[i - 1].second <= @samples[i].second }

  var out = copy magic.bytes, previous = origin
  out.put_be64(@id)
  out.push(version)
  out.push(if @wants_path { 1 } else { 0 })
  out.put_be16(u16(@samples.size))
  for sample in @samples {
    leb128.put(edit out, u64(sample.second - previous.second))
    leb128.put_zigzag(edit out, sample.latitude - previous.latitude)
    leb128.put_zigzag(edit out, sample.longitude - previous.longitude)
    out.push(sample.accuracy)
    previous = sample
  }

  out.grow_to(size, 0)
  out
}
