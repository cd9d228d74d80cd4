// The datagram that a phone sends. PROTOCOL.md gives its layout.
part request_layout

import cursor
import leb128
import ./trip { Latitude, Longitude, Order, Paid, Sample, Second }
import ./zigzag

pub const magic = "RIDE"
pub const version: u8 = 1
pub const header_size = 16
pub const max_datagram_size = 65_507  // the most that UDP carries over IPv4

pub data Request {
  id: u64,
  wants_path: Bool,
  samples: List<Sample>,
  paid: Paid? = none,
  order: Order? = none,
}

// The flags of the byte that says what's asked for.
const path_flag: u8 = 1
const paid_flag: u8 = 2
const order_flag: u8 = 4

pub type Problem = unknown_version | malformed

// Returns none if the datagram isn't meant for this server.
pub fn id_of(datagram: [u8]) -> u64? {
  claim if result is not none { datagram.size >= header_size }
  claim every request: Request {
    if carries(datagram, request) { result == request.id }
  }

  if datagram.size < header_size or not datagram.starts_with(magic) { return none }
  datagram.be64(4)
}

pub fn decode(datagram: [u8]) -> Request fails Problem {
  // Every valid request is read as it was meant.
  claim every request: Request {
    if carries(datagram, request) { succeeds and result == request }
  }

  claim if succeeds { result.samples.size >= 2 and is_in_order(result.samples) }

  read_request(datagram) catch cursor.Error(_) { fail Problem.malformed }
}

fn read_request(datagram: [u8]) -> Request {
  claim every request: Request {
    if carries(datagram, request) { succeeds and result == request }
  }

  claim if succeeds { result.samples.size >= 2 and is_in_order(result.samples) }

  var input = cursor.new(datagram)
  if input.bytes(magic.size) != magic.bytes { fail Problem.malformed }
  id = input.be64()
  if input.u8() != version { fail Problem.unknown_version }
  flags = input.u8()
  count = input.be16()
  if flags > path_flag + paid_flag + order_flag or count < 2 { fail Problem.malformed }

  samples = read_samples(edit input, count)
  paid = if (flags & paid_flag) != 0 { some(read_paid(edit input)) } else { none }
  order = if (flags & order_flag) != 0 { some(read_order(edit input)) } else { none }

  // Anything but padding here means that the count is wrong, and part of the trip would be lost.
  if input.rest.any(byte => byte != 0) { fail Problem.malformed }
  Request { id, wants_path: (flags & path_flag) != 0, samples, paid, order }
}

fn read_paid(edit input: cursor.Cursor) -> Paid {
  claim every sent: Paid {
    if (old input.rest).starts_with(leb128.encoding(sent)) {
      succeeds and result == sent and old input.rest == leb128.encoding(sent) + input.rest
    }
  }

  Paid.of(input.varint_size()) else fail Problem.malformed
}

fn read_order(edit input: cursor.Cursor) -> Order {
  claim every sent: Order {
    if (old input.rest).starts_with(order_bytes(sent)) {
      succeeds and result == sent and old input.rest == order_bytes(sent) + input.rest
    }
  }

  pickup = Second.of(input.varint_size()) else fail Problem.malformed
  dropoff = Second.of(input.varint_size()) else fail Problem.malformed
  if dropoff <= pickup { fail Problem.malformed }
  Order { pickup, dropoff }
}

// Each sample is sent as its difference from the one before, and the first from this one.
const origin: Sample = Sample { second: 0, latitude: 0, longitude: 0, accuracy: 0 }

fn read_samples(edit input: cursor.Cursor, count: Size) -> List<Sample> {
  claim if succeeds { result.size == count and is_in_order(result) }
  claim every sent: List<Sample> {
    if begins_with(old input.rest, count, sent) {
      succeeds and result == sent and old input.rest == samples_bytes(sent) + input.rest
    }
  }

  var samples = List<Sample>(), previous = origin
  for at in 0..count {
    invariant samples.size == at and is_in_order(samples) and previous == last_of(samples)
    invariant every sent: List<Sample> {
      if begins_with(old input.rest, count, sent) {
        samples == sent[..at] and old input.rest == samples_bytes(samples) + input.rest
      }
    }

    prove every sent: List<Sample> {
      if begins_with(old input.rest, count, sent) {
        input.rest.starts_with(sample_bytes(previous, sent[at]))
          and previous.second <= sent[at].second
      }
    } by {
      bytes_begin_with(sent, at + 1)
    }

    previous = read_sample(edit input, previous)
    samples.push(previous)
  }

  samples
}

fn read_sample(edit input: cursor.Cursor, previous: Sample) -> Sample {
  claim if succeeds { previous.second <= result.second }
  claim every sent: Sample {
    if previous.second <= sent.second
        and (old input.rest).starts_with(sample_bytes(previous, sent)) {
      succeeds and result == sent and old input.rest == sample_bytes(previous, sent) + input.rest
    }
  }

  elapsed = u32.of(input.varint()) else fail Problem.malformed
  north = i32.of(zigzag.read(edit input)) else fail Problem.malformed
  east = i32.of(zigzag.read(edit input)) else fail Problem.malformed
  Sample {
    second: Second.of(previous.second + elapsed) else fail Problem.malformed,
    latitude: Latitude.of(previous.latitude + north) else fail Problem.malformed,
    longitude: Longitude.of(previous.longitude + east) else fail Problem.malformed,
    accuracy: input.u8(),
  }
}

// Packs a request, and pads it to at least `size` bytes, which is the room that its reply gets.
pub fn Request.encode(self, size: Size = 0) -> List<u8> {
  require @samples.size <= 0xffff
  require every i in 1..@samples.size { @samples[i - 1].second <= @samples[i].second }
  claim if @samples.size >= 2 { carries(result, self) }

  var out = copy magic.bytes, previous = origin
  out.put_be64(@id)
  out.push(version)
  out.push(@flags())
  out.put_be16(u16(@samples.size))
  spec header = out
  for at, sample in @samples {
    invariant out == header + samples_bytes(@samples[..at]) and previous == last_of(@samples[..at])

    put_sample(edit out, previous, sample)
    previous = sample
  }

  if @paid is some(meters) { leb128.put(edit out, u64(meters)) }
  if @order is some(order) {
    leb128.put(edit out, u64(order.pickup))
    leb128.put(edit out, u64(order.dropoff))
  }

  out.grow_to(size, 0)
  out
}

fn Request.flags(self) -> u8 {
  var flags: u8 = 0
  if @wants_path { flags += path_flag }
  if @paid is not none { flags += paid_flag }
  if @order is not none { flags += order_flag }
  flags
}

fn put_sample(edit out: List<u8>, previous: Sample, sample: Sample) {
  claim out == old out + sample_bytes(previous, sample)

  leb128.put(edit out, u64(sample.second - previous.second))
  zigzag.put(edit out, sample.latitude - previous.latitude)
  zigzag.put(edit out, sample.longitude - previous.longitude)
  out.push(sample.accuracy)
}
