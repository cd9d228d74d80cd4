// A request's bytes as PROTOCOL.md gives them, for the claims on its writer and reader.
part of request

spec fn request_bytes(request: Request) -> [u8] {
  "RIDE".bytes
    + big_endian_bytes(Int(request.id), 8)
    + [1, flags_byte(request)]
    + big_endian_bytes(request.samples.size, 2)
    + samples_bytes(request.samples)
    + paid_bytes(request.paid)
    + order_bytes(request.order)
}

spec fn flags_byte(request: Request) -> u8 {
  match (request.wants_path, request.paid, request.order) {
    (false, none, none) => 0
    (true, none, none) => 1
    (false, some(_), none) => 2
    (true, some(_), none) => 3
    (false, none, some(_)) => 4
    (true, none, some(_)) => 5
    (false, some(_), some(_)) => 6
    (true, some(_), some(_)) => 7
  }
}

spec fn paid_bytes(paid: Paid?) -> [u8] {
  meters = paid else return []
  leb128.encoding(meters)
}

spec fn order_bytes(order: Order?) -> [u8] {
  times = order else return []
  leb128.encoding(times.pickup) + leb128.encoding(times.dropoff)
}

spec fn samples_bytes(samples: [Sample]) -> [u8] {
  last = samples.last() else return []
  earlier = samples[..samples.size - 1]
  samples_bytes(earlier) + sample_bytes(last_of(earlier), last)
}

spec fn last_of(samples: [Sample]) -> Sample {
  samples.last() else Sample { second: 0, latitude: 0, longitude: 0, accuracy: 0 }
}

spec fn sample_bytes(previous: Sample, sample: Sample) -> [u8] {
  leb128.encoding(max(sample.second - previous.second, 0))
    + zigzag.encoding(sample.latitude - previous.latitude)
    + zigzag.encoding(sample.longitude - previous.longitude)
    + [sample.accuracy]
}

spec fn is_in_order(samples: [Sample]) -> Bool {
  every at in 1..samples.size { samples[at - 1].second <= samples[at].second }
}

// The request is a valid one, and the datagram is its bytes and then nothing but zeros.
spec fn carries(datagram: [u8], request: Request) -> Bool {
  2 <= request.samples.size <= 0xffff
    and is_in_order(request.samples)
    and datagram.starts_with(request_bytes(request))
    and datagram[request_bytes(request).size..].all(byte => byte == 0)
}

spec fn begins_with(bytes: [u8], count: Int, samples: [Sample]) -> Bool {
  samples.size == count and is_in_order(samples) and bytes.starts_with(samples_bytes(samples))
}

proof fn bytes_begin_with(samples: [Sample], count: Int) {
  require 0 <= count <= samples.size
  claim samples_bytes(samples).starts_with(samples_bytes(samples[..count]))
}
