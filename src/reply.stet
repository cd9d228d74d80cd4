// The datagram that the server sends back. PROTOCOL.md gives its layout.

// This differs from a request's, so that two servers can't be made to answer each other forever.
const magic = "RODE"

pub table Refusal | status: u8 | message: Str {
  unknown_version | 2          | "the server doesn't speak this version of the protocol"
  malformed       | 3          | "the server couldn't read the request"
  no_match        | 4          | "the samples don't follow any ways that are open to motorcycles"
}

pub fn encode(id: u64, refusal: Refusal) -> List<u8> {
  var out = copy magic.bytes
  out.put_be64(id)
  out.push(refusal.status)
  out
}
