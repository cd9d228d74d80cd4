// Signed numbers in a datagram, with the claims that the proofs about requests and replies need.
import cursor
import leb128

pub spec fn encoding(number: Int) -> [u8] {
  leb128.encoding(if number >= 0 { 2 * number } else { -2 * number - 1 })
}

pub fn put(edit out: List<u8>, number: Int) {
  claim out == old out + encoding(number)

  leb128.put_zigzag(edit out, number)
}

pub fn read(edit input: cursor.Cursor) -> Int {
  claim every number: Int {
    if (old input.rest).starts_with(encoding(number)) {
      succeeds and result == number and old input.rest == encoding(number) + input.rest
    }
  }

  input.zigzag_varint()
}
