# The protocol
A phone sends one datagram and gets one back. If nothing comes, it sends the same request again.

Numbers of a fixed size are big-endian. A *varint* is an unsigned LEB128 number, and a *zigzag* is a signed one, as in Protocol Buffers.

## The request
| Size | Field |
|-|-|
| 4 | `RIDE` |
| 8 | An id, which the reply repeats. Choose it at random, so that a stranger can't forge the reply |
| 1 | The version, which is 1 |
| 1 | 1 to ask for the whole path, and otherwise 0 |
| 2 | The number of samples, at least 2 |
| | The samples, in order of time |
| any | Padding, all zeros |

Each sample holds its differences from the one before. The first holds its differences from zero.

| Size | Field |
|-|-|
| varint | Seconds. The phone chooses when second 0 is, and the total has to fit in 32 bits |
| zigzag | Latitude, in 0.00001° (WGS 84) |
| zigzag | Longitude, in 0.00001° |
| 1 | The phone's own estimate of its error in meters, which isn't a difference. 0 is unknown, and 255 is that or worse |

Most samples take 4 bytes, so 1,200 bytes hold about 25 minutes at one sample every 5 seconds. A request may have up to 65,507 bytes, but mobile networks often lose datagrams of much over 1,200.

This request has the id 7, and two samples 10 seconds apart:

    52494445 0000000000000007 01 00 0002
    00 bfd74b a0fa970a 08     second 0, at -6.20000, 106.82000, within 8 m
    0a 00 78 0c               second 10, at -6.20000, 106.82060, within 12 m

A datagram gets no reply if it doesn't begin with `RIDE`, or has fewer than 16 bytes.

## The reply
| Size | Field |
|-|-|
| 4 | `RODE` |
| 8 | The request's id |
| 1 | The status |

| Status | Meaning |
|-|-|
| 2 | The version is unknown |
| 3 | The request is malformed |
| 4 | The samples don't follow any ways that are open to motorcycles |
