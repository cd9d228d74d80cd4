# The protocol
A phone sends one datagram and gets one back. If nothing comes, it sends the same request again. Send it from the same port, so that the server doesn't work a slow trip out twice at once. It may refuse one copy as busy while it works on another. So while any copy is unanswered, carry on after that reply as if none had come. A reply can take up to 30 seconds.

Numbers of a fixed size are big-endian. A *varint* is an unsigned LEB128 number, and a *zigzag* is a signed one, as in Protocol Buffers.

## The request
| Size | Field |
|-|-|
| 4 | `RIDE` |
| 8 | An id, which the reply repeats. Choose it at random, so that a stranger can't forge the reply |
| 1 | The version, which is 1 |
| 1 | 1 to ask for the whole path, and otherwise 0. Add 2 to ask for a verdict on a paid distance, and 4 to give a pickup and a drop-off. Over 7 is malformed |
| 2 | The number of samples, at least 2 |
| | The samples, in order of time |
| varint | The paid meters, from 1 to 1,000,000, just if a verdict is asked for. Anything else is malformed |
| varint | The pickup's second, just if 4 was added. It has to fit in 32 bits |
| varint | The drop-off's second, likewise. It has to be later than the pickup's. Anything else is malformed |
| any | Padding, all zeros |

Each sample holds its differences from the one before. The first holds its differences from zero.

| Size | Field |
|-|-|
| varint | Seconds. The phone chooses when second 0 is, and the total has to fit in 32 bits |
| zigzag | Latitude, in 0.00001° (WGS 84) |
| zigzag | Longitude, in 0.00001° |
| 1 | The phone's own estimate of its error in meters, which isn't a difference. 0 is unknown, and 255 is that or worse |

Most samples take 4 bytes, so 1,200 bytes hold about 25 minutes at one sample every 5 seconds. A request may have up to 65,507 bytes, but mobile networks often lose datagrams of much over 1,200.

This request has the id 7, and two samples 10 seconds apart:

    52494445 0000000000000007 01 00 0002
    00 bfd74b a0fa970a 08     second 0, at -6.20000, 106.82000, within 8 m
    0a 00 78 0c               second 10, at -6.20000, 106.82060, within 12 m

This one also asks whether 1,000 m was a short payment for that trip:

    52494445 0000000000000007 01 02 0002
    00 bfd74b a0fa970a 08
    0a 00 78 0c
    e807                      paid for 1,000 m

A datagram gets no reply if it doesn't begin with `RIDE`, or has fewer than 16 bytes.

### The pickup and the drop-off
Both are seconds on the samples' clock, and neither is a difference. The trip runs from the pickup to the drop-off, both included. Without them, it runs from the first sample to the last.

    52494445 0000000000000007 01 06 0002
    00 bfd74b a0fa970a 08
    0a 00 78 0c
    e807                      paid for 1,000 m
    00 0a                     picked up at second 0, and dropped off at second 10

- Samples before or after the trip must be well formed, but aren't used. If fewer than two samples are left, the status is 4.
- The report and the verdict are the trip's. The report's seconds stay on the samples' clock, and its meters count from the start of the trip's path.
- Any time from the pickup to the path's start, or from the path's end to the drop-off, is reported as uncovered. So take a sample at each of those moments, if you can.

## The reply
| Size | Field |
|-|-|
| 4 | `RODE` |
| 8 | The request's id |
| 1 | The status |

| Status | Meaning |
|-|-|
| 0 | The trip was measured, and its report follows, and then any verdict |
| 1 | The report needs more room. The next 2 bytes are the size to pad the request to |
| 2 | The version is unknown |
| 3 | The request is malformed |
| 4 | The samples don't follow any ways that are open to motorcycles, or fewer than two are from the pickup to the drop-off |
| 5 | The trip is too much for one request, so send it in parts |
| 6 | The server is busy, or this address has asked too often. Try again later |
| 7 | The server has a bug |

**A reply is never larger than its request,** because anyone can forge a sender's address. A request that's padded to 1,200 bytes has room for most reports, unless it asks for the path.

### The report
All distances are in whole meters. A *distance* is two varints: the meters that were observed, and the meters that were inferred across gaps. A *list* is a varint count, and then that many items.

1. The trip's distance. Its total is the sum of the two numbers.
2. A list of the main streets, in the order that they were first entered. Each has a varint size, a name of that many bytes in UTF-8, and a distance.
3. A list of the weak stretches, in order. Each has a byte for the reason, and four varints: the seconds when it begins and ends, the meters along the path where it begins, and its length.
4. A list of the path's sections, in order, which is empty unless the path was asked for. Each has a zigzag for its OpenStreetMap way, a varint for its length, and a byte that's 1 if it's inferred and 0 if it's observed. The lengths add up exactly to the total.

| Reason | Name | Meaning |
|-|-|-|
| 1 | gap | No sample was matched for over 30 seconds. These stretches add up to the inferred meters |
| 2 | uncovered | The path begins after the trip does, or ends before it does. **What was ridden then is missing from the distance.** It lasts 0 seconds if the sample that's left out shares its second with the next |
| 3 | detour | The legal route is much longer than the line of the samples |
| 4 | strays | Several samples in a row fit no open way, one went against a one-way street, or up to three jumped away and back, and they were set aside |
| 5 | noisy | The positions are poor, as among tall buildings, by the phone's own estimate or by how they scatter |
| 6 | parallel | Another way nearby fits the samples nearly as well, or better |

If a stretch has several reasons, it's given the one with the lowest number.

    524f4445 0000000000000007 00
    ac02 64                      300 m observed, and 100 m inferred
    01 06536162616e67 ac02 64    one street, Sabang, with all of that
    01 01 1e 46 ac02 64          one gap, from second 30 to 70, which begins at 300 m and is 100 m long
    02 12 ac02 00 12 64 01       two sections of way 9: 300 m observed, and then 100 m inferred

### The verdict
This follows the report just if the request gave a paid distance, and counts toward the room that the reply needs. A refusal has no verdict. [NOTES.md](NOTES.md#the-two-figures) says how the two figures are worked out.

| Size | Field |
|-|-|
| 1 | The verdict's code |
| varint | The sure distance, which has been trimmed |
| varint | The shortest legal route from the path's start to its end, which hasn't |

To *trim* a length is to take 97% of it, round down to a meter, and take off 50 m, but not below 0. The verdict is the first of these that applies.

| Code | Words | When |
|-|-|-|
| 1 | less than any legal route | The paid distance is under the trimmed shortest legal route |
| 2 | less than you rode | It's under the sure distance |
| 3 | can't tell | It's under the report's total distance, trimmed, or the uncovered stretches last over 30 seconds in all |
| 4 | no shortfall found | Otherwise |

With a verdict, the reply above might go on:

    04 d202 9003                 no shortfall found, a sure distance of 338 m, and a shortest legal route of 400 m
