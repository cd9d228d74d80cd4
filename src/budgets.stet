// The time and memory that a request may take, and the numbers that follow from them. The client's
// are here too, since they have to change along with the server's.

// An ordinary trip takes under a tenth of a second, but a small request can be made to take hours.
// So each gets a quick try, and those that need more start again, one at a time.
pub data Budget { cpu: Duration, memory: Int }

pub const quick: Budget = Budget { cpu: 500ms, memory: 128 << 20 }
pub const slow: Budget = Budget { cpu: 10s, memory: 512 << 20 }
pub const slow_lane_wait = 5s

// The server replies within this, however busy it is. PROTOCOL.md promises that to phones.
pub const deadline = 30s

// How long the client waits after each copy of a request. It waits out a slow try before the last,
// so that an idle server gets just one more copy while it works on the first.
pub const client_timeouts: List<Duration> = [2s, slow.cpu, deadline]

// An idle server has answered the first copy before the last is sent.
expect quick.cpu + slow.cpu < client_timeouts[..client_timeouts.size - 1].sum()

// A rider's one question can take two requests, if the first needs more padding. Each may have both
// of its tries, and a quick one for the copy that the phone sends while it waits.
pub const costliest_question: Duration = (quick.cpu * 2 + slow.cpu) * 2
