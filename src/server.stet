// Answers each datagram by itself, and keeps nothing of it.
import cores
import net
import semaphore
import tasks
import server/rate
import ./budgets { Budget, costliest_question, deadline, quick, slow, slow_lane_wait }
import ./reply { Reply, is_sent_as }
import ./report { Report }
import ./request { Request }
import ./roads { Roads }

// This is about a second of ordinary work. Any more are refused at once, and not left in the
// socket's buffer, where they would keep the server silent long after a flood had ended.
const max_requests_at_once = 64

shared port Seats = semaphore.Semaphore
shared port SlowLane = semaphore.Semaphore

// Each address may keep half a core busy, since many phones share each of a mobile network's.
const work_ms: rate.Rate = rate.Rate {
  name: "work",
  n: 500,
  per: 1s,
  burst: costliest_question.ms(),
}

data Datagram { sender: net.Peer, bytes: List<u8> }

// The requests that are being worked on, each by its sender and its id.
type RequestKey = (net.Peer, u64?)
type Requests { keys: Set<RequestKey> = Set() }
shared port InProgress = Requests { begin, end }
unique type Original { key: RequestKey } cleanup InProgress.end(key)

// Returns none for a copy of a request that's in progress.
fn Requests.begin(edit self, key: RequestKey) -> Original? {
  if @keys.add(key) { Original { key } } else { none }
}

fn Requests.end(edit self, key: RequestKey) { @keys.swap_remove(key) }

// Returns true if it was canceled, and false if the socket failed.
pub fn serve(socket: net.Socket, roads: Roads) -> Bool {
  // It sends nothing but replies, and saves and prints nothing. Only Stet's own reports of a
  // stopped task or a quota are logged.
  claim never uses Udp except [Udp.receive, Udp.reply]
  claim never uses files
  claim never uses Stdout
  claim never uses Log except [
    tasks.workers,
    tasks.isolated,
    rate.try_charge,
    rate.spend,
    rate.refund,
  ]

  with Seats = semaphore.Semaphore.new(max_requests_at_once),
      SlowLane = semaphore.Semaphore.new(1),
      InProgress = Requests {} {
    tasks.workers<Datagram>(
      limits: tasks.request_limits,
      () => next_datagram(socket),
      datagram => handle_datagram(socket, roads, datagram),
    )
  }

  tasks.is_canceled()
}

fn next_datagram(socket: net.Socket) -> tasks.Next<Datagram> {
  // A reply is limited by the sender and the bytes of a datagram that really came.
  claim if result is :ok(datagram) {
    any Udp.receive(_, bytes, _) returned :ok(_, sender) {
      datagram.sender == sender and datagram.bytes == bytes
    }
  }

  var bytes = List<u8>()
  match Udp.receive(socket, edit bytes, request.max_datagram_size) {
    :ok(_, sender) => :ok(Datagram { sender, bytes })
    :refused | :timed_out => :not_yet
    :closed | :canceled | :malformed => :done
  }
}

// Unless the server couldn't finish the work, the reply depends on nothing but the map and the
// request, and so not on any other rider's.
spec fn is_answer_to(given: Reply, roads: Roads, datagram: [u8]) -> Bool {
  given is :refused(:busy | :too_large | :server_fault) or given == answer(roads, datagram)
}

fn handle_datagram(socket: net.Socket, roads: Roads, datagram: Datagram) {
  // A request gets one reply at most, which is no larger than the request and goes to its sender.
  claim Udp.reply.calls.size <= 1
  claim before Udp.reply(_, to, bytes) {
    to == datagram.sender and bytes.size <= datagram.bytes.size
  }

  // It has the request's id, and the bytes of what the server made of the request. Only if those
  // don't fit does it ask for room instead.
  claim before Udp.reply(_, _, bytes) {
    request.id_of(datagram.bytes) is some(asked) and any answer_if_seated(_, _) returned given {
      is_answer_to(given, roads, datagram.bytes)
        and is_sent_as(given, asked, datagram.bytes.size, bytes)
    }
  }

  // Every request gets its reply.
  claim if request.id_of(datagram.bytes) is not none { Udp.reply called }

  id = request.id_of(datagram.bytes) else return
  outcome = tasks.limit_waits(deadline, () => answer_if_seated(roads, datagram))
  bytes = reply.encode_within(id, outcome, datagram.bytes.size)

  // If the reply is lost, the phone asks again.
  _ = Udp.reply(socket, datagram.sender, bytes)
}

// One subscriber has a whole /64 of IPv6 addresses.
fn quota_key(sender: net.Peer) -> Text {
  endpoint = sender.endpoint() else return "local"
  match endpoint.address.unmapped() {
    :v4(address) => "v4 {address}"
    :v6(network, _) => "v6 {network}"
  }
}

fn answer_if_seated(roads: Roads, datagram: Datagram) -> Reply {
  claim is_answer_to(result, roads, datagram.bytes)

  semaphore.with_permit(Seats, 0s, () => answer_in_turn(roads, datagram)) catch _ {
    :refused(:busy)
  }
}

fn answer_in_turn(roads: Roads, datagram: Datagram) -> Reply {
  claim is_answer_to(result, roads, datagram.bytes)

  original = InProgress.begin((datagram.sender, request.id_of(datagram.bytes)))
  first_try = answer_on_quota(quick, roads, datagram)
  if first_try is not :refused(:too_large) { return first_try }

  // Working a copy out again would take the lane and the share that the rider's next request needs.
  // It isn't refused at once, since a phone whose datagram was doubled would take that for its
  // answer.
  if original is none {
    _ = tasks.sleep(slow_lane_wait)
    return :refused(:busy)
  }

  semaphore.with_permit(
    SlowLane,
    slow_lane_wait,
    () => answer_on_quota(slow, roads, datagram),
  ) catch _ {
    :refused(:busy)
  }
}

// The whole budget is charged in advance, so that requests which come together can't all get in.
fn answer_on_quota(budget: Budget, roads: Roads, datagram: Datagram) -> Reply {
  claim is_answer_to(result, roads, datagram.bytes)

  caller = quota_key(datagram.sender)
  deposit = rate.try_charge(work_ms, caller, budget.cpu.ms()) else return :refused(:busy)
  start = Clock.monotonic()
  outcome = answer_within(budget, roads, datagram.bytes)
  rate.refund(work_ms, take deposit)
  _ = rate.spend(work_ms, caller, min(Clock.monotonic() - start, budget.cpu).ms())
  outcome
}

fn answer_within(budget: Budget, roads: Roads, datagram: [u8]) -> Reply {
  claim is_answer_to(result, roads, datagram)

  limits = tasks.Limits { cpu: :total(budget.cpu), memory: budget.memory }
  computed = tasks.isolated(limits, () => cores.compute(() => answer(roads, datagram))) catch stop {
    return match stop.reason {
      :memory if stop.out_of_shared_memory => :refused(:busy)
      :cpu | :memory => :refused(:too_large)
      :canceled | :shutdown => :refused(:busy)
      :panic => :refused(:server_fault)
    }
  }

  computed else :refused(:busy)
}

fn answer(roads: Roads, datagram: [u8]) -> Reply {
  // A request that can be read gets the report on its own samples, paid distance and order, with
  // the path if it asked.
  claim if request.decode(datagram) returns asked {
    match report.measure(roads, asked.samples, asked.paid, asked.order) {
      some(full) =>
        result == :measured(Report { ..full, path: if asked.wants_path { full.path } else { [] } })
      none => result == :refused(:no_match)
    }
  }

  claim if request.decode(datagram) fails _ { result is :refused(:unknown_version | :malformed) }

  Request { samples, wants_path, paid, order, .. } = request.decode(datagram) catch problem {
    return match problem {
      :unknown_version => :refused(:unknown_version)
      :malformed => :refused(:malformed)
    }
  }

  var measured = report.measure(roads, samples, paid, order) else return :refused(:no_match)
  if not wants_path { measured.path.clear() }
  :measured(measured)
}
