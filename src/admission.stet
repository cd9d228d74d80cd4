// Decides whether and when a request is worked on, so that no caller can crowd out the rest.
//
// A request needs a seat. It then gets a quick try, and a slow one if that wasn't enough. A slow
// try needs the slow lane, and isn't given to a copy. Each try is charged to its sender's quota,
// and is stopped at its budget.
import cores
import net
import semaphore
import tasks
import server/rate
import ./answers { answer }
import ./budgets { Budget, costliest_question, quick, slow, slow_lane_wait }
import ./reply { Reply }
import ./request
import ./roads { Roads }

pub data Datagram { sender: net.Peer, bytes: List<u8> }

// This is about a second of ordinary work. Any more are refused at once, and not left in the
// socket's buffer, where they would keep the server silent long after a flood had ended.
const max_requests_at_once = 64

pub shared port Seats = semaphore.Semaphore
pub shared port SlowLane = semaphore.Semaphore

pub fn new_seats() -> semaphore.Semaphore { semaphore.Semaphore.new(max_requests_at_once) }
pub fn new_slow_lane() -> semaphore.Semaphore { semaphore.Semaphore.new(1) }

// Each address may keep half a core busy, since many phones share each of a mobile network's.
const work_ms: rate.Rate = rate.Rate {
  name: "work",
  n: 500,
  per: 1s,
  burst: costliest_question.ms(),
}

// The requests that are being worked on, each by its sender and its id.
type RequestKey = (net.Peer, u64?)
pub type Requests { keys: Set<RequestKey> = Set() }
pub shared port InProgress = Requests { begin, end }

// A request is in progress for as long as this is held.
unique type Original { key: RequestKey } cleanup InProgress.end(key)

pub fn Requests.new() -> Requests { Requests {} }

// Returns none for a copy of a request that's in progress.
fn Requests.begin(edit self, key: RequestKey) -> Original? {
  if @keys.add(key) { Original { key } } else { none }
}

fn Requests.end(edit self, key: RequestKey) { @keys.swap_remove(key) }

// One subscriber has a whole /64 of IPv6 addresses.
fn quota_key(sender: net.Peer) -> Text {
  endpoint = sender.endpoint() else return "local"
  match endpoint.address.unmapped() {
    :v4(address) => "v4 {address}"
    :v6(network, _) => "v6 {network}"
  }
}

// Unless the server couldn't finish the work, the reply depends on nothing but the map and the
// request, and so not on any other rider's.
pub spec fn is_answer_to(given: Reply, roads: Roads, datagram: [u8]) -> Bool {
  given is :refused(:busy | :too_large | :server_fault) or given == answer(roads, datagram)
}

// Returns a request's answer, or the reason that it didn't get one.
pub fn admit(roads: Roads, datagram: Datagram) -> Reply {
  claim is_answer_to(result, roads, datagram.bytes)

  semaphore.with_permit(Seats, 0s, () => try_quick_then_slow(roads, datagram)) catch _ {
    :refused(:busy)
  }
}

fn try_quick_then_slow(roads: Roads, datagram: Datagram) -> Reply {
  claim is_answer_to(result, roads, datagram.bytes)

  // This is held for its cleanup, which ends the request when this function returns or is stopped.
  // Dropping it any sooner would let a copy pass for an original during the slow try.
  original = InProgress.begin((datagram.sender, request.id_of(datagram.bytes)))
  first_try = try_on_quota(quick, roads, datagram)
  if first_try is not :refused(:too_large) { return first_try }

  // Working a copy out again would take the lane and the share that the rider's next request needs.
  // It isn't refused at once, since a phone whose datagram was doubled would take that for its
  // answer.
  if original is none {
    _ = tasks.sleep(slow_lane_wait)
    return :refused(:busy)
  }

  semaphore.with_permit(
    SlowLane,
    slow_lane_wait,
    () => try_on_quota(slow, roads, datagram),
  ) catch _ {
    :refused(:busy)
  }
}

// The whole budget is charged in advance, so that requests which come together can't all get in.
fn try_on_quota(budget: Budget, roads: Roads, datagram: Datagram) -> Reply {
  claim is_answer_to(result, roads, datagram.bytes)

  caller = quota_key(datagram.sender)
  deposit = rate.try_charge(work_ms, caller, budget.cpu.ms()) else return :refused(:busy)
  start = Clock.monotonic()
  outcome = try_within(budget, roads, datagram.bytes)
  rate.refund(work_ms, take deposit)
  _ = rate.spend(work_ms, caller, min(Clock.monotonic() - start, budget.cpu).ms())
  outcome
}

fn try_within(budget: Budget, roads: Roads, datagram: [u8]) -> Reply {
  claim is_answer_to(result, roads, datagram)

  limits = tasks.Limits { cpu: :total(budget.cpu), memory: budget.memory }
  computed = tasks.isolated(limits, () => cores.compute(() => answer(roads, datagram))) catch stop {
    return match stop.reason {
      :memory if stop.out_of_shared_memory => :refused(:busy)
      :cpu | :memory => :refused(:too_large)
      :canceled | :shutdown => :refused(:busy)
      :panic => :refused(:server_fault)
    }
  }

  computed else :refused(:busy)
}
