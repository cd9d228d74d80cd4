// Answers each datagram by itself, and keeps nothing of it.
import cores
import net
import semaphore
import tasks
import server/rate
import ./reply { Reply }
import ./report
import ./request { Request }
import ./roads { Roads }

// An ordinary trip takes under a tenth of a second, but a small request can be made to take hours.
// So each gets a quick try, and those that need more start again, one at a time.
data Budget { cpu: Duration, memory: Int }

const quick: Budget = Budget { cpu: 500ms, memory: 128 << 20 }
const slow: Budget = Budget { cpu: 10s, memory: 512 << 20 }
const slow_lane_wait = 5s
const deadline = 30s

// This is about a second of ordinary work. Any more are refused at once, and not left in the
// socket's buffer, where they would keep the server silent long after a flood had ended.
const max_requests_at_once = 64

shared port Seats = semaphore.Semaphore
shared port SlowLane = semaphore.Semaphore

// Each address may keep half a core busy, since many phones share each of a mobile network's.
const work_ms: rate.Rate = rate.Rate { name: "work", n: 500, per: 1s, burst: 15_000 }

data Datagram { sender: net.Peer, bytes: List<u8> }

// Returns true if it was canceled, and false if the socket failed.
pub fn serve(socket: net.Socket, roads: Roads) -> Bool {
  with Seats = semaphore.Semaphore.new(max_requests_at_once),
      SlowLane = semaphore.Semaphore.new(1) {
    tasks.workers<Datagram>(
      limits: tasks.request_limits,
      () => next_datagram(socket),
      datagram => handle_datagram(socket, roads, datagram),
    )
  }

  tasks.is_canceled()
}

fn next_datagram(socket: net.Socket) -> tasks.Next<Datagram> {
  var bytes = List<u8>()
  match Udp.receive(socket, edit bytes, request.max_datagram_size) {
    :ok(_, sender) => :ok(Datagram { sender, bytes })
    :refused | :timed_out => :not_yet
    :closed | :canceled | :malformed => :done
  }
}

fn handle_datagram(socket: net.Socket, roads: Roads, datagram: Datagram) {
  // A request gets one reply at most, which is no larger than the request and goes to its sender.
  claim Udp.reply.calls.size <= 1
  claim before Udp.reply(_, to, bytes) {
    to == datagram.sender and bytes.size <= datagram.bytes.size
  }

  id = request.id_of(datagram.bytes) else return
  outcome = tasks.limit_waits(deadline, () => answer_if_seated(roads, datagram))
  bytes = reply.encode_within(id, outcome, datagram.bytes.size)

  // If the reply is lost, the phone asks again.
  _ = Udp.reply(socket, datagram.sender, bytes)
}

// One subscriber has a whole /64 of IPv6 addresses.
fn quota_key(sender: net.Peer) -> Text {
  endpoint = sender.endpoint() else return "local"
  match endpoint.address.unmapped() {
    :v4(address) => "v4 {address}"
    :v6(network, _) => "v6 {network}"
  }
}

fn answer_if_seated(roads: Roads, datagram: Datagram) -> Reply {
  semaphore.with_permit(Seats, 0s, () => answer_in_turn(roads, datagram)) catch _ {
    :refused(:busy)
  }
}

fn answer_in_turn(roads: Roads, datagram: Datagram) -> Reply {
  first_try = answer_on_quota(quick, roads, datagram)
  if first_try is not :refused(:too_large) { return first_try }
  semaphore.with_permit(
    SlowLane,
    slow_lane_wait,
    () => answer_on_quota(slow, roads, datagram),
  ) catch _ {
    :refused(:busy)
  }
}

// The whole budget is charged in advance, so that requests which come together can't all get in.
fn answer_on_quota(budget: Budget, roads: Roads, datagram: Datagram) -> Reply {
  caller = quota_key(datagram.sender)
  deposit = rate.try_charge(work_ms, caller, budget.cpu.ms()) else return :refused(:busy)
  start = Clock.monotonic()
  outcome = answer_within(budget, roads, datagram.bytes)
  rate.refund(work_ms, take deposit)
  _ = rate.spend(work_ms, caller, min(Clock.monotonic() - start, budget.cpu).ms())
  outcome
}

fn answer_within(budget: Budget, roads: Roads, datagram: [u8]) -> Reply {
  limits = tasks.Limits { cpu: :total(budget.cpu), memory: budget.memory }
  computed = tasks.isolated(limits, () => cores.compute(() => answer(roads, datagram))) catch stop {
    return match stop.reason {
      :memory if stop.out_of_shared_memory => :refused(:busy)
      :cpu | :memory => :refused(:too_large)
      :canceled | :shutdown => :refused(:busy)
      :panic => :refused(:server_fault)
    }
  }

  computed else :refused(:busy)
}

fn answer(roads: Roads, datagram: [u8]) -> Reply {
  Request { samples, wants_path, .. } = request.decode(datagram) catch problem {
    return match problem {
      :unknown_version => :refused(:unknown_version)
      :malformed => :refused(:malformed)
    }
  }

  var measured = report.measure(roads, samples) else return :refused(:no_match)
  if not wants_path { measured.path.clear() }
  :measured(measured)
}
