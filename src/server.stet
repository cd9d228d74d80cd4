// Receives each datagram and sends its reply, and keeps nothing of it. admission.stet decides
// whether to work on a request, and answers.stet does the work.
import net
import tasks
import server/rate
import ./admission { Datagram, InProgress, Seats, SlowLane, admit, is_answer_to }
import ./budgets { deadline }
import ./reply { is_sent_as }
import ./request
import ./roads { Roads }

// Returns true if it was canceled, and false if the socket failed.
pub fn serve(socket: net.Socket, roads: Roads) -> Bool {
  // It sends nothing but replies, and saves and prints nothing. Only Stet's own reports of a
  // stopped task or a quota are logged.
  claim never uses Udp except [Udp.receive, Udp.reply]
  claim never uses files
  claim never uses Stdout
  claim never uses Log except [
    tasks.workers,
    tasks.isolated,
    rate.try_charge,
    rate.spend,
    rate.refund,
  ]

  with Seats = admission.new_seats(),
      SlowLane = admission.new_slow_lane(),
      InProgress = admission.Requests.new() {
    tasks.workers<Datagram>(
      limits: tasks.request_limits,
      () => next_datagram(socket),
      datagram => handle_datagram(socket, roads, datagram),
    )
  }

  tasks.is_canceled()
}

fn next_datagram(socket: net.Socket) -> tasks.Next<Datagram> {
  // A reply is limited by the sender and the bytes of a datagram that really came.
  claim if result is :ok(datagram) {
    any Udp.receive(_, bytes, _) returned :ok(_, sender) {
      datagram.sender == sender and datagram.bytes == bytes
    }
  }

  var bytes = List<u8>()
  match Udp.receive(socket, edit bytes, request.max_datagram_size) {
    :ok(_, sender) => :ok(Datagram { sender, bytes })
    :refused | :timed_out => :not_yet
    :closed | :canceled | :malformed => :done
  }
}

fn handle_datagram(socket: net.Socket, roads: Roads, datagram: Datagram) {
  // A request gets one reply at most, which is no larger than the request and goes to its sender.
  claim Udp.reply.calls.size <= 1
  claim before Udp.reply(_, to, bytes) {
    to == datagram.sender and bytes.size <= datagram.bytes.size
  }

  // It has the request's id, and the bytes of what the server made of the request. Only if those
  // don't fit does it ask for room instead.
  claim before Udp.reply(_, _, bytes) {
    request.id_of(datagram.bytes) is some(asked) and any admit(_, _) returned given {
      is_answer_to(given, roads, datagram.bytes)
        and is_sent_as(given, asked, datagram.bytes.size, bytes)
    }
  }

  // Every request gets its reply.
  claim if request.id_of(datagram.bytes) is not none { Udp.reply called }

  id = request.id_of(datagram.bytes) else return
  outcome = tasks.limit_waits(deadline, () => admit(roads, datagram))
  bytes = reply.encode_within(id, outcome, datagram.bytes.size)

  // If the reply is lost, the phone asks again.
  _ = Udp.reply(socket, datagram.sender, bytes)
}
