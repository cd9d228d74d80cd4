// Answers each datagram by itself, and keeps nothing of it.
import net
import tasks
import ./reply { Reply }
import ./report
import ./request { Request }
import ./roads { Roads }

data Datagram { sender: net.Peer, bytes: List<u8> }

// Returns true if it was canceled, and false if the socket failed.
pub fn serve(socket: net.Socket, roads: Roads) -> Bool {
  tasks.workers<Datagram>(
    limits: tasks.request_limits,
    () => next_datagram(socket),
    datagram => handle_datagram(socket, roads, datagram),
  )
  tasks.is_canceled()
}

fn next_datagram(socket: net.Socket) -> tasks.Next<Datagram> {
  var bytes = List<u8>()
  match Udp.receive(socket, edit bytes, request.max_datagram_size) {
    :ok(_, sender) => :ok(Datagram { sender, bytes })
    :refused | :timed_out => :not_yet
    :closed | :canceled | :malformed => :done
  }
}

fn handle_datagram(socket: net.Socket, roads: Roads, datagram: Datagram) {
  // A request gets one reply at most, which is no larger than the request and goes to its sender.
  claim Udp.reply.calls.size <= 1
  claim before Udp.reply(_, to, bytes) {
    to == datagram.sender and bytes.size <= datagram.bytes.size
  }

  id = request.id_of(datagram.bytes) else return
  bytes = reply.encode_within(id, answer(roads, datagram.bytes), datagram.bytes.size)

  // If the reply is lost, the phone asks again.
  _ = Udp.reply(socket, datagram.sender, bytes)
}

fn answer(roads: Roads, datagram: [u8]) -> Reply {
  Request { samples, wants_path, .. } = request.decode(datagram) catch problem {
    return match problem {
      :unknown_version => :refused(:unknown_version)
      :malformed => :refused(:malformed)
    }
  }

  var measured = report.measure(roads, samples) else return :refused(:no_match)
  if not wants_path { measured.path.clear() }
  :measured(measured)
}
