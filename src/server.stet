// Answers each datagram by itself, and keeps nothing of it.
import net
import tasks
import ./reply { Refusal }
import ./request

data Datagram { sender: net.Peer, bytes: List<u8> }

// Returns true if it was canceled, and false if the socket failed.
pub fn serve(socket: net.Socket) -> Bool {
  tasks.workers<Datagram>(
    limits: tasks.request_limits,
    () => next_datagram(socket),
    datagram => handle_datagram(socket, datagram),
  )
  tasks.is_canceled()
}

fn next_datagram(socket: net.Socket) -> tasks.Next<Datagram> {
  var bytes = List<u8>()
  match Udp.receive(socket, edit bytes, request.max_datagram_size) {
    :ok(_, sender) => :ok(Datagram { sender, bytes })
    :refused | :timed_out => :not_yet
    :closed | :canceled | :malformed => :done
  }
}

fn handle_datagram(socket: net.Socket, datagram: Datagram) {
  id = request.id_of(datagram.bytes) else return

  // If the reply is lost, the phone asks again.
  _ = Udp.reply(socket, datagram.sender, reply.encode(id, answer(datagram.bytes)))
}

fn answer(datagram: [u8]) -> Refusal {
  _ = request.decode(datagram) catch problem {
    return match problem {
      :unknown_version => :unknown_version
      :malformed => :malformed
    }
  }

  :no_match  // There's no map yet.
}
