// A UDP server that tells a motorcycle rider how far a trip really was, and a client to try it
// with.
import cli
import io
import net
import serving
import settings
import tasks
import ./client
import ./map_file
import ./reply { Refusal }
import ./server
import ./trip { Order, Paid, Second }

// Every reply is sent by the function whose claims limit its size.
claim never uses Udp.reply except [server.handle_datagram]

// Matches a rider's position samples to a map, to find the distance.
type Command is cli.Cli =
  | serve(Serve)  // run the server
  | ask(Ask)      // send a trip to a server, and print its report

data Serve {
  map: cli.File,        // OpenStreetMap data in the OPL format
  listen: net.Address,  // the UDP address to listen on
}

data Ask {
  server: settings.Peer,  // the server's address
  trip: cli.File,         // a CSV file of second, latitude, longitude and accuracy
  path: Bool,             // also list the ways of the whole path
  paid: Paid?,            // the meters that were paid for, to ask if that was short
  pickup: Second?,        // the second when the passenger got on, to count only from then
  dropoff: Second?,       // the second when the passenger got off, to count only until then
}
  where (pickup is none) == (dropoff is none), "--pickup and --dropoff go together",
    pickup is not some(from) or dropoff is not some(until) or from < until,
    "--dropoff has to be later than --pickup"

fn Ask.order(self) -> Order? { Order { pickup: try @pickup, dropoff: try @dropoff } }

fn main() -> u8 {
  command = cli.read<Command>("howfar") catch e { return cli.report(e) }
  match command {
    :serve(options) => run_server(options.map.path(), options.listen)
    :ask(options) =>
      run_client(options.server, options.trip.path(), options.path, options.paid, options.order())
  }
}

// The exit code is 2 if it can't start, and 1 if the socket fails later.
fn run_server(map: Path, address: net.Address) -> u8 {
  roads = map_file.parse(io.read_text(map)) catch e {
    return io.report(2, "howfar: can't load the map: {e}")
  }

  Log.line("loaded {roads.ways.size} ways that are open to motorcycles")
  _serving = serving.begin()
  socket = net.listen_udp(address.host, address.port) catch e { return io.report(2, "howfar: {e}") }
  Console.line("listening on {address}")
  was_told_to_stop =
    tasks.cancel_when(() => server.serve(socket, roads), () => { _ = Signal.wait_for_term() })
  if was_told_to_stop { 0 } else { io.report(1, "howfar: the socket failed") }
}

// The exit code is 2 if the trip can't be read, and 1 if it wasn't measured.
fn run_client(peer: settings.Peer, trip: Path, wants_path: Bool, paid: Paid?, order: Order?) -> u8 {
  samples = client.read_samples(io.read_text(trip)) catch e {
    return io.report(2, "howfar: can't read the trip: {e}")
  }

  reply = client.ask(peer, samples, wants_path, paid, order) catch e {
    return io.report(1, "howfar: {e}")
  }

  match reply {
    :measured(report) => {
      if paid is some(meters) {
        checked = report.fare_check else return io.report(1, "howfar: the server gave no verdict")
        Console.print(client.describe_fare_check(meters, checked))
      }

      Console.print(client.describe(report))
    }
    :refused(:no_match) if order is not none => {
      too_few: Literal = "fewer than two are from the pickup to the drop-off"
      return io.report(1, "howfar: {Refusal.no_match.message}, or {too_few}")
    }
    :refused(refusal) => return io.report(1, "howfar: {refusal.message}")
    :needs_room(_) => return io.report(1, "howfar: the server keeps asking for more padding")
  }

  0
}
