// A UDP server that tells a motorcycle rider how far a trip really was.
import cli
import io
import net
import serving
import tasks
import ./map_file
import ./server

// Matches riders' position samples to a map, and replies with the distance.
data Options is cli.Cli {
  map: cli.File,        // OpenStreetMap data in the OPL format
  listen: net.Address,  // the UDP address to listen on
}

// The exit code is 2 if it can't start, and 1 if the socket fails later.
fn main() -> u8 {
  Options { map, listen: address } = cli.read<Options>("howfar") catch e { return cli.report(e) }
  roads = map_file.parse(io.read_text(map.path())) catch e {
    return io.report(2, "howfar: can't load the map: {e}")
  }

  Log.line("loaded {roads.ways.size} ways that are open to motorcycles")
  _serving = serving.begin()
  socket = net.listen_udp(address.host, address.port) catch e { return io.report(2, "howfar: {e}") }
  Console.line("listening on {address}")
  was_told_to_stop =
    tasks.cancel_when(() => server.serve(socket, roads), () => { _ = Signal.wait_for_term() })
  if was_told_to_stop { 0 } else { io.report(1, "howfar: the socket failed") }
}
