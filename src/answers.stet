// Works out the reply to a request, from nothing but the map and the request's bytes.
import ./reply { Reply }
import ./report { Report }
import ./request { Request }
import ./roads { Roads }

pub fn answer(roads: Roads, datagram: [u8]) -> Reply {
  // A request that can be read gets the report on its own samples, paid distance and order, with
  // the path if it asked.
  claim if request.decode(datagram) returns asked {
    match report.measure(roads, asked.samples, asked.paid, asked.order) {
      some(full) =>
        result == :measured(Report { ..full, path: if asked.wants_path { full.path } else { [] } })
      none => result == :refused(:no_match)
    }
  }

  claim if request.decode(datagram) fails _ { result is :refused(:unknown_version | :malformed) }

  Request { samples, wants_path, paid, order, .. } = request.decode(datagram) catch problem {
    return match problem {
      :unknown_version => :refused(:unknown_version)
      :malformed => :refused(:malformed)
    }
  }

  var measured = report.measure(roads, samples, paid, order) else return :refused(:no_match)
  if not wants_path { measured.path.clear() }
  :measured(measured)
}
