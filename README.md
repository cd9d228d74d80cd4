# How Far Did I Ride
A stateless UDP server that matches a rider's position samples to streets and alleys, to give a distance that a fare can be checked against. PROTOCOL.md describes the datagrams.
