import fake_net { FakeUdp, Network, new_fake_network, no_faults }

with Network = new_fake_network(no_faults), Udp = FakeUdp {}

// Returns the key that a datagram from this address is charged to.
fn key_of(address: Str) -> Text {
  socket = net.listen_udp("127.0.0.1", 9000)
  fake_net.at(address)
  :ok(phone) = Udp.connect("127.0.0.1", 9000) else panic("the server is listening")
  _ = Udp.write(phone, "RIDE")
  var bytes = List<u8>()
  :ok(_, sender) = Udp.receive(socket, edit bytes, 100) else panic("nothing is lost")
  quota_key(sender)
}

test "an IPv6 subscriber's addresses share one quota, and a neighbor has another" {
  expect key_of("2001:db8:0:1::1") == key_of("2001:db8:0:1:ffff:ffff:ffff:ffff")
  expect key_of("2001:db8:0:1::1") != key_of("2001:db8:0:2::1")
}

test "each IPv4 address has its own quota, even on an IPv6 socket" {
  expect key_of("::ffff:192.0.2.1") == key_of("192.0.2.1")
  expect key_of("::ffff:192.0.2.1") != key_of("::ffff:192.0.2.2")
}
