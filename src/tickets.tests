const home = addr.Endpoint { address: :v4(0x0a00_0001), port: 5000 }

test "a ticket is good for at least one period, and never at its maximum age" (delay_ms: u16) {
  issuer = Issuer.new()
  now = Clock.monotonic() + Duration.from_ms(delay_ms)
  ticket = issuer.issue(home, 7, now)
  expect issuer.accepts(ticket, home, 7, now + each(0s, period))
  expect not issuer.accepts(ticket, home, 7, now + each(max_age, 24h))
}

test "a ticket is no good for another address, port, nonce or broker" {
  issuer = Issuer.new()
  now = Clock.monotonic()
  ticket = issuer.issue(home, 7, now)
  expect not issuer.accepts(ticket, addr.Endpoint { ..home, address: :v4(0x0a00_0002) }, 7, now)
  expect not issuer.accepts(ticket, addr.Endpoint { ..home, port: 5001 }, 7, now)
  expect not issuer.accepts(ticket, home, 8, now)
  expect not Issuer.new().accepts(ticket, home, 7, now)
}

test "an IPv6 ticket is no good for a neighbor in the same /64" {
  issuer = Issuer.new()
  now = Clock.monotonic()
  mine = addr.Endpoint { address: :v6(0x2001_0db8_0000_0000, 1), port: 5000 }
  neighbor = addr.Endpoint { ..mine, address: :v6(0x2001_0db8_0000_0000, 2) }
  ticket = issuer.issue(mine, 7, now)
  expect issuer.accepts(ticket, mine, 7, now)
  expect not issuer.accepts(ticket, neighbor, 7, now)
}
