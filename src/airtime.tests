// Returns how many lines of 100 bytes the seat gets to say at once.
fn Airtime.flood(edit self, seat: Int, now: MonotonicTime) -> Int {
  var lines = 0
  while @spend(seat, 100, now) { lines += 1 }
  lines
}

test "a flood gets its own seat's share and the common one, and no other seat's" {
  now = Clock.monotonic()
  var airtime = Airtime(now)
  expect airtime.flood(2, now) == 210
  for seat in [0, 1, 3, 4] { expect airtime.flood(seat, now) == 10 }

  expect airtime.flood(2, now + 1s) == 21
  for seat in [0, 1, 3, 4] { expect airtime.flood(seat, now + 1s) == 1 }

  expect airtime.flood(2, now + 24h) == 210
}
