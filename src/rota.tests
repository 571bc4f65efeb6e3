fn busy_rota(shares: [Shares]) -> Rota {
  var rota = Rota(shares)
  for seat in 0..shares.size { rota.mark_busy(seat) }

  rota
}

// Uses up this many turns, and returns whose they were.
fn Rota.whole_turns(edit self, count: Size) -> List<Size> {
  var holders = List<Size>()
  for _ in 0..count {
    expect @start_turn()
    expect @charge(longest_bundle) == longest_bundle
    holders.push(@holder)
  }

  holders
}

test "busy customers take turns, and idle ones are passed over" {
  var rota = busy_rota([1, 1, 1])
  expect rota.whole_turns(4) == [0, 1, 2, 0]
  rota.mark_idle(2)
  expect rota.whole_turns(4) == [1, 0, 1, 0]
  for seat in 0..2 { rota.mark_idle(seat) }

  expect not rota.start_turn()
}

test "airtime is in proportion to shares" {
  var rota = busy_rota([1, 2, 5, 100])
  _ = rota.whole_turns(1_080)
  expect rota.seats.map(seat => seat.airtime) == [40_000, 80_000, 200_000, 4_000_000]
}

test "a customer who wakes up goes next, but has banked nothing" {
  var rota = Rota([1, 1, 1])
  for seat in 0..2 { rota.mark_busy(seat) }

  _ = rota.whole_turns(100)
  rota.mark_busy(2)
  expect rota.whole_turns(6) == [2, 0, 1, 2, 0, 1]
}

test "going idle for a moment doesn't jump the line" {
  var rota = busy_rota([1, 1, 1])
  expect rota.whole_turns(1) == [0]
  rota.mark_idle(0)
  rota.mark_busy(0)
  expect rota.whole_turns(3) == [1, 2, 0]
}

test "a bundle is padded only if the rest of the turn is too short for another" {
  (needed, duration) = each((101, 101), (3_800, 3_800), (3_801, 4_000), (4_000, 4_000))
  var rota = busy_rota([1])
  expect rota.start_turn()
  expect rota.charge(needed) == duration
  expect rota.seats[0].airtime == duration and rota.turn_left == 4_000 - duration
}
