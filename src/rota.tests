fn busy_rota(shares: [Shares]) -> Rota {
  var rota = Rota(shares)
  for seat in 0..shares.size { rota.mark_busy(seat) }

  rota
}

// Uses up this many turns, and returns whose they were.
fn Rota.whole_turns(edit self, count: Size) -> List<Size> {
  var holders = List<Size>()
  for _ in 0..count {
    expect @start_turn()
    expect @charge(longest_bundle) == longest_bundle
    holders.push(@holder)
  }

  holders
}

test "busy customers take turns, and idle ones are passed over" {
  var rota = busy_rota([1, 1, 1])
  expect rota.whole_turns(4) == [0, 1, 2, 0]
  rota.mark_idle(2)
  expect rota.whole_turns(4) == [1, 0, 1, 0]
  for seat in 0..2 { rota.mark_idle(seat) }

  expect not rota.start_turn()
}

test "airtime is in proportion to shares" {
  var rota = busy_rota([1, 2, 5, 100])
  _ = rota.whole_turns(1_080)
  expect rota.seats.map(seat => seat.airtime) == [40_000, 80_000, 200_000, 4_000_000]
}

test "a customer who wakes up goes next, but has banked nothing" {
  var rota = Rota([1, 1, 1])
  for seat in 0..2 { rota.mark_busy(seat) }

  _ = rota.whole_turns(100)
  rota.mark_busy(2)
  expect rota.whole_turns(6) == [2, 0, 1, 2, 0, 1]
}

test "going idle for a moment doesn't jump the line" {
  var rota = busy_rota([1, 1, 1])
  expect rota.whole_turns(1) == [0]
  rota.mark_idle(0)
  rota.mark_busy(0)
  expect rota.whole_turns(3) == [1, 2, 0]
}

test "a bundle is padded only if the rest of the turn is too short for another" {
  (needed, duration) = each((101, 101), (3_800, 3_800), (3_801, 4_000), (4_000, 4_000))
  var rota = busy_rota([1])
  expect rota.start_turn()
  expect rota.charge(needed) == duration
  expect rota.seats[0].airtime == duration and rota.turn_left == 4_000 - duration
}

test "shares that are set before any turn are as if they had been given at the start" (
  first: Shares,
  second: Shares,
) {
  seat = each(0..2)
  var rota = Rota([first, first]), given: List<Shares> = [first, first]
  rota.set_shares(seat, second)
  given[seat] = second
  expect rota == Rota(given)
}

// These shares divide a round, so that no stride is rounded and the count is exact.
test "new shares count at once, whoever had the last turn" {
  (was, now): (Shares, Shares) = each((1, 100), (100, 1), (3, 4), (50, 25))
  seat = each(0..2)
  var shares: List<Shares> = [1, 1]
  shares[seat] = was
  var rota = busy_rota(shares)
  _ = rota.whole_turns(each(0, 1, 2, 3, 50, 101, 102))
  rota.set_shares(seat, now)
  expect rota.whole_turns(now + 1).count(holder => holder == seat) == now
}

test "a turn that's under way outlasts a change of anyone's shares" {
  var rota = busy_rota([5, 5])
  expect rota.start_turn()
  expect rota.charge(1_000) == 1_000
  rota.set_shares(each(0..2), each(1, 100))
  expect (rota.holder, rota.turn_left) == (0, 3_000)
  expect rota.seats.map(seat => seat.airtime) == [1_000, 0]
}

test "setting shares and at once setting them back neither wins turns nor loses them" {
  shares: List<Shares> = [1, 7, 100]
  (seat, other): (Size, Shares) = (each(0..3), each(1, 3, 100))
  var rota = busy_rota(shares), turns = 0
  for _ in 0..1_080 {
    rota.set_shares(seat, other)
    rota.set_shares(seat, shares[seat])
    if rota.whole_turns(1) == [seat] { turns += 1 }
  }

  expect (turns - 10 * shares[seat]).abs() <= 1
}
