import random { Rng }

fn busy_rota(shares: [Shares]) -> Rota {
  var rota = Rota(shares)
  for seat in 0..shares.size { rota.mark_busy(seat) }

  rota
}

// Uses up this many turns, and returns whose they were.
fn Rota.whole_turns(edit self, count: Size) -> List<Size> {
  var holders = List<Size>()
  for _ in 0..count {
    expect @start_turn()
    expect @charge(longest_bundle) == longest_bundle
    holders.push(@holder)
  }

  holders
}

test "busy customers take turns, and idle ones are passed over" {
  var rota = busy_rota([1, 1, 1])
  expect rota.whole_turns(4) == [0, 1, 2, 0]
  rota.mark_idle(2)
  expect rota.whole_turns(4) == [1, 0, 1, 0]
  for seat in 0..2 { rota.mark_idle(seat) }

  expect not rota.start_turn()
}

test "airtime is in proportion to shares" {
  var rota = busy_rota([1, 2, 5, 100])
  _ = rota.whole_turns(1_080)
  expect rota.seats.map(seat => seat.airtime) == [40_000, 80_000, 200_000, 4_000_000]
}

test "a customer who wakes up takes their place in the round, and has banked nothing" {
  (before, after): (Size, List<Size>) = each((100, [2, 0, 1, 2, 0, 1]), (101, [1, 2, 0, 1, 2, 0]))
  var rota = Rota([1, 1, 1])
  for seat in 0..2 { rota.mark_busy(seat) }

  _ = rota.whole_turns(before)
  rota.mark_busy(2)
  expect rota.whole_turns(6) == after
}

test "a customer who wakes up with no busy equals goes next, even beside a big plan" {
  var rota = Rota([1, 100, 1])
  rota.mark_busy(1)
  _ = rota.whole_turns(each(1, 50, 150))
  seat = each(0, 2)
  rota.mark_busy(seat)
  expect rota.whole_turns(101) == [seat] + List.filled(100, 1)
}

test "shares shorten the wait even if the busy neighbors sit together, among many idle ones" {
  (seats, first, shares): (Size, Size, Shares) = (each(120, 600), each(1, 55), each(3, 10, 100))
  var rota = Rota([shares] + List.filled(seats, 1))
  for seat in [0] + List.filled_by(60, index => first + index) { rota.mark_busy(seat) }

  holders = rota.whole_turns(400)
  for wait in holders.split_where(holder => holder == 0) {
    expect wait.size <= 60.ceil_div(shares) + 3
  }
}

test "going idle for a moment doesn't jump the line" {
  var rota = busy_rota([1, 1, 1])
  expect rota.whole_turns(1) == [0]
  rota.mark_idle(0)
  rota.mark_busy(0)
  expect rota.whole_turns(3) == [1, 2, 0]
}

test "a bundle is padded only if the rest of the turn is too short for another" {
  (needed, duration) = each((101, 101), (3_800, 3_800), (3_801, 4_000), (4_000, 4_000))
  var rota = busy_rota([1])
  expect rota.start_turn()
  expect rota.charge(needed) == duration
  expect rota.seats[0].airtime == duration and rota.turn_left == 4_000 - duration
}

test "shares that are set before any turn are as if they had been given at the start" (
  first: Shares,
  second: Shares,
) {
  seat = each(0..2)
  var rota = Rota([first, first]), given: List<Shares> = [first, first]
  rota.set_shares(seat, second)
  given[seat] = second
  expect rota == Rota(given)
}

// These shares divide a round, so that no stride is rounded and the count is exact.
test "new shares count at once, whoever had the last turn" {
  (was, now): (Shares, Shares) = each((1, 100), (100, 1), (3, 4), (50, 25))
  seat = each(0..2)
  var shares: List<Shares> = [1, 1]
  shares[seat] = was
  var rota = busy_rota(shares)
  _ = rota.whole_turns(each(0, 1, 2, 3, 50, 101, 102))
  rota.set_shares(seat, now)
  expect rota.whole_turns(now + 1).count(holder => holder == seat) == now
}

test "a turn that's under way outlasts a change of anyone's shares" {
  var rota = busy_rota([5, 5])
  expect rota.start_turn()
  expect rota.charge(1_000) == 1_000
  rota.set_shares(each(0..2), each(1, 100))
  expect (rota.holder, rota.turn_left) == (0, 3_000)
  expect rota.seats.map(seat => seat.airtime) == [1_000, 0]
}

test "setting shares and at once setting them back neither wins turns nor loses them" {
  shares: List<Shares> = [1, 7, 100]
  (seat, other): (Size, Shares) = (each(0..3), each(1, 3, 100))
  var rota = busy_rota(shares), turns = 0
  for _ in 0..1_080 {
    rota.set_shares(seat, other)
    rota.set_shares(seat, shares[seat])
    if rota.whole_turns(1) == [seat] { turns += 1 }
  }

  expect (turns - 10 * shares[seat]).abs() <= 1
}

// Watches one customer's wait for a turn, from outside the rota.
type Waiter { rota: Rota, seat: Size, shares: Shares, passed: Int = 0 }

// A neighbor's turn that's under way counts as one that passes.
fn Waiter.start_waiting(edit self) { @passed = Int(@rota.turn_left > 0 and @rota.holder != @seat) }

fn Waiter.wake(edit self, seat: Size) {
  if seat == @seat and not @rota.seats[seat].is_busy { @start_waiting() }
  @rota.mark_busy(seat)
}

fn Waiter.set_shares(edit self, shares: Shares) {
  @shares = shares
  @rota.set_shares(@seat, shares)
  @start_waiting()
}

// Finishes the turn under way and starts the next, if anyone is busy.
fn Waiter.next_turn(edit self) {
  if @rota.turn_left > 0 { _ = @rota.charge(@rota.turn_left) }
  if not @rota.start_turn() { return }
  @passed = if @rota.holder != @seat and @rota.seats[@seat].is_busy { @passed + 1 } else { 0 }
}

fn random_shares(edit rng: Rng) -> Shares {
  rng.between(1, if rng.chance(0.5) { 6 } else { 100 })
}

test "with N shares, at most K/N of K neighbors' turns pass, rounded up, plus two" (seed: u32) {
  var rng = random.new(seed)
  neighbors = rng.between(1, 1 << rng.between(1, 8))
  seat = rng.below(neighbors + 1)
  var shares: List<Shares> = List.filled(neighbors + 1, 1)
  if rng.chance(0.5) { shares[seat] = random_shares(edit rng) }
  var waiter = Waiter { rota: Rota(shares), seat, shares: shares[seat] }
  for _ in 0..8 {
    // For a while, neighbors start all at once or one by one, and stay busy or come and go.
    (most_waking, neighbor_stops, own_stops) =
      (1 << rng.between(0, 9), F64(rng.between(0, 2)) / 2.0, F64(rng.between(0, 2)) / 2.0)
    for _ in 0..rng.below(3 * (neighbors + waiter.shares)) {
      for _ in 0..rng.between(0, most_waking) { waiter.wake(rng.below(neighbors + 1)) }
      if rng.chance(0.3) { waiter.wake(seat) }
      waiter.next_turn()
      expect waiter.passed <= neighbors.ceil_div(waiter.shares) + 2

      holder = waiter.rota.holder
      if rng.chance(if holder == seat { own_stops } else { neighbor_stops }) {
        waiter.rota.mark_idle(holder)
      }
    }

    if rng.chance(0.5) { waiter.set_shares(random_shares(edit rng)) }
  }
}
