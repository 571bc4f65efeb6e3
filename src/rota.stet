// Whose turn it is on one antenna, and how much airtime each of its customers has had.
//
// Every turn is the same length of time, that of the longest bundle, so a customer's speed decides
// only how much they get done in it. Shares decide how often their turn comes.
//
// Neighbors' turns are spread out over a round. If they all came together, someone with more shares
// would wait for every one of them, and then have their extra turns in a row.
part proofs/rota

import ./radio { Slot, longest_bundle, shortest_slot }
import ./totals { Total }

pub type Shares = Int where 1 <= it <= 100

// The rota has a clock of its own, which counts these ticks and not time.
const ticks_per_round = 100_000

// A tick of a round, counted from its start.
type Phase = Int where 0 <= it < ticks_per_round

// The ticks from one of a customer's turns to the next. No real one is under 1,000. The proof needs
// only 2, so that someone who goes next, one tick from now, is due in less than a whole stride.
type Stride = Int where 2 <= it <= ticks_per_round

// One customer's place in the rota.
pub data Seat {
  phase: Phase,  // where in a round their turn comes, at one share
  stride: Stride,
  due: Total = 0,  // the tick of their next turn
  is_busy: Bool = false,
  airtime: Total = 0,
}

pub type Rota {
  pub readonly seats: List<Seat>,
  clock: Total = 0,                 // the tick of the latest turn
  pub readonly holder: Size = 0,    // whose turn that was
  pub readonly turn_left: Int = 0,  // which is 0 between turns
}
  // Only a busy customer holds a turn, and what's left of it has room for a bundle.
  claim @turn_left == 0 or shortest_slot <= @turn_left <= longest_bundle
  claim if @turn_left > 0 { @holder < @seats.size and @seats[@holder].is_busy }
  claim if @turn_left > 0 { @seats[@holder].due == @clock + @seats[@holder].stride }

  // Each busy customer is due after the latest turn, and nobody more than a stride after it.
  claim every index, seat in @seats {
    if seat.is_busy { goes_before(@clock, @holder, seat.due, index) }
  }

  claim every index, seat in @seats {
    not goes_before(@clock + seat.stride, @holder, seat.due, index)
  }

  claim every method { is_fair_step(old self, self) }
  claim every method { is_paid_step(old self, self) }

  // Nobody's entitlement changes unless it's set.
  claim every method except [set_shares] {
    @seats.size == (old @seats).size
      and every index, seat in @seats { seat.stride == (old @seats)[index].stride }
  }

// The earlier tick goes first, and a tie goes to the lower seat.
spec fn goes_before(tick: Int, seat: Int, other_tick: Int, other_seat: Int) -> Bool {
  tick < other_tick or (tick == other_tick and seat < other_seat)
}

pub spec fn stride_for(shares: Shares) -> Int { ticks_per_round / shares }

pub fn Rota.new(shares: [Shares]) -> Rota {
  claim result.seats.size == shares.size and result.turn_left == 0
  claim every index, seat in result.seats {
    seat.stride == stride_for(shares[index]) and seat.airtime == 0 and not seat.is_busy
  }

  phases = phases_for(shares.size)
  Rota {
    seats: List.filled_by(shares.size, seat => Seat {
      phase: phases[seat],
      stride: ticks_per_round / shares[seat],
    }),
  }
}

// Seats are scattered by setting each one a golden angle past the one before, around a circle. That
// angle, 1 - 1/φ of the circle, leaves any run of seats nearly evenly spread.
const golden_angle = 381_966
const whole_circle = 1_000_000

// The phases are evenly spaced, and dealt out in a scattered order, so that a run of busy seats is
// spread out too if the rest are idle.
//
// The scattering leaves the first seat first, and the last is pinned to the end. Fairness doesn't
// need that. It keeps the file's last customer at the back of the line, as NOTES.md promises, and
// the tests that time the longest wait rely on it.
fn phases_for(count: Size) -> List<Phase> {
  claim result.size == count

  var order = List.filled_by(count, seat => seat), phases: List<Phase> = List.filled(count, 0)
  order.sort_by(seat => (seat == count - 1, i128(seat) * golden_angle % whole_circle))
  for rank, seat in order { phases[seat] = Int(i128(rank) * ticks_per_round / count) }

  phases
}

// The fewest ticks until this seat can have a turn. A tie goes to the lower seat, so the present
// tick is still open to those above the holder, and has gone for the rest. A busy seat is always
// due at least this long from now, and less than a stride after that.
fn Rota.least_wait(self, seat: Size) -> Int {
  if seat <= @holder { 1 } else { 0 }
}

// What's left of the customer's wait for a turn is scaled to their new stride. So the change counts
// at once, and setting their shares back and forth doesn't lose them their place.
pub fn Rota.set_shares(edit self, seat: Size, shares: Shares) {
  require seat < @seats.size
  claim @holder == old @holder and @turn_left == old @turn_left and @clock == old @clock
  claim @seats.size == (old @seats).size and every index, each in @seats {
    was = (old @seats)[index]
    each
      == if index == seat { Seat { ..was, stride: stride_for(shares), due: each.due } } else { was }
  }

  // They have the same part of a stride left to wait, to within a tick.
  spec before = (old @seats)[seat]
  claim if before.due <= @clock or before.stride == stride_for(shares) {
    @seats[seat].due == before.due
  } else {
    ((@seats[seat].due - @clock) * before.stride - (before.due - @clock) * stride_for(shares)).abs()
      < before.stride
  }

  stride = ticks_per_round / shares
  wait = @seats[seat].due - @clock
  if wait > 0 {
    // This rounds up or down, whichever keeps the wait in the range that `least_wait` allows.
    least = @least_wait(seat)
    scaled = least + (wait * stride - least) / @seats[seat].stride
    @seats[seat].due = totals.add(@clock, scaled)
  }

  @seats[seat].stride = stride
}

// Whether an idle customer's turn has come and gone. Until then, they keep their place in line.
fn Seat.has_let_turn_go(self, clock: Total) -> Bool { @due <= clock }

fn Seat.is_in_line(self, clock: Total) -> Bool { @is_busy or not @has_let_turn_go(clock) }

// A customer who was idle has a turn within a stride. They bank nothing by waiting.
pub fn Rota.mark_busy(edit self, seat: Size) {
  require seat < @seats.size

  if @seats[seat].is_busy { return }
  if @seats[seat].has_let_turn_go(@clock) { @seats[seat].due = @due_on_waking(seat) }
  @seats[seat].is_busy = true
}

// A customer who has let their turn go by waits for their own phase. All their later turns follow
// from this one, so if each went next, those who woke together would stay bunched for good.
fn Rota.due_on_waking(self, seat: Size) -> Total {
  require seat < @seats.size

  // It does no harm for one to go next, if they have no equals to be bunched with.
  Seat { phase, stride, .. } = @seats[seat]
  has_equals = @seats.any(other => other.stride == stride and other.is_in_line(@clock))
  if not has_equals { return totals.add(@clock, 1) }

  // Their place is as far into each of their strides as their phase is into a round.
  place_in_stride = phase * stride / ticks_per_round
  earliest = totals.add(@clock, @least_wait(seat))
  totals.add(earliest, (place_in_stride - earliest).floor_mod(stride))
}

// A customer who has nothing to send gives up the rest of their turn.
pub fn Rota.mark_idle(edit self, seat: Size) {
  require seat < @seats.size

  @seats[seat].is_busy = false
  if seat == @holder { @turn_left = 0 }
}

// Gives a turn to the busy customer who is due first. Returns false if nobody is busy.
pub fn Rota.start_turn(edit self) -> Bool {
  require @turn_left == 0
  claim result == @seats.any(seat => seat.is_busy)
  claim @turn_left == if result { longest_bundle } else { 0 }

  @holder = first_due(@seats) else return false
  @clock = @seats[@holder].due
  @seats[@holder].due = totals.add(@clock, @seats[@holder].stride)
  @turn_left = longest_bundle
  true
}

// A tie goes to the lower seat.
fn first_due(seats: [Seat]) -> Size? {
  claim if result is none {
    every seat in seats { not seat.is_busy }
  }

  claim if result is some(chosen) {
    chosen < seats.size and seats[chosen].is_busy and every index, seat in seats {
      if seat.is_busy { not goes_before(seat.due, index, seats[chosen].due, chosen) }
    }
  }

  var first: Size? = none
  for index, seat in seats {
    if seat.is_busy and (first is none or first is some(best) and seat.due < seats[best].due) {
      first = index
    }
  }

  first
}

// Charges the turn's holder for a bundle that needs this much time, and returns how long it lasts.
// If it would leave too little of the turn for another, it's padded to the turn's end. That keeps
// the turns of busy customers exactly equal.
pub fn Rota.charge(edit self, needed: Int) -> Int {
  require 0 < needed <= @turn_left
  claim needed <= result < needed + shortest_slot and @turn_left == old @turn_left - result

  duration = if @turn_left - needed < shortest_slot { @turn_left } else { needed }
  @seats[@holder].airtime = totals.add(@seats[@holder].airtime, duration)
  @turn_left -= duration
  duration
}

// The rest of this file states the rules of fairness. The steps of their proofs are in
// src/proofs/rota.stet.

spec fn Rota.are_busy_equals(self, a: Int, b: Int) -> Bool {
  0 <= a < b < @seats.size
    and @seats[a].is_busy
    and @seats[b].is_busy
    and @seats[a].stride == @seats[b].stride
}

// How much more airtime a has had than b.
spec fn Rota.gap(self, a: Int, b: Int) -> Int {
  if 0 <= a < b < @seats.size { @seats[a].airtime - @seats[b].airtime } else { 0 }
}

// Two busy equals alternate, so a's lead over b rises by one turn and then falls back to 0.
spec fn Rota.lead(self, a: Int, b: Int) -> Int {
  if not @are_busy_equals(a, b) { return 0 }
  if @holder == a and @turn_left > 0 { return longest_bundle - @turn_left }
  if @holder == b and @turn_left > 0 { return @turn_left }
  if goes_before(@seats[a].due, a, @seats[b].due, b) { 0 } else { longest_bundle }
}

// The gap between two customers who stay busy moves only as their lead does.
pub spec fn is_fair_step(was: Rota, now: Rota) -> Bool {
  every a: Int, b: Int {
    if was.are_busy_equals(a, b) and now.are_busy_equals(a, b) {
      now.gap(a, b) - was.gap(a, b) == now.lead(a, b) - was.lead(a, b)
    }
  }
}

// Over any stretch of a rota's history in which two customers with equal shares stay busy, the
// airtime that they get differs by at most one bundle.
pub proof fn busy_equals_stay_within_a_bundle(history: [Rota], a: Int, b: Int) {
  require history.size > 0
  require every step in 1..history.size { is_fair_step(history[step - 1], history[step]) }
  require every rota in history { rota.are_busy_equals(a, b) }
  claim (history[history.size - 1].gap(a, b) - history[0].gap(a, b)).abs() <= longest_bundle

  gap_follows_lead(history, history.size - 1, a, b)
}

// A turn costs a customer a stride of ticks. This is the tick that they have paid up to, times the
// length of a turn so that part of one counts too.
spec fn Rota.paid_up_to(self, seat: Int) -> Int {
  if not 0 <= seat < @seats.size { return 0 }
  unused = if seat == @holder { @turn_left } else { 0 }
  @seats[seat].due * longest_bundle - unused * @seats[seat].stride
}

spec fn Rota.has_shares(self, seat: Int, shares: Shares) -> Bool {
  0 <= seat < @seats.size and @seats[seat].stride == stride_for(shares)
}

spec fn Rota.is_busy_with(self, seat: Int, shares: Shares) -> Bool {
  @has_shares(seat, shares) and @seats[seat].is_busy
}

// An idle customer has no credit for the ticks that they let go by.
spec fn Rota.spent_up_to(self, seat: Int) -> Int { max(@paid_up_to(seat), @clock * longest_bundle) }

// While their shares stay the same, a customer who stays busy pays in ticks for just the airtime
// that they get. One who comes and goes pays at least as much.
pub spec fn is_paid_step(was: Rota, now: Rota) -> Bool {
  was.seats.size == now.seats.size and every index, seat in now.seats {
    got = seat.airtime - was.seats[index].airtime
    got >= 0
      and if seat.stride == was.seats[index].stride {
        got * seat.stride <= now.spent_up_to(index) - was.spent_up_to(index)
          and if was.seats[index].is_busy and seat.is_busy {
            got * seat.stride == now.paid_up_to(index) - was.paid_up_to(index)
          }
      }
  }
}

// Over any stretch in which b stays busy and neither's shares change, a gets no more airtime for
// each share than b, give or take a bundle each and the thousandth that's lost in rounding a
// stride. That holds however often a goes idle and comes back, as they may when their urgent
// packets are late.
pub proof fn airtime_follows_shares(
  history: [Rota],
  a: Int,
  b: Int,
  a_shares: Shares,
  b_shares: Shares,
) {
  require history.size > 0
  require every step in 1..history.size { is_paid_step(history[step - 1], history[step]) }
  require every rota in history {
    rota.has_shares(a, a_shares) and rota.is_busy_with(b, b_shares)
  }

  spec first = history[0]
  spec last = history[history.size - 1]
  spec a_got = last.seats[a].airtime - first.seats[a].airtime
  spec b_got = last.seats[b].airtime - first.seats[b].airtime
  claim (a_got - longest_bundle) * b_shares * 999 <= (b_got + longest_bundle) * a_shares * 1_000

  airtime_is_paid_for(history, history.size - 1, a, a_shares)
  airtime_follows_ticks(history, history.size - 1, b, b_shares)

  // Nobody has paid for more than a stride past the clock.
  prove (a_got - longest_bundle) * stride_for(a_shares)
    <= (last.clock - first.clock) * longest_bundle

  // And a busy customer has always paid up to the clock.
  prove (last.clock - first.clock) * longest_bundle
    <= (b_got + longest_bundle) * stride_for(b_shares)
  strides_follow_shares(a_got - longest_bundle, b_got + longest_bundle, a_shares, b_shares)
}
