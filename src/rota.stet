// Whose turn it is on one antenna, and how much airtime each of its customers has had.
//
// Every turn is the same length of time, that of the longest bundle, so a customer's speed decides
// only how much they get done in it. Shares decide how often their turn comes.
import ./radio { Slot, longest_bundle, shortest_slot }

pub type Shares = Int where 1 <= it <= 100

// The rota has a clock of its own, which counts these ticks and not time.
const ticks_per_round = 100_000

// One customer's place in the rota.
pub data Seat {
  stride: Int where 2 <= it <= ticks_per_round,  // the ticks from one of their turns to the next
  due: Int = 0,                                  // the tick of their next turn
  is_busy: Bool = false,
  airtime: Int = 0,
}

pub type Rota {
  pub readonly seats: List<Seat>,
  clock: Int = 0,                   // the tick of the latest turn
  pub readonly holder: Size = 0,    // whose turn that was
  pub readonly turn_left: Int = 0,  // which is 0 between turns
}

pub fn Rota.new(shares: [Shares]) -> Rota {
  Rota { seats: shares.map(count => Seat { stride: ticks_per_round / count }) }
}

// A customer who was idle goes soon, unless they've just had a turn. They bank nothing by waiting.
pub fn Rota.mark_busy(edit self, seat: Size) {
  require seat < @seats.size

  if @seats[seat].is_busy { return }
  @seats[seat].is_busy = true
  @seats[seat].due = max(@seats[seat].due, @clock + 1)
}

// A customer who has nothing to send gives up the rest of their turn.
pub fn Rota.mark_idle(edit self, seat: Size) {
  require seat < @seats.size

  @seats[seat].is_busy = false
  if seat == @holder { @turn_left = 0 }
}

// Gives a turn to the busy customer who is due first. Returns false if nobody is busy.
pub fn Rota.start_turn(edit self) -> Bool {
  require @turn_left == 0

  @holder = first_due(@seats) else return false
  @clock = @seats[@holder].due
  @seats[@holder].due += @seats[@holder].stride
  @turn_left = longest_bundle
  true
}

// A tie goes to the lower seat.
fn first_due(seats: [Seat]) -> Size? {
  var first: Size? = none
  for index, seat in seats {
    if seat.is_busy and (first is none or first is some(best) and seat.due < seats[best].due) {
      first = index
    }
  }

  first
}

// Charges the turn's holder for a bundle that needs this much time, and returns how long it lasts.
// If it would leave too little of the turn for another, it's padded to the turn's end. That keeps
// the turns of busy customers exactly equal.
pub fn Rota.charge(edit self, needed: Int) -> Int {
  require 0 < needed <= @turn_left

  duration = if @turn_left - needed < shortest_slot { @turn_left } else { needed }
  @seats[@holder].airtime += duration
  @turn_left -= duration
  duration
}
