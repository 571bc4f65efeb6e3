// One antenna, which sends one bundle at a time, for the customer whose turn it is.
import ./backlog { Packet, Turns, is_expired }
import ./customer {
  Customer, Lane, Load, Side, changes_only, has_same_packets, is_missed, is_offered,
  is_send_error_counted, is_trimmed, keeps_within_limits, lanes, loses_only_late,
}
import ./plan { AntennaPlan }
import ./radio { Link, Slot, Time, latest_time, longest_bundle, shortest_slot }
import ./rota { Rota, Shares, is_fair_step, is_paid_step, stride_for }

// With this much time, a bundle can either finish a turn or leave enough of it for another bundle.
pub const least_room = 2 * shortest_slot

// The end of a turn, which urgent packets can't use while an ordinary one waits.
const kept_for_ordinary = 1_000

// One transmission. It's on the air from `starts` until just before `ends`.
pub data Bundle { seat: Size, load: Load, starts: Time, ends: Int }

// A packet that has crossed the air.
pub data Delivery { customer: Text, to: Side, packet: Packet }

// A note that an urgent packet came, to look at its backlog again when it would expire.
data Reminder { seat: Size, to: Side, taken: Time }

// A customer's seat is their index, both in `customers` and in the rota.
pub type Antenna {
  pub readonly name: Text,
  pub readonly customers: List<Customer>,
  pub readonly rota: Rota,
  pub readonly on_air: Bundle? = none,
  pub readonly now: Time = 0,
  reminders: Deque<Reminder> = Deque(),  // oldest first, so that no seat has to be searched
}
  // To the rota, a customer is busy exactly while they have packets.
  claim @rota.seats.size == @customers.size
  claim every seat, customer in @customers { @rota.seats[seat].is_busy == customer.has_packets() }

  // The rota goes by the shares that each customer has now, and so does the size of their backlogs.
  claim every seat, customer in @customers {
    @rota.seats[seat].stride == stride_for(customer.shares)
  }
  claim has_room_for_turns(@customers)
  claim every method except [set_shares] {
    every seat, customer in @customers { customer.shares == (old @customers)[seat].shares }
  }

  claim if @on_air is some(bundle) {
    bundle.seat < @customers.size and 0 < bundle.ends - bundle.starts <= longest_bundle
  }

  // Nothing is dated in the future.
  claim if @on_air is some(bundle) { bundle.starts <= @now }
  claim every customer in @customers { customer.is_taken_by(@now) }
  claim every method except [advance_to] { @now == old @now }

  // Nobody is on the air for bytes that aren't theirs.
  claim if @on_air is some(bundle) { @customers[bundle.seat].has_waiting(bundle.load) }

  // No packet waits behind a full backlog, unless a bundle of that backlog is still on the air.
  claim every seat, customer in @customers {
    every lane: Lane {
      customer.is_within_limit(lane)
        or (@on_air is some(bundle) and bundle.seat == seat and bundle.load.lane == lane)
    }
  }

  claim every later, reminder in @reminders.items() {
    reminder.seat < @customers.size
      and reminder.taken <= @now
      and every earlier in 0..later { @reminders.items()[earlier].taken <= reminder.taken }
  }

  // An urgent packet is kept past its time only for a bundle of its backlog that started before.
  // Until then it has a reminder.
  claim every seat, customer in @customers {
    every to: Side {
      every packet in customer.waiting(:urgent(to)) {
        if is_expired(packet.taken, @now) {
          @on_air is some(bundle)
            and bundle.seat == seat
            and bundle.load.lane == :urgent(to)
            and not is_expired(packet.taken, bundle.starts)
        } else {
          @reminders.items().has(Reminder { seat, to, taken: packet.taken })
        }
      }
    }
  }

  // Nobody changes seats.
  claim every method {
    @customers.size == (old @customers).size
      and every seat, customer in @customers { customer.name == (old @customers)[seat].name }
  }

  claim every method except [accept, set_link, advance_to, finish_bundle, note_send_error] {
    every seat, customer in @customers { has_same_packets((old @customers)[seat], customer) }
  }

  claim every method except [accept, finish_bundle, note_send_error] {
    @undelivered() == (old self).undelivered()
  }

  claim every method except [accept] {
    if @is_busy() { (old self).is_busy() }
  }

  // A turn ends early only when its holder has no packets left.
  claim every method except [start_bundle] {
    @rota.holder == old @rota.holder
      and (@rota.turn_left == old @rota.turn_left
        or (@rota.turn_left == 0 and not @customers[@rota.holder].has_packets()))
  }

  claim every method { is_fair_step(old @rota, @rota) }
  claim every method { is_paid_step(old @rota, @rota) }
  claim every method { charges_what_it_sends(old self, self) }
  claim every method except [start_bundle] { @airtime() == (old self).airtime() }

// Each customer's backlogs are sized for all the turns that they have for one of a neighbor's.
spec fn has_room_for_turns(customers: [Customer]) -> Bool {
  every customer in customers {
    every neighbor in customers { customer.turns * neighbor.shares >= customer.shares }
  }
}

// Whether the bundle on the air is of this backlog.
fn is_sending(on_air: Bundle?, seat: Size, lane: Lane) -> Bool {
  on_air is some(bundle) and bundle.seat == seat and bundle.load.lane == lane
}

// All the time that it has been on the air, to the end of its latest bundle.
pub spec fn Antenna.airtime(self) -> Int { @rota.seats.sum(seat => seat.airtime) }

// How many packets are waiting, or have been counted as dropped.
pub spec fn Antenna.undelivered(self) -> Int {
  @customers.sum(customer => customer.packet_count() + customer.dropped_packets)
}

// A bill changes only as a bundle of that customer's goes on the air, and by just its length. A
// bundle doesn't change once it's there.
spec fn charges_what_it_sends(was: Antenna, now: Antenna) -> Bool {
  if was.on_air is not none and now.on_air is not none and now.on_air != was.on_air { return false }
  now.rota.seats.size == was.rota.seats.size and every index, seat in now.rota.seats {
    charge = seat.airtime - was.rota.seats[index].airtime
    if was.on_air is none and now.on_air is some(bundle) and bundle.seat == index {
      charge == bundle.ends - bundle.starts
    } else {
      charge == 0
    }
  }
}

pub fn Antenna.new(plan: AntennaPlan) -> Antenna {
  claim result.now == 0 and result.on_air is none and result.customers.size == plan.customers.size
  claim every seat, customer in result.customers {
    customer.name == plan.customers[seat].name and customer.shares == plan.customers[seat].shares
  }

  claim every seat in result.rota.seats { seat.airtime == 0 and not seat.is_busy }

  shares = plan.customers.map(customer => customer.shares)
  fewest: Shares = shares.min() else 1  // An antenna may have no customers.
  Antenna {
    name: plan.name,
    customers: plan.customers.map(
      customer => Customer(customer, turns_for(customer.shares, fewest))
    ),
    rota: Rota(shares),
  }
}

// The most turns that a customer has in a row, given the fewest shares on their antenna.
fn turns_for(shares: Shares, fewest: Shares) -> Turns {
  claim every neighbor in fewest..=100 { result * neighbor >= shares }

  shares.ceil_div(fewest)
}

pub fn Antenna.is_busy(self) -> Bool {
  claim result == @customers.any(customer => customer.has_packets())

  @rota.seats.any(seat => seat.is_busy)
}

// Whether it's silent, and has something to send.
pub fn Antenna.is_waiting(self) -> Bool {
  claim result == (@on_air is none and @customers.any(customer => customer.has_packets()))

  @on_air is none and @is_busy()
}

pub fn Antenna.accept(edit self, seat: Size, lane: Lane, packet: [u8]) {
  require seat < @customers.size
  claim is_offered((old @customers)[seat], @customers[seat], lane, packet, @now)
  claim every other, customer in @customers {
    if other != seat { identical(customer, (old @customers)[other]) }
  }

  @customers[seat].accept(lane, packet, @now)
  @rota.mark_busy(seat)
  if lane is :urgent(to) { @reminders.push_back(Reminder { seat, to, taken: @now }) }
}

// A bundle that's already on the air keeps the speed and the loss that it started with, and its
// backlog isn't trimmed until it ends.
pub fn Antenna.set_link(edit self, seat: Size, link: Link) {
  require seat < @customers.size
  claim @customers[seat].link == link
  claim every other, customer in @customers {
    if other != seat { identical(customer, (old @customers)[other]) }
  }

  spec was = (old @customers)[seat]
  claim if link.kbps >= was.link.kbps { has_same_packets(was, @customers[seat]) }
  claim is_trimmed(was, @customers[seat])
  claim if link.kbps < was.link.kbps { @customers[seat].most_turns == @customers[seat].turns }
  claim if @on_air is some(bundle) and bundle.seat == seat {
    @customers[seat].waiting(bundle.load.lane) == was.waiting(bundle.load.lane)
  }

  @customers[seat].set_link(link)
  spec relinked = @customers[seat]
  for done, lane in lanes {
    invariant every each in lanes[..done] {
      @customers[seat].is_within_limit(each) or is_sending(@on_air, seat, each)
    }

    invariant if link.kbps >= was.link.kbps { identical(@customers[seat], relinked) }

    if not is_sending(@on_air, seat, lane) { @customers[seat].trim(lane) }
  }
}

// One customer has the new shares, and the rest keep theirs. Every packet and bill is as it was,
// and so are the bundle on the air and the turn under way. Nor will that bundle's end trim a
// backlog that it wouldn't have.
pub spec fn is_reshared(was: Antenna, now: Antenna, seat: Int, shares: Shares) -> Bool {
  now.on_air == was.on_air
    and now.rota.holder == was.rota.holder
    and now.rota.turn_left == was.rota.turn_left
    and now.customers.size == was.customers.size
    and every index, customer in now.customers {
      before = was.customers[index]
      customer.shares == (if index == seat { shares } else { before.shares })
        and now.rota.seats[index].airtime == was.rota.seats[index].airtime
        and has_same_packets(before, customer)
        and keeps_within_limits(before, customer)
        and customer.most_turns == max(before.most_turns, customer.turns)
    }
}

// A customer's backlogs are sized by the fewest shares on the antenna, so this can change the room
// that every neighbor has too.
pub fn Antenna.set_shares(edit self, seat: Size, shares: Shares) {
  require seat < @customers.size
  claim is_reshared(old self, self, seat, shares)

  @rota.set_shares(seat, shares)
  @customers[seat].set_shares(shares)
  fewest = @customers.map(customer => customer.shares).min() else never
  for done, edit customer in @customers {
    // Nobody has fewer shares than that, so those done so far have room for all their turns.
    invariant every each in @customers { each.shares >= fewest }
    invariant every each in @customers[..done] { each.turns == turns_for(each.shares, fewest) }

    customer.set_turns(turns_for(customer.shares, fewest))
  }
}

pub fn Antenna.note_realigned(edit self, seat: Size) {
  require seat < @customers.size

  @customers[seat].note_realigned()
}

pub fn Antenna.note_send_error(edit self, seat: Size) {
  require seat < @customers.size
  claim @undelivered() == (old self).undelivered() + 1
  claim every index, customer in @customers {
    was = (old @customers)[index]
    if index == seat { is_send_error_counted(was, customer) } else { identical(customer, was) }
  }

  @customers[seat].note_send_error()
}

// Drops the urgent packets that have expired by then, and any younger ones that are late with them.
// A backlog whose bundle is on the air is left until `finish_bundle`.
pub fn Antenna.advance_to(edit self, time: Time) {
  proved require time >= @now
  claim terminates
  claim @now == time and @on_air == old @on_air
  claim every seat, customer in @customers {
    loses_only_late((old @customers)[seat], customer, time)
  }

  claim if @on_air is some(bundle) {
    @customers[bundle.seat].waiting(bundle.load.lane)
      == (old @customers)[bundle.seat].waiting(bundle.load.lane)
  }

  @now = time
  while @reminders.first() is some(oldest) and is_expired(oldest.taken, time) {
    decreases @reminders.size
    invariant every later, reminder in @reminders.items() {
      reminder.seat < @customers.size
        and reminder.taken <= @now
        and every earlier in 0..later { @reminders.items()[earlier].taken <= reminder.taken }
    }

    invariant is_fair_step(old @rota, @rota)
    invariant every index, customer in @customers {
      loses_only_late((old @customers)[index], customer, time)
    }

    invariant every index, customer in @customers {
      every side: Side {
        every packet in customer.waiting(:urgent(side)) {
          @reminders.items().has(Reminder { seat: index, to: side, taken: packet.taken })
            or (is_expired(packet.taken, time) and is_sending(@on_air, index, :urgent(side)))
        }
      }
    }

    spec held = @reminders.items()
    Reminder { seat, to, .. } = @reminders.remove(0)

    // Every other reminder is still there.
    prove every each: Reminder {
      if held.has(each) { each == held[0] or @reminders.items().has(each) }
    }

    if is_sending(@on_air, seat, :urgent(to)) { continue }
    @customers[seat].drop_late(to, time)
    if not @customers[seat].has_packets() { @rota.mark_idle(seat) }
  }
}

// Puts the next bundle on the air, for no longer than `room`, and charges its customer for it.
// Returns how long it lasts.
pub fn Antenna.start_bundle(edit self, room: Int) -> ignorable Int {
  require room >= least_room
  proved require @is_waiting()
  claim @on_air is some(bundle) and bundle.starts == @now and bundle.ends <= @now + room
  claim result > 0
    and @on_air?.ends == @now + result
    and @airtime() == (old self).airtime() + result

  // It carries something, and lasts as long as that takes on its customer's link, or is padded.
  claim @on_air is some(bundle)
    and bundle.load.link == @customers[bundle.seat].link
    and bundle.load.bytes > 0
    and 0
      <= bundle.ends - @now - radio.time_for(bundle.load.bytes, bundle.load.link.kbps)
      < shortest_slot

  // It's part of the turn under way, or else starts one.
  spec left = if old @rota.turn_left == 0 { 4_000 } else { old @rota.turn_left }
  claim @on_air?.seat == @rota.holder and @rota.turn_left == left - result
  claim old @rota.turn_left == 0 or @rota.holder == old @rota.holder

  // Urgent bytes go first. But beside ordinary ones, they need 200 µs of the turn's first 3 ms.
  claim if @on_air is some(bundle) {
    holder = @customers[bundle.seat]
    (bundle.load.lane is :urgent(_))
      == (holder.has_urgent() and (not holder.has_ordinary() or left >= 1_200))
  }

  // While an ordinary packet waits, nothing else has any of the turn's last millisecond.
  claim if @on_air is some(bundle) and @customers[bundle.seat].has_ordinary() {
    bundle.load.lane is :ordinary(_) or @rota.turn_left >= 1_000
  }

  if @rota.turn_left == 0 and @rota.start_turn() { @customers[@rota.holder].start_turn() }
  seat = @rota.holder
  slot = slot_within(room, @rota.turn_left)
  to = @customers[seat].served_first
  load = if urgent_slot(@customers[seat], slot, @rota.turn_left) is some(allowed) {
    @customers[seat].next_load(:urgent(to), allowed)
  } else {
    @customers[seat].next_load(:ordinary(to), slot)
  }

  duration = @rota.charge(radio.time_for(load.bytes, load.link.kbps))
  @on_air = Bundle { seat, load, starts: @now, ends: @now + duration }
  duration
}

// If the rest of the turn doesn't fit, this leaves enough of it that no padding is needed.
fn slot_within(room: Int, turn_left: Slot) -> Slot {
  require room >= least_room

  if turn_left <= room { turn_left } else { min(room, turn_left - shortest_slot) }
}

// How much of the slot an urgent bundle may use, or none if an ordinary one goes next.
fn urgent_slot(customer: Customer, slot: Slot, turn_left: Slot) -> Slot? {
  if not customer.has_urgent() { return none }
  if not customer.has_ordinary() { return slot }
  Slot.of(min(slot, turn_left - kept_for_ordinary))
}

// Each packet that gets through is handed on, whole and in order, and none if the bundle is lost.
spec fn is_settled(
  was: Customer,
  now: Customer,
  lane: Lane,
  is_lost: Bool,
  out: [Delivery],
) -> Bool {
  if is_lost { return out.size == 0 and is_missed(was, now, lane) }
  out.map(delivery => delivery.packet) + now.waiting(lane) == was.waiting(lane)
    and (every delivery in out { delivery.to == lane.to() })
    and changes_only(was, now, lane)
    and now.dropped_packets == was.dropped_packets
}

// Takes the bundle off the air. If it was lost, its bytes wait for a retry, which is charged too.
pub fn Antenna.finish_bundle(edit self, is_lost: Bool) -> List<Delivery> {
  proved require @on_air is some(bundle) and bundle.ends <= latest_time
  claim @on_air is none and result.size + @undelivered() == (old self).undelivered()

  // The customer who paid for the bundle is the only one whom it serves.
  claim old @on_air is some(bundle)
    and (every delivery in result { delivery.customer == @customers[bundle.seat].name })
    and every seat, customer in @customers {
      if seat != bundle.seat { identical(customer, (old @customers)[seat]) }
    }

  // No urgent packet arrives stale.
  claim if old @on_air is some(bundle) and bundle.load.lane is :urgent(_) {
    every delivery in result { bundle.ends - delivery.packet.taken < 204_000 }
  }

  // The bundle's packets are settled, then any that are late are dropped, and then what's left is
  // trimmed, if the speed has fallen.
  claim if old @on_air is some(bundle) {
    was = (old @customers)[bundle.seat]
    now = @customers[bundle.seat]
    lane = bundle.load.lane
    now.link == was.link
      and changes_only(was, now, lane)
      and any settled: Customer, fresh: Customer {
        is_settled(was, settled, lane, is_lost, result)
          and settled.link == was.link
          and loses_only_late(settled, fresh, @now)
          and (if lane is :urgent(_) {
            every packet in fresh.waiting(lane) { not is_expired(packet.taken, @now) }
          })
          and is_trimmed(fresh, now)
          and if was.is_within_limit(lane) { has_same_packets(fresh, now) }
      }
  }

  Bundle { seat, load, starts, ends } = @on_air.take() else never
  prove @rota.seats[seat].is_busy
  var packets = List<Packet>()
  if is_lost {
    @customers[seat].miss(load, ends - starts, ends)
  } else {
    packets = @customers[seat].succeed(load, ends)
  }

  spec settled = @customers[seat]
  if load.lane is :urgent(to) { @customers[seat].drop_late(to, @now) }

  // Each stage is stated as it ends, which saves the prover a long search for them.
  spec fresh = @customers[seat]
  prove loses_only_late(settled, fresh, @now)
  @customers[seat].trim(load.lane)
  prove if (old @customers)[seat].is_within_limit(load.lane) {
    has_same_packets(fresh, @customers[seat])
  }

  if not @customers[seat].has_packets() { @rota.mark_idle(seat) }

  // The rota still agrees with the backlogs, and has ended the turn only if they're all empty.
  prove @rota.seats[seat].is_busy == @customers[seat].has_packets()
  prove @rota.turn_left == old @rota.turn_left
    or (@rota.turn_left == 0 and not @customers[@rota.holder].has_packets())

  deliveries = deliveries_of(packets, @customers[seat].name, load.lane.to())
  prove is_settled((old @customers)[seat], settled, load.lane, is_lost, deliveries)
  deliveries
}

fn deliveries_of(take packets: List<Packet>, customer: Str, to: Side) -> List<Delivery> {
  claim result.map(delivery => delivery.packet) == old packets
  claim every delivery in result { delivery.customer == customer and delivery.to == to }

  var deliveries = List<Delivery>()
  for packet in take packets { deliveries.push(Delivery { customer, to, packet }) }

  deliveries
}
