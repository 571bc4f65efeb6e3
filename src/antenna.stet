// One antenna, which sends one bundle at a time, for the customer whose turn it is.
import ./backlog { Packet }
import ./customer { Customer, Load, Side }
import ./plan { AntennaPlan }
import ./radio { Link, Slot, shortest_slot }
import ./rota { Rota }

// With this much time, a bundle can either finish a turn or leave enough of it for another bundle.
pub const least_room = 2 * shortest_slot

// One transmission. It's on the air from `starts` until just before `ends`.
pub data Bundle { seat: Size, load: Load, starts: Int, ends: Int }

// A packet that has crossed the air.
pub data Delivery { customer: Text, to: Side, packet: Packet }

// A customer's seat is their index, both in `customers` and in the rota.
pub type Antenna {
  pub readonly name: Text,
  pub readonly customers: List<Customer>,
  pub readonly rota: Rota,
  pub readonly on_air: Bundle? = none,
}

pub fn Antenna.new(plan: AntennaPlan) -> Antenna {
  Antenna {
    name: plan.name,
    customers: plan.customers.map(customer => Customer(customer)),
    rota: Rota(plan.customers.map(customer => customer.shares)),
  }
}

// Whether it's silent, and has something to send.
pub fn Antenna.is_waiting(self) -> Bool {
  @on_air is none and @rota.seats.any(seat => seat.is_busy)
}

pub fn Antenna.accept(edit self, seat: Size, to: Side, packet: [u8]) {
  require seat < @customers.size

  @customers[seat].accept(to, packet)
  @rota.mark_busy(seat)
}

// A bundle that's already on the air keeps the speed and the loss that it started with.
pub fn Antenna.set_link(edit self, seat: Size, link: Link) {
  require seat < @customers.size

  @customers[seat].link = link
}

pub fn Antenna.note_realigned(edit self, seat: Size) {
  require seat < @customers.size

  @customers[seat].note_realigned()
}

// Puts the next bundle on the air, for no longer than `room`, and charges its customer for it.
pub fn Antenna.start_bundle(edit self, now: Int, room: Int) {
  require room >= least_room
  proved require @is_waiting()

  if @rota.turn_left == 0 and @rota.start_turn() { @customers[@rota.holder].start_turn() }
  seat = @rota.holder
  load = @customers[seat].next_load(slot_within(room, @rota.turn_left))
  duration = @rota.charge(radio.time_for(load.bytes, load.link.kbps))
  @on_air = Bundle { seat, load, starts: now, ends: now + duration }
}

// If the rest of the turn doesn't fit, this leaves enough of it that no padding is needed.
fn slot_within(room: Int, turn_left: Slot) -> Slot {
  require room >= least_room

  if turn_left <= room { turn_left } else { min(room, turn_left - shortest_slot) }
}

// Takes the bundle off the air. If it was lost, its bytes wait for a retry, which is charged too.
pub fn Antenna.finish_bundle(edit self, is_lost: Bool) -> List<Delivery> {
  Bundle { seat, load, starts, ends } = @on_air.take() else panic("no bundle is on the air")
  var packets = List<Packet>()
  if is_lost {
    @customers[seat].lose(load, ends - starts, ends)
  } else {
    packets = @customers[seat].unload(load, ends)
  }

  if not @customers[seat].has_packets() { @rota.mark_idle(seat) }

  var deliveries = List<Delivery>()
  for packet in take packets {
    deliveries.push(Delivery { customer: @customers[seat].name, to: load.to, packet })
  }

  deliveries
}
