// One customer: their radio link, the packets that wait to cross it in each direction, and how it
// has been doing.
import ./backlog { Backlog, Packet, Turns }
import ./plan { CustomerPlan }
import ./radio { BundleSize, Kbps, Link, Slot, Time }
import ./recent { RecentTotal }
import ./totals { Total }

// A customer's two callers. One is behind their dish, and the other is behind the tower.
pub type Side = home | network

pub fn Side.other(self) -> Side {
  claim result != self

  if self is :home { :network } else { :home }
}

// What one bundle carries, and the link and the dish's aim as they were when the bundle was cut.
pub data Load { to: Side, bytes: BundleSize, link: Link, aim: Total }

pub type Customer {
  pub readonly name: Text,
  pub readonly aligned_kbps: Kbps,
  pub readonly link: Link,
  pub readonly turns: Turns,
  to_home: Backlog = Backlog(),
  to_network: Backlog = Backlog(),
  served_first: Side = :home,
  pub readonly delivered_bytes: Total = 0,
  pub readonly dropped_packets: Total = 0,
  pub readonly failed_airtime: Total = 0,
  pub readonly saving: RecentTotal = RecentTotal(),  // the airtime that a good aim would have saved
  aim: Total = 0,                                    // how many times the dish has been realigned
}
  claim every method except [backlog] { @name == old @name and @turns == old @turns }

  // A packet leaves a backlog only by these methods, whose claims account for each one.
  claim every method except [backlog, accept, unload, lose, trim] {
    has_same_packets(old self, self)
  }

pub fn Customer.new(plan: CustomerPlan, turns: Turns) -> Customer {
  Customer {
    name: plan.name,
    aligned_kbps: plan.aligned_kbps,
    link: Link { kbps: plan.aligned_kbps },
    turns,
  }
}

fn Customer.backlog(self, to: Side) -> edit Backlog {
  if to is :home { @to_home } else { @to_network }
}

// The packets that wait to go one way, oldest first.
pub spec fn Customer.waiting(self, to: Side) -> [Packet] { @backlog(to).waiting() }

// Whether the load is made of bytes that this customer has waiting.
pub spec fn Customer.has_waiting(self, load: Load) -> Bool {
  0 < load.bytes <= @backlog(load.to).unsent
}

pub spec fn has_same_packets(was: Customer, now: Customer) -> Bool {
  identical(now.to_home, was.to_home)
    and identical(now.to_network, was.to_network)
    and now.dropped_packets == was.dropped_packets
}

// A packet counts until the last of it has got through, or it has been given up on.
pub fn Customer.has_packets(self) -> Bool {
  claim result == (@waiting(:home).size + @waiting(:network).size > 0)

  not @to_home.is_empty() or not @to_network.is_empty()
}

// The unsent bytes that make a backlog full, at the link's present speed.
spec fn Customer.full_size(self) -> Int {
  min(@link.kbps * 100 / 8, max(262_144, (@turns + 1) * (@link.kbps / 2)))
}

// Whether a backlog holds only packets that it would accept at the link's present speed.
pub spec fn Customer.is_within_limit(self, to: Side) -> Bool { @backlog(to).fits_in(@full_size()) }

// The packet joins the end of its backlog. If that's full, it's counted as dropped instead.
pub spec fn is_offered(was: Customer, now: Customer, to: Side, packet: [u8]) -> Bool {
  now.waiting(to.other()) == was.waiting(to.other())
    and if was.backlog(to).unsent < was.full_size() {
      now.waiting(to) == was.waiting(to) + [packet] and now.dropped_packets == was.dropped_packets
    } else {
      now.waiting(to) == was.waiting(to) and now.dropped_packets == was.dropped_packets + 1
    }
}

// Drops the packet if its backlog is full.
pub fn Customer.accept(edit self, to: Side, packet: [u8]) {
  claim is_offered(old self, self, to, packet)

  // Nobody is turned away who could then run out during their turns: there's enough waiting for
  // all of those, up to 24, behind a bundle on the air.
  claim if @dropped_packets > old @dropped_packets {
    @backlog(to).unsent >= (min(@turns, 24) + 1) * radio.capacity(radio.longest_bundle, @link.kbps)
  }

  (kbps, turns) = (@link.kbps, @turns)
  if not @backlog(to).add(packet, kbps, turns) {
    @dropped_packets = totals.add(@dropped_packets, 1)
  }
}

// The two directions go first in alternate turns, so that a download can't stall an upload.
pub fn Customer.start_turn(edit self) { @served_first = @served_first.other() }

// As much as fits in the slot, all going one way.
pub fn Customer.next_load(self, slot: Slot) -> Load {
  to = if @backlog(@served_first).is_empty() { @served_first.other() } else { @served_first }
  bytes = min(@backlog(to).unsent, radio.capacity(slot, @link.kbps))
  Load { to, bytes, link: @link, aim: @aim }
}

// Records that a bundle got through, and returns the packets that have now arrived.
pub fn Customer.unload(edit self, load: Load, now: Time) -> List<Packet> {
  proved require @has_waiting(load)
  claim result + @waiting(load.to) == (old self).waiting(load.to)
  claim @waiting(load.to.other()) == (old self).waiting(load.to.other())
  claim @backlog(load.to).unsent == (old self).backlog(load.to).unsent - load.bytes
  claim @dropped_packets == old @dropped_packets

  packets = @backlog(load.to).succeed(load.bytes)
  for packet in packets { @delivered_bytes = totals.add(@delivered_bytes, packet.size) }

  excess = radio.time_for(load.bytes, load.link.kbps) - radio.time_for(load.bytes, @aligned_kbps)
  if excess > 0 { @note_waste(load, excess, now) }
  packets
}

// Only the eighth failure in a row drops packets. Those are the oldest, and each is counted.
pub spec fn is_missed(was: Customer, now: Customer, to: Side) -> Bool {
  dropped = now.dropped_packets - was.dropped_packets
  (dropped > 0) == (was.backlog(to).failures == 7)
    and 0 <= dropped <= was.waiting(to).size
    and now.waiting(to) == was.waiting(to)[dropped..]
    and now.waiting(to.other()) == was.waiting(to.other())
}

// Records that a bundle was lost, which is put down to the dish's aim.
pub fn Customer.lose(edit self, load: Load, duration: Total, now: Time) {
  proved require @has_waiting(load)
  claim @failed_airtime == old @failed_airtime + duration
  claim is_missed(old self, self, load.to)

  dropped = @backlog(load.to).miss(load.bytes)
  @dropped_packets = totals.add(@dropped_packets, dropped)
  @failed_airtime = totals.add(@failed_airtime, duration)
  @note_waste(load, duration, now)
}

// A bundle that was on the air when the dish was realigned says nothing about its new aim.
fn Customer.note_waste(edit self, load: Load, airtime: Total, now: Time) {
  if load.aim == @aim { @saving.add(airtime, now) }
}

// Each backlog keeps its oldest packets, and loses the others only if those make it full. Every
// packet that's lost is counted.
pub spec fn is_trimmed(was: Customer, now: Customer) -> Bool {
  keeps_oldest(was, now, :home)
    and keeps_oldest(was, now, :network)
    and now.dropped_packets - was.dropped_packets == was.packet_count() - now.packet_count()
}

spec fn keeps_oldest(was: Customer, now: Customer, to: Side) -> Bool {
  kept = now.waiting(to).size
  kept <= was.waiting(to).size
    and now.waiting(to) == was.waiting(to)[..kept]
    and (kept == was.waiting(to).size or now.backlog(to).unsent >= now.full_size())
}

pub spec fn Customer.packet_count(self) -> Int { @waiting(:home).size + @waiting(:network).size }

// Drops what the backlog has no room for since the link's speed fell, if it has.
pub fn Customer.trim(edit self, to: Side) {
  claim is_trimmed(old self, self) and @is_within_limit(to)
  claim if (old self).is_within_limit(to) { identical(self, old self) }
  claim identical(@backlog(to.other()), (old self).backlog(to.other()))

  (kbps, turns) = (@link.kbps, @turns)
  dropped = @backlog(to).trim(kbps, turns)
  @dropped_packets = totals.add(@dropped_packets, dropped)
}

pub fn Customer.set_link(edit self, link: Link) { @link = link }

pub fn Customer.note_realigned(edit self) {
  @saving = RecentTotal()
  @aim = totals.add(@aim, 1)
}
