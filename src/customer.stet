// One customer: their radio link, the packets that wait to cross it in each direction, and how it
// has been doing.
import ./backlog { Backlog, Packet, Turns, is_expired }
import ./plan { CustomerPlan }
import ./radio { BundleSize, Kbps, Link, Slot, Time }
import ./recent { RecentTotal }
import ./rota { Shares }
import ./totals { Total }

// A customer's two callers. One is behind their dish, and the other is behind the tower.
pub type Side = home | network

pub fn Side.other(self) -> Side {
  claim result != self

  if self is :home { :network } else { :home }
}

// Which of a customer's four backlogs a packet waits in.
pub type Lane = urgent(to: Side) | ordinary(to: Side)

pub const lanes: [Lane; 4] = [
  :urgent(:home),
  :urgent(:network),
  :ordinary(:home),
  :ordinary(:network),
]

fn Lane.index(self) -> Size {
  // The specs find a backlog by this too. So no two lanes may share one, and `lanes` may miss none.
  claim result < 4 and lanes[result] == self

  match self {
    :urgent(to) => Int(to)
    :ordinary(to) => 2 + Int(to)
  }
}

// The same kind, in the other direction.
fn Lane.opposite(self) -> Lane {
  match self {
    :urgent(to) => :urgent(to.other())
    :ordinary(to) => :ordinary(to.other())
  }
}

pub fn Lane.to(self) -> Side {
  claim self == :urgent(result) or self == :ordinary(result)

  match self {
    :urgent(to) | :ordinary(to) => to
  }
}

// What one bundle carries, and the link and the dish's aim as they were when the bundle was cut.
pub data Load { lane: Lane, bytes: BundleSize, link: Link, aim: Total }

pub type Customer {
  pub readonly name: Text,
  pub readonly aligned_kbps: Kbps,
  pub readonly link: Link,
  pub readonly shares: Shares,
  pub readonly turns: Turns,

  // The most that `turns` has been since the link last slowed. A backlog is trimmed by this, so
  // that it keeps what it took before a change of shares left it less room.
  pub readonly most_turns: Turns,

  backlogs: [Backlog; 4] = [Backlog(), Backlog(), Backlog(), Backlog()],  // by `Lane.index`
  pub readonly served_first: Side = :home,  // the direction that goes first in this turn
  pub readonly delivered_bytes: Total = 0,
  pub readonly delivered_urgent: Total = 0,  // in packets
  pub readonly dropped_packets: Total = 0,
  pub readonly late_packets: Total = 0,  // which count as dropped too
  pub readonly failed_airtime: Total = 0,
  pub readonly saving: RecentTotal = RecentTotal(),  // the airtime that a good aim would have saved
  aim: Total = 0,                                    // how many times the dish has been realigned
}
  claim @turns <= @most_turns
  claim every method except [backlog] { @name == old @name }
  claim every method except [backlog, set_shares] { @shares == old @shares }
  claim every method except [backlog, set_turns] { @turns == old @turns }
  claim every method except [backlog, set_turns, set_link] { @most_turns == old @most_turns }

  // A packet leaves a backlog, or is dropped, only by these methods, whose claims account for each.
  claim every method except [backlog, accept, succeed, miss, drop_late, trim, note_send_error] {
    has_same_packets(old self, self)
  }

  claim every method except [backlog, succeed] { @delivered_urgent == old @delivered_urgent }
  claim every method except [backlog, drop_late] { @late_packets == old @late_packets }

pub fn Customer.new(plan: CustomerPlan, turns: Turns) -> Customer {
  Customer {
    name: plan.name,
    aligned_kbps: plan.aligned_kbps,
    link: Link { kbps: plan.aligned_kbps },
    shares: plan.shares,
    turns,
    most_turns: turns,
  }
}

fn Customer.backlog(self, lane: Lane) -> edit Backlog { @backlogs[lane.index()] }

// The packets that wait in one backlog, oldest first.
pub spec fn Customer.waiting(self, lane: Lane) -> [Packet] { @backlog(lane).waiting() }

pub spec fn Customer.packet_count(self) -> Int { lanes.sum(lane => @waiting(lane).size) }

pub spec fn Customer.is_taken_by(self, time: Int) -> Bool {
  every lane: Lane { @backlog(lane).is_taken_by(time) }
}

// Whether the load is made of bytes that this customer has waiting.
pub spec fn Customer.has_waiting(self, load: Load) -> Bool {
  0 < load.bytes <= @backlog(load.lane).unsent
}

pub spec fn has_same_packets(was: Customer, now: Customer) -> Bool {
  identical(now.backlogs, was.backlogs) and now.dropped_packets == was.dropped_packets
}

// The other three backlogs are just as they were. This goes by index, since `every lane` makes the
// proof of `Antenna.finish_bundle` far slower.
pub spec fn changes_only(was: Customer, now: Customer, lane: Lane) -> Bool {
  every index in 0..4 {
    index == lane.index() or identical(now.backlogs[index], was.backlogs[index])
  }
}

// A packet counts until the last of it has got through, or it has been given up on.
pub fn Customer.has_packets(self) -> Bool {
  claim result == (@packet_count() > 0)

  @has_ordinary() or @has_urgent()
}

pub fn Customer.has_ordinary(self) -> Bool {
  claim result == (@waiting(:ordinary(:home)).size + @waiting(:ordinary(:network)).size > 0)

  not @backlog(:ordinary(:home)).is_empty() or not @backlog(:ordinary(:network)).is_empty()
}

pub fn Customer.has_urgent(self) -> Bool {
  claim result == (@waiting(:urgent(:home)).size + @waiting(:urgent(:network)).size > 0)

  not @backlog(:urgent(:home)).is_empty() or not @backlog(:urgent(:network)).is_empty()
}

// The unsent bytes that make a backlog full, for this many turns at the link's present speed.
spec fn Customer.full_size(self, turns: Int) -> Int {
  min(@link.kbps * 100 / 8, max(262_144, (turns + 1) * (@link.kbps / 2)))
}

// Whether a backlog holds only packets that it may keep at the link's present speed.
pub spec fn Customer.is_within_limit(self, lane: Lane) -> Bool {
  @backlog(lane).fits_in(@full_size(@most_turns))
}

// No backlog has come to need a trim.
pub spec fn keeps_within_limits(was: Customer, now: Customer) -> Bool {
  every lane: Lane {
    if was.is_within_limit(lane) { now.is_within_limit(lane) }
  }
}

// The packet joins the end of its backlog. If that's full, it's counted as dropped instead.
pub spec fn is_offered(was: Customer, now: Customer, lane: Lane, bytes: [u8], taken: Time) -> Bool {
  changes_only(was, now, lane)
    and if was.backlog(lane).unsent < was.full_size(was.turns) {
      now.waiting(lane) == was.waiting(lane) + [Packet { bytes, taken }]
        and now.dropped_packets == was.dropped_packets
    } else {
      now.waiting(lane) == was.waiting(lane) and now.dropped_packets == was.dropped_packets + 1
    }
}

// Drops the packet if its backlog is full.
pub fn Customer.accept(edit self, lane: Lane, packet: [u8], now: Time) {
  proved require @is_taken_by(now)
  claim is_offered(old self, self, lane, packet, now)
  claim keeps_within_limits(old self, self)

  // Nobody is turned away who could then run out during their turns: there's enough waiting for
  // all of those, up to 24, behind a bundle on the air.
  claim if @dropped_packets > old @dropped_packets {
    @backlog(lane).unsent
      >= (min(@turns, 24) + 1) * radio.capacity(radio.longest_bundle, @link.kbps)
  }

  (kbps, turns) = (@link.kbps, @turns)
  if not @backlog(lane).add(packet, now, kbps, turns) {
    @dropped_packets = totals.add(@dropped_packets, 1)
  }
}

// The two directions go first in alternate turns, so that a download can't stall an upload.
pub fn Customer.start_turn(edit self) { @served_first = @served_first.other() }

// As much as fits in the slot, all from this backlog, or if that's empty, from the opposite one.
pub fn Customer.next_load(self, first: Lane, slot: Slot) -> Load {
  lane = if @backlog(first).is_empty() { first.opposite() } else { first }
  bytes = min(@backlog(lane).unsent, radio.capacity(slot, @link.kbps))
  Load { lane, bytes, link: @link, aim: @aim }
}

// Records that a bundle got through, and returns the packets that have now arrived.
pub fn Customer.succeed(edit self, load: Load, now: Time) -> List<Packet> {
  proved require @has_waiting(load)
  claim result + @waiting(load.lane) == (old self).waiting(load.lane)
  claim changes_only(old self, self, load.lane)
  claim result.size + @packet_count() == (old self).packet_count()
  claim @backlog(load.lane).unsent == (old self).backlog(load.lane).unsent - load.bytes
  claim @dropped_packets == old @dropped_packets
  claim @delivered_urgent - old @delivered_urgent
    == if load.lane is :urgent(_) { result.size } else { 0 }

  packets = @backlog(load.lane).succeed(load.bytes)
  for packet in packets {
    @delivered_bytes = totals.add(@delivered_bytes, packet.bytes.size)
  }

  if load.lane is :urgent(_) {
    @delivered_urgent = totals.add(@delivered_urgent, packets.size)
  }

  excess = radio.time_for(load.bytes, load.link.kbps) - radio.time_for(load.bytes, @aligned_kbps)
  if excess > 0 { @note_waste(load, excess, now) }
  packets
}

// One more packet is counted as dropped, and nothing else has changed.
pub spec fn is_send_error_counted(was: Customer, now: Customer) -> Bool {
  now.dropped_packets == was.dropped_packets + 1
    and identical(now, Customer { ..was, dropped_packets: now.dropped_packets })
}

// Records that a packet crossed the air, and then the system wouldn't send it on.
pub fn Customer.note_send_error(edit self) {
  claim is_send_error_counted(old self, self)

  @dropped_packets = totals.add(@dropped_packets, 1)
}

// Only the eighth failure in a row drops packets. Those are the oldest, and each is counted.
pub spec fn is_missed(was: Customer, now: Customer, lane: Lane) -> Bool {
  dropped = now.dropped_packets - was.dropped_packets
  (dropped > 0) == (was.backlog(lane).failures == 7)
    and 0 <= dropped <= was.waiting(lane).size
    and now.waiting(lane) == was.waiting(lane)[dropped..]
    and changes_only(was, now, lane)
}

// Records that a bundle didn't get through, which is put down to the dish's aim.
pub fn Customer.miss(edit self, load: Load, duration: Total, now: Time) {
  proved require @has_waiting(load)
  claim @failed_airtime == old @failed_airtime + duration
  claim is_missed(old self, self, load.lane)
  claim @dropped_packets - old @dropped_packets == (old self).packet_count() - @packet_count()

  dropped = @backlog(load.lane).miss(load.bytes)
  @dropped_packets = totals.add(@dropped_packets, dropped)
  @failed_airtime = totals.add(@failed_airtime, duration)
  @note_waste(load, duration, now)
}

// A bundle that was on the air when the dish was realigned says nothing about its new aim.
fn Customer.note_waste(edit self, load: Load, airtime: Total, now: Time) {
  if load.aim == @aim { @saving.add(airtime, now) }
}

// Only late urgent packets have gone, and each is counted as late and as dropped. `keeps_fresh`
// says which those are, since not all of them have expired.
pub spec fn loses_only_late(was: Customer, now: Customer, time: Int) -> Bool {
  (every to: Side {
    identical(now.backlog(:ordinary(to)), was.backlog(:ordinary(to)))
      and keeps_fresh(was.backlog(:urgent(to)), now.backlog(:urgent(to)), time, was.link.kbps)
  })
    and now.link == was.link
    and now.late_packets - was.late_packets == was.packet_count() - now.packet_count()
    and now.dropped_packets - was.dropped_packets == was.packet_count() - now.packet_count()
}

// A packet under 200 ms old goes only behind one that's cut off at that age. Then the backlog keeps
// just the newest packets that fit in one bundle.
spec fn keeps_fresh(was: Backlog, now: Backlog, time: Int, kbps: Kbps) -> Bool {
  gone = was.waiting().size - now.waiting().size
  if gone <= 0 { return identical(now, was) }
  last = was.waiting()[gone - 1]
  one_bundle = 3_900 * kbps / 8_000
  now.waiting() == was.waiting()[gone..]
    and now.failures == 0
    and not now.is_cut_off(time)
    and (if was.is_cut_off(time) { now.unsent <= one_bundle })
    and (time - last.taken >= 200_000
      or (was.is_cut_off(time) and now.unsent + last.bytes.size + 40 > one_bundle))
}

// Drops the late packets of one urgent backlog. Those are any that have expired, and if one was
// partly sent, all the younger ones but the newest bundle's worth.
pub fn Customer.drop_late(edit self, to: Side, now: Time) {
  claim loses_only_late(old self, self, now) and changes_only(old self, self, :urgent(to))
  claim every packet in @waiting(:urgent(to)) { not is_expired(packet.taken, now) }
  claim if (old self).is_within_limit(:urgent(to)) { @is_within_limit(:urgent(to)) }
  claim identical(@saving, old @saving)

  kbps = @link.kbps
  late = @backlog(:urgent(to)).drop_late(now, kbps)
  @late_packets = totals.add(@late_packets, late)
  @dropped_packets = totals.add(@dropped_packets, late)
}

// Each backlog keeps its oldest packets, and loses the others only if those make it full. Every
// packet that's lost is counted.
pub spec fn is_trimmed(was: Customer, now: Customer) -> Bool {
  (every lane: Lane { keeps_oldest(was, now, lane) })
    and now.dropped_packets - was.dropped_packets == was.packet_count() - now.packet_count()
}

spec fn keeps_oldest(was: Customer, now: Customer, lane: Lane) -> Bool {
  kept = now.waiting(lane).size
  kept <= was.waiting(lane).size
    and now.waiting(lane) == was.waiting(lane)[..kept]
    and (kept == was.waiting(lane).size
      or now.backlog(lane).unsent >= now.full_size(now.most_turns))
}

// Drops what the backlog has no room for since the link's speed fell, if it has.
pub fn Customer.trim(edit self, lane: Lane) {
  claim is_trimmed(old self, self) and @is_within_limit(lane)
  claim if (old self).is_within_limit(lane) { identical(self, old self) }
  claim changes_only(old self, self, lane)

  (kbps, turns) = (@link.kbps, @most_turns)
  dropped = @backlog(lane).trim(kbps, turns)
  @dropped_packets = totals.add(@dropped_packets, dropped)
}

pub fn Customer.set_link(edit self, link: Link) {
  claim if link.kbps >= old @link.kbps { keeps_within_limits(old self, self) }

  if link.kbps < @link.kbps { @most_turns = @turns }
  @link = link
}

pub fn Customer.set_shares(edit self, shares: Shares) { @shares = shares }

pub fn Customer.set_turns(edit self, turns: Turns) {
  claim keeps_within_limits(old self, self)

  @turns = turns
  @most_turns = max(@most_turns, turns)
}

pub fn Customer.note_realigned(edit self) {
  @saving = RecentTotal()
  @aim = totals.add(@aim, 1)
}
