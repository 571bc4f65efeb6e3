// One customer: their radio link, and the packets that wait to cross it in each direction.
import ./backlog { Backlog, Packet }
import ./plan { CustomerPlan }
import ./radio { Kbps, Link, Slot }

// A customer's two callers. One is behind their dish, and the other is behind the tower.
pub type Side = home | network

pub fn Side.other(self) -> Side {
  if self is :home { :network } else { :home }
}

// What one bundle carries, and the link as it was when the bundle was cut.
pub data Load { to: Side, bytes: Size, link: Link }

pub type Customer {
  pub readonly name: Text,
  pub readonly aligned_kbps: Kbps,
  pub link: Link,
  to_home: Backlog = Backlog(),
  to_network: Backlog = Backlog(),
  served_first: Side = :home,
}

pub fn Customer.new(plan: CustomerPlan) -> Customer {
  Customer {
    name: plan.name,
    aligned_kbps: plan.aligned_kbps,
    link: Link { kbps: plan.aligned_kbps },
  }
}

fn Customer.backlog(self, to: Side) -> edit Backlog {
  if to is :home { @to_home } else { @to_network }
}

// A packet counts until the last of it has got through, or it has been given up on.
pub fn Customer.has_packets(self) -> Bool { not @to_home.is_empty() or not @to_network.is_empty() }

// Drops the packet if its backlog is full.
pub fn Customer.accept(edit self, to: Side, packet: [u8]) {
  kbps = @link.kbps
  _ = @backlog(to).add(packet, kbps)
}

// The two directions go first in alternate turns, so that a download can't stall an upload.
pub fn Customer.start_turn(edit self) { @served_first = @served_first.other() }

// As much as fits in the slot, all going one way.
pub fn Customer.next_load(self, slot: Slot) -> Load {
  to = if @backlog(@served_first).is_empty() { @served_first.other() } else { @served_first }
  Load { to, bytes: min(@backlog(to).unsent, radio.capacity(slot, @link.kbps)), link: @link }
}

// Returns the packets that have now arrived.
pub fn Customer.unload(edit self, load: Load, is_lost: Bool) -> List<Packet> {
  if not is_lost { return @backlog(load.to).succeed(load.bytes) }
  _ = @backlog(load.to).miss(load.bytes)
  []
}
