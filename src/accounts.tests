// A slow, plain account of what should happen to one customer's packets. It's written from
// README.md and NOTES.md, and shares no code or constant with the relay.
import ./customer { Side }
import ./plan { CustomerPlan }
import ./radio { Kbps, Link }

data Waiting { packet: List<u8>, bytes_left: Int }

// One direction of the link.
data Lane { waiting: List<Waiting> = [], failures_in_a_row: Int = 0 }

pub type Account {
  pub link: Link,
  lanes: [Lane; 2] = [Lane {}, Lane {}],
  pub readonly dropped: Int = 0,
  pub readonly failed_airtime: Int = 0,
}

pub fn Account.new(plan: CustomerPlan) -> Account {
  Account { link: Link { kbps: plan.aligned_kbps } }
}

// The whole microseconds that a bundle needs, before any padding.
pub fn time_needed(bytes: Int, kbps: Kbps) -> Int { 100 + (bytes * 8_000 + kbps - 1) / kbps }

pub fn Account.bytes_waiting(self, to: Side) -> Int {
  @lanes[Int(to)].waiting.sum(each => each.bytes_left)
}

pub fn Account.has_packets(self) -> Bool { @lanes.any(lane => not lane.waiting.is_empty()) }

pub fn Account.offer(edit self, to: Side, packet: [u8]) {
  bytes_in_100_ms = @link.kbps * 1_000 / 8 / 10
  if @bytes_waiting(to) >= min(bytes_in_100_ms, 262_144) {
    @dropped += 1
  } else {
    @lanes[Int(to)].waiting.push(Waiting { packet, bytes_left: packet.size + 40 })
  }
}

// Returns the packets whose last byte was in this bundle.
pub fn Account.get_through(edit self, to: Side, bytes: Int) -> List<List<u8>> {
  edit lane = @lanes[Int(to)]
  lane.failures_in_a_row = 0
  var arrived = List<List<u8>>(), left = bytes
  while left > 0 {
    carried = min(left, lane.waiting[0].bytes_left)
    left -= carried
    lane.waiting[0].bytes_left -= carried
    if lane.waiting[0].bytes_left == 0 { arrived.push(lane.waiting.remove(0).packet) }
  }

  arrived
}

pub fn Account.miss(edit self, to: Side, bytes: Int, duration: Int) {
  @failed_airtime += duration
  edit lane = @lanes[Int(to)]
  lane.failures_in_a_row += 1
  if lane.failures_in_a_row < 8 { return }
  lane.failures_in_a_row = 0
  var left = bytes
  while left > 0 {
    left -= lane.waiting.remove(0).bytes_left
    @dropped += 1
  }
}
