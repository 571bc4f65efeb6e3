// A slow, plain account of what should happen to one customer's packets, and of what the report
// should say of them. It's written from README.md and NOTES.md, and shares no code or constant with
// the relay.
import ./antenna { Bundle }
import ./backlog { Packet }
import ./customer { Lane, Load, Side }
import ./plan { CustomerPlan }
import ./radio { Kbps, Link }

data Waiting { packet: Packet, bytes_left: Int }

// The packets of one kind that go one way.
data Queue {
  waiting: List<Waiting> = [],
  failures_in_a_row: Int = 0,

  // If the speed has fallen since it was last trimmed, each `turns_in_a_row` since the latest fall.
  turns_since_fade: List<Int> = [],
}

// Airtime that a well-aimed dish wouldn't have needed.
data Waste { hour: Int, airtime: Int }

pub type Account {
  aligned_kbps: Kbps,
  turns_in_a_row: Int,
  pub readonly link: Link,
  queues: List<Queue> = List.filled(4, Queue {}),
  turns: Int = 0,          // how many they have begun
  turn_used: Int? = none,  // the airtime of the one that they hold
  pub readonly dropped: Int = 0,
  pub readonly late: Int = 0,
  pub readonly failed_airtime: Int = 0,
  pub readonly bytes_arrived: Int = 0,
  pub readonly urgent_arrived: Int = 0,
  wastes: List<Waste> = [],         // since the dish was last realigned
  last_of_old_aim: Bundle? = none,  // what was on the air at that moment
}

pub const all_lanes: List<Lane> = [
  :ordinary(:home),
  :ordinary(:network),
  :urgent(:home),
  :urgent(:network),
]

fn Account.queue(self, lane: Lane) -> edit Queue { @queues[all_lanes.find(lane) else never] }

pub fn receiver_of(lane: Lane) -> Side {
  if lane is :ordinary(:home) | :urgent(:home) { :home } else { :network }
}

fn turns_among(plan: CustomerPlan, neighbors: [CustomerPlan]) -> Int {
  var turns = 1
  while neighbors.any(each => turns * each.shares < plan.shares) { turns += 1 }

  turns
}

pub fn Account.new(plan: CustomerPlan, neighbors: [CustomerPlan]) -> Account {
  Account {
    aligned_kbps: plan.aligned_kbps,
    turns_in_a_row: turns_among(plan, neighbors),
    link: Link { kbps: plan.aligned_kbps },
  }
}

// From now on, it's as if the tower's file had given these shares. Nothing is dropped.
pub fn Account.replan(edit self, plan: CustomerPlan, neighbors: [CustomerPlan]) {
  @turns_in_a_row = turns_among(plan, neighbors)
  for edit queue in @queues {
    if not queue.turns_since_fade.is_empty() { queue.turns_since_fade.push(@turns_in_a_row) }
  }
}

// The whole microseconds that a bundle needs, before any padding.
pub fn time_needed(bytes: Int, kbps: Kbps) -> Int { 100 + (bytes * 8_000 + kbps - 1) / kbps }

pub fn Account.bytes_waiting(self, lane: Lane) -> Int {
  @queue(lane).waiting.sum(each => each.bytes_left)
}

pub fn Account.has_packets(self) -> Bool { @queues.any(queue => not queue.waiting.is_empty()) }

fn Account.is_full_with(self, waiting: Int, turns_in_a_row: Int) -> Bool {
  bytes_in_100_ms = @link.kbps * 1_000 / 8 / 10
  bytes_in_4_ms = @link.kbps * 1_000 / 8 / 250
  has_enough = waiting >= 262_144 and waiting >= (turns_in_a_row + 1) * bytes_in_4_ms
  waiting >= bytes_in_100_ms or has_enough
}

pub fn Account.offer(edit self, lane: Lane, packet: Packet) {
  if @is_full_with(@bytes_waiting(lane), @turns_in_a_row) {
    @dropped += 1
  } else {
    @queue(lane).waiting.push(Waiting { packet, bytes_left: packet.bytes.size + 40 })
  }
}

// `on_air` is the backlog of this customer's bundle, if they have one on the air.
pub fn Account.set_link(edit self, link: Link, on_air: Lane?) {
  has_fallen = link.kbps < @link.kbps
  @link = link
  for lane in all_lanes {
    if has_fallen { @queue(lane).turns_since_fade = [@turns_in_a_row] }
    if on_air != lane { @trim_if_faded(lane) }
  }
}

// A packet stays if the unsent bytes ahead of it don't make a full backlog.
pub fn Account.trim_if_faded(edit self, lane: Lane) {
  turns = replace(edit @queue(lane).turns_since_fade, []).max() else return
  var ahead = 0
  for each in replace(edit @queue(lane).waiting, []) {
    if @is_full_with(ahead, turns) { @dropped += 1 } else { @queue(lane).waiting.push(each) }
    ahead += each.bytes_left
  }
}

pub fn Account.drop_late(edit self, lane: Lane, now: Int) {
  if lane is :ordinary(_) { return }
  too_old = @queue(lane).waiting.filter(each => each.packet.taken + 200_000 <= now)
  if too_old.is_empty() { return }
  had = @queue(lane).waiting.size
  @queue(lane).waiting.retain(each => each.packet.taken + 200_000 > now)

  // If one was partly sent, only the newest packets stay, as many as fit in one bundle.
  if too_old.any(each => each.bytes_left < each.packet.bytes.size + 40) {
    while time_needed(@bytes_waiting(lane), @link.kbps) > 4_000 {
      _ = @queue(lane).waiting.remove(0)
    }
  }

  late = had - @queue(lane).waiting.size
  @queue(lane).failures_in_a_row = 0
  @late += late
  @dropped += late
}

// Checks that a new bundle is from the backlog whose go it is, and ends in time.
pub fn Account.start(edit self, bundle: Bundle) {
  if @turn_used is none { @turns += 1 }
  used = @turn_used else 0
  ends = used + bundle.ends - bundle.starts
  @turn_used = if ends < 4_000 { ends } else { none }

  sides: List<Side> = if @turns % 2 == 1 { [:network, :home] } else { [:home, :network] }
  urgent = sides.map(to => Lane.urgent(to)).filter(lane => @bytes_waiting(lane) > 0)
  ordinary = sides.map(to => Lane.ordinary(to)).filter(lane => @bytes_waiting(lane) > 0)
  is_contested = not urgent.is_empty() and not ordinary.is_empty()
  in_order = if is_contested and 3_000 - used < 200 { ordinary } else { urgent + ordinary }
  expect bundle.load.lane == in_order[0] and ends <= 4_000
  if is_contested and bundle.load.lane is :urgent(_) {
    expect ends <= 3_000 and ends - used == time_needed(bundle.load.bytes, @link.kbps)
  }
}

pub fn Account.holds_turn(self) -> Bool { @turn_used is not none }

pub fn Account.give_up_turn_if_idle(edit self) {
  if not @has_packets() { @turn_used = none }
}

// Returns the packets whose last byte was in this bundle.
pub fn Account.get_through(edit self, bundle: Bundle) -> List<Packet> {
  Load { lane, bytes, link, .. } = bundle.load
  if link.kbps < @aligned_kbps {
    airtime = time_needed(bytes, link.kbps) - time_needed(bytes, @aligned_kbps)
    @note_waste(bundle, airtime)
  }

  edit queue = @queue(lane)
  queue.failures_in_a_row = 0
  var arrived = List<Packet>(), left = bytes
  while left > 0 {
    carried = min(left, queue.waiting[0].bytes_left)
    left -= carried
    queue.waiting[0].bytes_left -= carried
    if queue.waiting[0].bytes_left == 0 { arrived.push(queue.waiting.remove(0).packet) }
  }

  @bytes_arrived += arrived.sum(packet => packet.bytes.size)
  if lane is :urgent(_) { @urgent_arrived += arrived.size }
  arrived
}

pub fn Account.miss(edit self, bundle: Bundle) {
  @failed_airtime += bundle.ends - bundle.starts
  @note_waste(bundle, bundle.ends - bundle.starts)
  edit queue = @queue(bundle.load.lane)
  queue.failures_in_a_row += 1
  if queue.failures_in_a_row < 8 { return }
  queue.failures_in_a_row = 0
  var left: Int = bundle.load.bytes
  while left > 0 {
    left -= queue.waiting.remove(0).bytes_left
    @dropped += 1
  }
}

fn Account.note_waste(edit self, bundle: Bundle, airtime: Int) {
  if @last_of_old_aim != bundle { @wastes.push(Waste { hour: hour_of(bundle.ends), airtime }) }
}

// Nothing that was sent before now says anything about the new aim.
pub fn Account.realign(edit self, on_air: Bundle?) {
  @wastes.clear()
  @last_of_old_aim = on_air
}

pub fn Account.saving(self, now: Int) -> Int {
  @wastes.filter(waste => waste.hour >= hour_of(now) - 23).sum(waste => waste.airtime)
}

fn hour_of(time: Int) -> Int { time / 1h.micros() }
