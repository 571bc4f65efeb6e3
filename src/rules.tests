// Random towers under random traffic, watched from outside. The watcher sees only what's on the
// air, and keeps its own stopwatch and account for each customer.
import random { Rng }
import ./accounts { Account, all_lanes, receiver_of, time_needed }
import ./antenna { Bundle, Delivery }
import ./backlog { Packet }
import ./customer { Lane, Side }
import ./plan { AntennaPlan, CustomerPlan, Name, Plan }
import ./radio { Kbps, Link }
import ./report { Readings }
import ./rota { Shares }
import ./tower { Place, Tower }

const one_bundle = 4_000
const one_frame = 8_000
const speeds: List<Kbps> = [100, 777, 8_000, 54_000, 10_000_000]

// A time in which two neighbors, or two alike antennas, have both been busy, and the range of one's
// lead over the other.
data Stretch { since: Int, least: Int, most: Int }

type Watcher {
  plan: Plan,
  tower: Tower,
  accounts: List<List<Account>>,  // by antenna, and then by seat
  on_air_for: Map<Text, Int> = Map(),
  stretches: Map<(Text, Text), Stretch> = Map(),
  alike_stretches: Map<(Int, Int), Stretch?>,  // for each pair of alike antennas
  waiting_since: Map<Int, Int> = Map(),
  longest_wait: Int = 0,
  on_air: Map<Int, Bundle> = Map(),
  sent: Int = 0,  // A packet starts with its number, so that no two are alike.
  arrived: Int = 0,
}

fn Watcher.new(plan: Plan, seed: Int) -> Watcher {
  accounts =
    plan.antennas.map(each => each.customers.map(customer => Account(customer, each.customers)))
  var alike_stretches = Map<(Int, Int), Stretch?>()
  for a, first in plan.antennas {
    for b, second in plan.antennas[..a] {
      if are_alike(plan, first, second) { alike_stretches[(a, b)] = none }
    }
  }

  Watcher { plan, tower: Tower(plan, seed), accounts, alike_stretches }
}

fn interfere(a: AntennaPlan, b: AntennaPlan) -> Bool {
  a.interferes_with.has(b.name) or b.interferes_with.has(a.name)
}

fn are_alike(plan: Plan, a: AntennaPlan, b: AntennaPlan) -> Bool {
  others = plan.antennas.filter(other => other.name != a.name and other.name != b.name)
  interfere(a, b) and others.all(other => interfere(a, other) == interfere(b, other))
}

fn random_shares(edit rng: Rng) -> Shares {
  rng.between(1, if rng.chance(0.7) { 2 } else { 100 })
}

fn random_plan(edit rng: Rng, antennas: Size, most_seats: Size) -> Plan {
  crowding = rng.float()
  var plans = List<AntennaPlan>()
  for index in 0..antennas {
    var plan = AntennaPlan { name: "{index}", customers: [] }
    for other in 0..antennas {
      if other != index and rng.chance(crowding * crowding) { plan.interferes_with.push("{other}") }
    }

    for seat in 0..rng.between(1, most_seats) {
      shares = random_shares(edit rng)
      aligned_kbps = speeds[rng.below(speeds.size)]

      // The names aren't in the order of the seats.
      name = "{rng.below(100)}-{index}.{seat}"
      plan.customers.push(CustomerPlan { name, aligned_kbps, shares })
    }

    plans.push(plan)
  }

  Plan { antennas: plans }
}

// Makes one antenna alike to another.
fn make_alike(edit plan: Plan, index: Size, model: AntennaPlan) {
  name = copy plan.antennas[index].name
  rivals = plan.antennas.filter(other => other.name == model.name or interfere(other, model))
  for edit other in plan.antennas { other.interferes_with.retain(rival => rival != name) }

  plan.antennas[index].interferes_with =
    rivals.map(rival => rival.name).filter(each => each != name)
}

fn random_place(edit rng: Rng, plan: Plan) -> Place {
  antenna = rng.below(plan.antennas.size)
  Place { antenna, seat: rng.below(plan.antennas[antenna].customers.size) }
}

// The chance that a packet is urgent. On some towers none is, and on some all are.
fn random_urgency(edit rng: Rng) -> F64 { F64(rng.between(0, 4)) / 4.0 }

fn random_lane(edit rng: Rng, urgency: F64) -> Lane {
  to = Side.all[rng.below(2)]
  if rng.chance(urgency) { :urgent(to) } else { :ordinary(to) }
}

fn Watcher.set_link(edit self, place: Place, link: Link) {
  bundle = @on_air.get(place.antenna)
  on_air = if bundle?.seat == place.seat { bundle?.load.lane } else { none }
  @accounts[place.antenna][place.seat].set_link(link, on_air)
  @tower.set_link(place, link)
  @look()
}

// The watcher's plan has the shares as they are now. A change starts this customer's stretches
// again, but not those between their neighbors.
fn Watcher.set_shares(edit self, place: Place, shares: Shares) {
  edit customers = @plan.antennas[place.antenna].customers
  if customers[place.seat].shares != shares {
    name = customers[place.seat].name
    @stretches.retain(((first, second), _) => first != name and second != name)
  }

  customers[place.seat].shares = shares
  for seat, edit account in @accounts[place.antenna] { account.replan(customers[seat], customers) }

  @tower.set_shares(place, shares)
  @look()
}

fn Watcher.realign(edit self, place: Place) {
  @accounts[place.antenna][place.seat].realign(@on_air.get(place.antenna))
  @tower.note_realigned(place)
}

fn Watcher.send(edit self, place: Place, lane: Lane, filler: [u8]) {
  packet = concat([u32(@sent).be_bytes(), filler])
  @sent += 1
  @accounts[place.antenna][place.seat].offer(lane, Packet { bytes: packet, taken: @tower.now })
  @tower.accept(place, lane, packet)
  @look()
}

// Sends until the backlog is full, in packets that take a few bundles each at most.
fn Watcher.flood(edit self, place: Place, lane: Lane) {
  before = @accounts[place.antenna][place.seat].dropped
  filler = List.filled(min(@accounts[place.antenna][place.seat].link.kbps, 65_465), u8(7))
  while @accounts[place.antenna][place.seat].dropped == before { @send(place, lane, filler) }
}

fn Watcher.wait(edit self, time: Int) {
  until = @tower.now + time
  while @tower.now < until {
    next = min(@tower.next_event() else until, until)
    for index, each in @tower.antennas {
      bundle = each.on_air else continue
      expect bundle.starts <= @tower.now and next <= bundle.ends <= bundle.starts + one_bundle
      customer = @plan.antennas[index].customers[bundle.seat]
      @on_air_for.get_or_insert(customer.name, 0) += next - @tower.now
    }

    deliveries = @tower.advance_to(next)
    var expected = List<Delivery>()
    for index in 0..@accounts.size {
      @drop_late(index)
      expected.append(@settle_bundle(index))
    }

    expect deliveries == expected
    @arrived += deliveries.size
    @look()
  }
}

fn Watcher.drop_late(edit self, index: Size) {
  bundle = @on_air.get(index)
  for seat, edit account in @accounts[index] {
    for lane in all_lanes {
      if bundle?.seat != seat or bundle?.load.lane != lane { account.drop_late(lane, @tower.now) }
    }

    account.give_up_turn_if_idle()
  }
}

// If the antenna's bundle has just ended, returns the packets that should have arrived by it.
fn Watcher.settle_bundle(edit self, index: Size) -> List<Delivery> {
  bundle = @on_air.get(index) else return []
  if bundle.ends > @tower.now { return [] }
  Bundle { seat, load, .. } = bundle
  @on_air.swap_remove(index)
  edit account = @accounts[index][seat]

  // Only the tower knows how its luck fell, but it has to own up to a failure.
  is_lost = @tower.antennas[index].customers[seat].failed_airtime > account.failed_airtime
  expect if is_lost { load.link.loss > 0 } else { load.link.loss < 100 }
  var arrived = List<Packet>()
  if is_lost { account.miss(bundle) } else { arrived = account.get_through(bundle) }
  if load.lane is :urgent(_) {
    expect arrived.all(packet => @tower.now - packet.taken <= 204_000)
  }

  account.drop_late(load.lane, @tower.now)
  account.trim_if_faded(load.lane)
  account.give_up_turn_if_idle()

  customer = @plan.antennas[index].customers[seat].name
  arrived.map(packet => Delivery { customer, to: receiver_of(load.lane), packet })
}

fn Watcher.look(edit self) {
  for index in 0..@accounts.size {
    @check_new_bundle(index)
    @check_rivals(index)
    @check_wait(index)
    for a in 0..@accounts[index].size {
      @check_packets(index, a)
      for b in 0..a { @check_gap(index, a, b) }
    }
  }

  for (a, b) in @alike_stretches.keys() { @check_alike(a, b) }
}

fn Watcher.check_new_bundle(edit self, index: Size) {
  if @on_air.get(index) is some(known) {
    expect @tower.antennas[index].on_air == known
    return
  }

  bundle = @tower.antennas[index].on_air else return
  for seat, each in @accounts[index] { expect seat == bundle.seat or not each.holds_turn() }

  edit account = @accounts[index][bundle.seat]
  account.start(bundle)
  expect bundle.starts == @tower.now and bundle.load.link == account.link
  expect 0 < bundle.load.bytes <= account.bytes_waiting(bundle.load.lane)
  expect 0 <= bundle.ends - bundle.starts - time_needed(bundle.load.bytes, account.link.kbps) < 200
  @on_air[index] = bundle
}

fn Watcher.check_packets(self, index: Size, seat: Size) {
  customer = @tower.antennas[index].customers[seat]
  account = @accounts[index][seat]
  expect customer.has_packets() == account.has_packets()
  expect customer.dropped_packets == account.dropped and customer.late_packets == account.late
  expect customer.failed_airtime == account.failed_airtime
}

fn Watcher.check_rivals(self, index: Size) {
  if @tower.antennas[index].on_air is none { return }
  rivals = @plan.antennas[index].interferes_with
  expect @tower.antennas.all(other => other.on_air is none or not rivals.has(other.name))
}

// An antenna waits out the current frame, and at most one more for each other antenna.
fn Watcher.check_wait(edit self, index: Size) {
  each = @tower.antennas[index]
  if each.on_air is none and each.customers.any(customer => customer.has_packets()) {
    _ = @waiting_since.get_or_insert(index, @tower.now)
    expect @tower.antennas.any(other => other.on_air is not none)
  } else if @waiting_since.swap_remove(index) is some(since) {
    @longest_wait = max(@longest_wait, @tower.now - since)
    expect @longest_wait <= @plan.antennas.size * one_frame
  }
}

// Equals stay within a bundle. Others get the same airtime for each share, give or take a bundle
// each and a thousandth.
fn Watcher.check_gap(edit self, index: Size, a: Size, b: Size) {
  first = @plan.antennas[index].customers[a]
  second = @plan.antennas[index].customers[b]
  pair = (first.name, second.name)
  if not @accounts[index][a].has_packets() or not @accounts[index][b].has_packets() {
    @stretches.swap_remove(pair)
    return
  }

  lead = @stopwatch(first.name) * second.shares - @stopwatch(second.name) * first.shares
  edit stretch =
    @stretches.get_or_insert(pair, Stretch { since: @tower.now, least: lead, most: lead })
  stretch.least = min(stretch.least, lead)
  stretch.most = max(stretch.most, lead)
  if first.shares == second.shares {
    expect stretch.most - stretch.least <= one_bundle * first.shares
  } else {
    rounding = (@tower.now - stretch.since) * min(first.shares, second.shares) / 1_000
    expect stretch.most - stretch.least <= one_bundle * (first.shares + second.shares) + rounding
  }
}

// Alike antennas stay within 40 ms in any second, and indeed for as long as both are busy.
fn Watcher.check_alike(edit self, a: Int, b: Int) {
  if not [a, b].all(index => @accounts[index].any(account => account.has_packets())) {
    @alike_stretches[(a, b)] = none
    return
  }

  lead = @antenna_stopwatch(a) - @antenna_stopwatch(b)
  var stretch = @alike_stretches[(a, b)] else Stretch { since: @tower.now, least: lead, most: lead }
  stretch.least = min(stretch.least, lead)
  stretch.most = max(stretch.most, lead)
  expect stretch.most - stretch.least <= 40_000
  @alike_stretches[(a, b)] = stretch
}

fn Watcher.antenna_stopwatch(self, index: Int) -> Int {
  @plan.antennas[index].customers.sum(customer => @stopwatch(customer.name))
}

fn Watcher.stopwatch(self, customer: Str) -> Int { @on_air_for.get(customer) else 0 }

fn seconds(micros: Int) -> Text { (F64(micros) / 1e6).to_fixed(6) }

// Each customer's saving and the cells of their row, in the order that the report should have.
fn Watcher.expected_rows(self) -> List<(Int, List<Text>)> {
  var rows = List<(Int, List<Text>)>()
  for index, antenna in @plan.antennas {
    for seat, customer in antenna.customers {
      account = @accounts[index][seat]
      saving = account.saving(@tower.now)

      // A bundle is charged in full as it starts.
      var airtime = @stopwatch(customer.name)
      if @on_air.get(index) is some(bundle) and bundle.seat == seat {
        airtime += bundle.ends - @tower.now
      }

      rows.push(
        (
          saving,
          [
            customer.name,
            antenna.name,
            seconds(saving),
            seconds(airtime),
            seconds(account.failed_airtime),
            "{account.link.kbps}",
            "{customer.aligned_kbps}",
            "{account.link.loss}%",
            "{account.bytes_arrived}",
            "{account.dropped}",
            "{account.urgent_arrived}",
            "{account.late}",
            "{customer.shares}",
          ],
        )
      )
    }
  }

  rows.sort_with((a, b) => a.0 > b.0 or (a.0 == b.0 and a.1[0] < b.1[0]))
  rows
}

// Reads the report as an operator would, from its text.
fn Watcher.check_report(self) {
  rows = @expected_rows()
  advice = if rows[0].0 > 0 { "realign {rows[0].1[0]} first" } else { "no dish needs realigning" }
  pages = rows.chunks(10).list()
  var readings = Readings()
  for index, shown in pages {
    text = readings.page("pat", @tower, index + 1) else panic("a page is missing")
    lines = text.lines()
    expect lines[0] == "report page {index + 1} of {pages.size}: {advice}"
    expect lines[2..].map(line => line.words().list().join(" "))
      == shown.map(row => row.1.join(" "))
  }

  expect readings.page("pat", @tower, pages.size + 1) is none
}

// Once the tower falls silent, nothing is left, and each bill matches the stopwatch.
fn Watcher.finish(edit self) {
  while @tower.next_event() is some(event) { @wait(event - @tower.now) }
  dropped = @tower.antennas.sum(each => each.customers.sum(one => one.dropped_packets))
  expect @sent == @arrived + dropped
  for each in @tower.antennas {
    for seat, customer in each.customers {
      expect not customer.has_packets()
      expect each.rota.seats[seat].airtime == @stopwatch(customer.name)
    }
  }

  @check_report()
}

// At 100 kbit/s, this keeps a customer busy for that many whole turns.
fn Watcher.keep_busy(edit self, place: Place, turns: Int) {
  @set_link(place, Link { kbps: 100 })
  @send(place, :ordinary(:home), List.filled(48 * turns - 44, u8(7)))
}

test "the rules hold on any tower, under any traffic" (seed: u32) {
  var rng = random.new(seed)
  antennas = rng.between(1, 8)
  plan = random_plan(edit rng, antennas, most_seats: 5)
  var watcher = Watcher(plan, seed)
  urgency = random_urgency(edit rng)
  longest_pause = 1 << rng.between(6, 14)
  for _ in 0..150 {
    place = random_place(edit rng, plan)
    if rng.chance(0.1) {
      kbps = speeds[rng.below(speeds.size)]
      watcher.set_link(place, Link { kbps, loss: rng.between(0, 4) * 25 })
    }

    size = rng.below(1 << rng.between(0, 13))
    watcher.send(place, random_lane(edit rng, urgency), rng.bytes(size))
    if rng.chance(0.02) { watcher.flood(place, random_lane(edit rng, urgency)) }
    watcher.wait(rng.below(longest_pause))
  }

  watcher.finish()
}

test "a fade drops just the packets that no longer fit, whenever it comes" (seed: u32) {
  var rng = random.new(seed)
  antennas = rng.between(1, 2)
  plan = random_plan(edit rng, antennas, most_seats: 2)
  var watcher = Watcher(plan, seed)
  urgency = random_urgency(edit rng)
  for _ in 0..40 {
    place = random_place(edit rng, plan)
    for _ in 0..rng.below(20) {
      // With round sizes and speeds, the bytes ahead of a packet are often exactly a full backlog.
      size = if rng.chance(0.8) { 250 * rng.between(1, 8) - 44 } else { rng.below(60_000) }
      watcher.send(place, random_lane(edit rng, urgency), List.filled(size, u8(7)))
    }

    // The speed may change several times during one bundle.
    for _ in 0..rng.between(1, 3) {
      kbps = 100 * rng.between(1, 1 << rng.between(0, 10))
      watcher.set_link(place, Link { kbps, loss: rng.between(0, 2) * 50 })
      watcher.wait(rng.below(1 << rng.between(0, 15)))
    }
  }

  watcher.finish()
}

test "an urgent packet is dropped just when it's late, whatever else happens then" (seed: u32) {
  var rng = random.new(seed)
  antennas = rng.between(1, 3)
  plan = random_plan(edit rng, antennas, most_seats: 3)
  var watcher = Watcher(plan, seed), rushed_at: List<(Place, Int)> = []
  for _ in 0..80 {
    var place = random_place(edit rng, plan)

    // Things often happen to a customer just as a packet of theirs turns 200 ms old.
    rushed_at.retain(((_, time)) => time + 200_000 > watcher.tower.now)
    if rushed_at.first() is some((owner, time)) and rng.chance(0.3) {
      place = owner
      watcher.wait(time + 200_000 + rng.between(-1, 1) - watcher.tower.now)
    } else {
      watcher.wait(rng.between(0, 8) * if rng.chance(0.7) { one_bundle } else { 777 })
    }

    if rng.chance(0.5) {
      watcher.set_link(place, Link { kbps: 100 << rng.below(4), loss: rng.between(0, 4) * 25 })
    }

    if rng.chance(0.05) { watcher.realign(place) }
    if rng.chance(0.1) { watcher.check_report() }
    for _ in 0..rng.between(1, 4) {
      lane = random_lane(edit rng, urgency: 0.8)
      watcher.send(place, lane, List.filled(rng.below(1 << rng.between(5, 12)), u8(7)))
      if lane is :urgent(_) { rushed_at.push((place, watcher.tower.now)) }
    }
  }

  watcher.finish()
}

test "the report is right at any moment, through days of changing weather" (seed: u32) {
  var rng = random.new(seed)
  antennas = rng.between(1, 4)
  plan = random_plan(edit rng, antennas, most_seats: 6)
  var watcher = Watcher(plan, seed)
  urgency = random_urgency(edit rng)
  longest_lull = rng.between(1, 16)
  for _ in 0..60 {
    for _ in 0..4 {
      place = random_place(edit rng, plan)
      link = Link { kbps: rng.between(1_000, 100_000), loss: rng.between(0, 100) }
      if rng.chance(0.5) { watcher.set_link(place, link) }
      if rng.chance(0.05) { watcher.realign(place) }
      watcher.send(place, random_lane(edit rng, urgency), List.filled(rng.below(1_500), u8(7)))

      // This time, their bundle is likely to be on the air.
      if rng.chance(0.05) { watcher.realign(place) }
      watcher.wait(rng.below(one_bundle))
    }

    if rng.chance(0.3) { watcher.check_report() }

    // The next packets go just as an hour ends.
    next_hour = watcher.tower.now / 1h.micros() + rng.between(1, longest_lull)
    watcher.wait(max(next_hour * 1h.micros() - one_frame - watcher.tower.now, 0))
  }

  watcher.finish()
}

test "shares hold on a crowded antenna, while neighbors come and go" (seed: u32) {
  var rng = random.new(seed)
  plan = random_plan(edit rng, antennas: 1, most_seats: 8)
  var watcher = Watcher(plan, seed)
  for _ in 0..60 {
    turns = rng.between(1, 1 << rng.between(0, 8))
    watcher.keep_busy(random_place(edit rng, plan), turns)
    watcher.wait(rng.below(20 * one_bundle))
  }

  watcher.finish()
}

test "shares hold from each change, and neighbors' hold right through it" (seed: u32) {
  var rng = random.new(seed)
  antennas = rng.between(1, 2)
  plan = random_plan(edit rng, antennas, most_seats: 6)
  var watcher = Watcher(plan, seed)
  for _ in 0..60 {
    turns = rng.between(1, 1 << rng.between(0, 8))
    watcher.keep_busy(random_place(edit rng, plan), turns)
    for _ in 0..rng.between(0, 3) {
      watcher.set_shares(random_place(edit rng, plan), random_shares(edit rng))
      watcher.wait(rng.below(1 << rng.between(0, 17)))
    }
  }

  watcher.finish()
}

// Shares decide a backlog's room only above 21,000 kbit/s, where 100 ms is more than 256 KiB.
test "on fast links, a change of shares moves each backlog's room and drops nothing" (seed: u32) {
  var rng = random.new(seed)
  plan = random_plan(edit rng, antennas: 1, most_seats: 3)
  var watcher = Watcher(plan, seed)
  for seat in 0..plan.antennas[0].customers.size {
    watcher.set_link(Place { antenna: 0, seat }, Link { kbps: 100_000 })
  }

  urgency = random_urgency(edit rng)
  for _ in 0..100 {
    place = random_place(edit rng, plan)
    match rng.below(6) {
      0 => watcher.flood(place, random_lane(edit rng, urgency))
      1 => {
        link = Link { kbps: 50_000 * rng.between(1, 4), loss: rng.between(0, 2) * 50 }
        watcher.set_link(place, link)
      }
      2 => watcher.wait(rng.below(1 << rng.between(8, 15)))
      3 => watcher.send(place, random_lane(edit rng, urgency), "hello")
      else => watcher.set_shares(place, random_shares(edit rng))
    }

    if rng.chance(0.05) { watcher.check_report() }
  }

  watcher.finish()
}

test "setting the shares that a customer already has changes nothing" (seed: u32) {
  var rng = random.new(seed)
  plan = random_plan(edit rng, antennas: 2, most_seats: 4)
  var tower = Tower(plan, seed)
  for _ in 0..50 {
    place = random_place(edit rng, plan)
    tower.accept(place, random_lane(edit rng, urgency: 0.5), rng.bytes(rng.below(2_000)))
    if rng.chance(0.3) { tower.set_shares(place, random_shares(edit rng)) }
    _ = tower.advance_to(tower.now + rng.below(one_frame))

    before = copy tower.antennas
    Place { antenna, seat } = random_place(edit rng, plan)
    tower.set_shares(Place { antenna, seat }, before[antenna].customers[seat].shares)
    expect tower.antennas == before
  }
}

test "no antenna of a large tower is kept waiting by busy rivals" (seed: u32) {
  var rng = random.new(seed)
  antennas = rng.between(2, 24)
  plan = random_plan(edit rng, antennas, most_seats: 1)
  var watcher = Watcher(plan, seed)
  for _ in 0..2 * antennas {
    turns = rng.between(1, 1 << rng.between(0, 6))
    watcher.keep_busy(random_place(edit rng, plan), turns)
    watcher.wait(rng.below(one_frame))
  }

  watcher.finish()
}

test "alike antennas get the same airtime, whatever the others send" (seed: u32) {
  var rng = random.new(seed)
  antennas = rng.between(3, 7)
  var plan = random_plan(edit rng, antennas, most_seats: 2)
  for _ in 0..rng.between(1, 3) {
    model = copy plan.antennas[rng.below(antennas)]
    make_alike(edit plan, rng.below(antennas), model)
  }

  var watcher = Watcher(plan, seed)
  for _ in 0..3 {
    // For a while, each antenna is flooded, or has a trickle that ends its frames early, or both.
    flooded = List.filled_by(antennas, _ => rng.chance(0.6))
    trickles = List.filled_by(antennas, _ => (rng.between(1, 8), rng.below(4_000)))
    for tick in 0..100 {
      for antenna, accounts in copy watcher.accounts {
        if flooded[antenna] and accounts[0].bytes_waiting(:ordinary(:home)) < 200 {
          watcher.keep_busy(Place { antenna, seat: 0 }, turns: 20)
        }

        (period, size) = trickles[antenna]
        if tick % (period * period) == 0 {
          place = Place { antenna, seat: accounts.size - 1 }
          if place.seat > 0 or not flooded[antenna] {
            watcher.set_link(place, Link { kbps: 8_000 })
          }

          watcher.send(place, :ordinary(:network), List.filled(size / period, u8(7)))
        }
      }

      watcher.wait(rng.between(3_000, 5_000))
    }
  }

  watcher.finish()
}

fn all_rivals(names: [Name]) -> Plan {
  antennas = names.map(name => AntennaPlan {
    name,
    interferes_with: names.filter(other => other != name),
    customers: [CustomerPlan { name: "{name}.0", aligned_kbps: 8_000 }],
  })

  Plan { antennas }
}

test "an antenna whose call runs out while it waits holds nobody up" {
  names: List<Name> = List.filled_by(30, index => "{index}")
  var watcher = Watcher(all_rivals(names), 1)
  for antenna in 0..29 { watcher.keep_busy(Place { antenna, seat: 0 }, turns: 4) }

  last = Place { antenna: 29, seat: 0 }
  watcher.send(last, :urgent(:home), "hello")
  watcher.wait(200_000)
  expect watcher.accounts[29][0].late == 1

  // It has kept its place in the line.
  watcher.send(last, :urgent(:home), "hello")
  watcher.wait(29 * one_frame - 200_000)
  expect watcher.on_air.keys() == [29]
  watcher.finish()
}

test "where all antennas interfere, each waits for one frame of each other's" {
  names: List<Name> = List.filled_by(each(2, 5, 30), index => "{index}")
  var watcher = Watcher(all_rivals(names), 1)
  for antenna in 0..names.size { watcher.keep_busy(Place { antenna, seat: 0 }, turns: 10) }

  watcher.finish()
  expect watcher.longest_wait == (names.size - 1) * one_frame
}
