// Random towers under random traffic, watched from outside. The watcher sees only what's on the
// air, and keeps its own stopwatch and account for each customer.
import random { Rng }
import ./accounts { Account, time_needed }
import ./antenna { Bundle, Delivery }
import ./customer { Side }
import ./plan { AntennaPlan, CustomerPlan, Plan }
import ./radio { Kbps, Link }
import ./tower { Place, Tower }

const antennas = 4
const seats = 4
const one_bundle = 4_000
const one_frame = 8_000
const speeds: List<Kbps> = [100, 777, 8_000, 54_000, 10_000_000]

type Watcher {
  plan: Plan,
  tower: Tower,
  accounts: List<List<Account>>,  // by antenna, and then by seat
  on_air_for: Map<Text, Int> = Map(),
  gaps: Map<(Text, Text), (Int, Int)> = Map(),  // the least and the most, while both have been busy
  waiting_since: Map<Int, Int> = Map(),
  on_air: Map<Int, Bundle> = Map(),
  sent: Int = 0,  // A packet starts with its number, so that no two are alike.
  arrived: Int = 0,
}

fn Watcher.new(plan: Plan, seed: Int) -> Watcher {
  accounts = plan.antennas.map(each => each.customers.map(customer => Account(customer)))
  Watcher { plan, tower: Tower(plan, seed), accounts }
}

fn random_plan(edit rng: Rng) -> Plan {
  var plans = List<AntennaPlan>()
  for index in 0..antennas {
    var plan = AntennaPlan { name: "{index}", customers: [] }
    for other in 0..antennas {
      if other != index and rng.chance(0.3) { plan.interferes_with.push("{other}") }
    }

    for seat in 0..seats {
      shares = rng.between(1, 2)
      plan.customers.push(CustomerPlan { name: "{index}.{seat}", aligned_kbps: 8_000, shares })
    }

    plans.push(plan)
  }

  Plan { antennas: plans }
}

fn Watcher.set_link(edit self, place: Place, link: Link) {
  @accounts[place.antenna][place.seat].link = link
  @tower.set_link(place, link)
}

fn Watcher.send(edit self, place: Place, to: Side, filler: [u8]) {
  packet = concat([u32(@sent).be_bytes(), filler])
  @sent += 1
  @accounts[place.antenna][place.seat].offer(to, packet)
  @tower.accept(place, to, packet)
  @look()
}

// Sends until the backlog is full, in packets that take a few bundles each at most.
fn Watcher.flood(edit self, place: Place, to: Side) {
  before = @accounts[place.antenna][place.seat].dropped
  filler = List.filled(min(@accounts[place.antenna][place.seat].link.kbps, 65_465), u8(7))
  while @accounts[place.antenna][place.seat].dropped == before { @send(place, to, filler) }
}

fn Watcher.wait(edit self, time: Int) {
  until = @tower.now + time
  while @tower.now < until {
    next = min(@tower.next_event() else until, until)
    for index, each in @tower.antennas {
      bundle = each.on_air else continue
      expect bundle.starts <= @tower.now and next <= bundle.ends <= bundle.starts + one_bundle
      @on_air_for.get_or_insert("{index}.{bundle.seat}", 0) += next - @tower.now
    }

    deliveries = @tower.advance_to(next)
    var expected = List<Delivery>()
    for index in 0..antennas { expected.append(@settle_bundle(index)) }

    expect deliveries == expected
    @arrived += deliveries.size
    @look()
  }
}

// If the antenna's bundle has just ended, returns the packets that should have arrived by it.
fn Watcher.settle_bundle(edit self, index: Size) -> List<Delivery> {
  Bundle { seat, load, starts, ends } = @on_air.get(index) else return []
  if ends > @tower.now { return [] }
  @on_air.swap_remove(index)
  edit account = @accounts[index][seat]

  // Only the tower knows how its luck fell, but it has to own up to a failure.
  is_lost = @tower.antennas[index].customers[seat].failed_airtime > account.failed_airtime
  expect if is_lost { load.link.loss > 0 } else { load.link.loss < 100 }
  if is_lost {
    account.miss(load.to, load.bytes, ends - starts)
    return []
  }

  customer = @plan.antennas[index].customers[seat].name
  account.get_through(load.to, load.bytes).map(packet => Delivery { customer, to: load.to, packet })
}

fn Watcher.look(edit self) {
  for index in 0..antennas {
    @check_new_bundle(index)
    @check_rivals(index)
    @check_wait(index)
    for a in 0..seats {
      @check_packets(index, a)
      for b in 0..a { @check_gap(index, a, b) }
    }
  }
}

fn Watcher.check_new_bundle(edit self, index: Size) {
  if @on_air.get(index) is some(known) {
    expect @tower.antennas[index].on_air == known
    return
  }

  bundle = @tower.antennas[index].on_air else return
  account = @accounts[index][bundle.seat]
  expect bundle.starts == @tower.now and bundle.load.link == account.link
  expect 0 < bundle.load.bytes <= account.bytes_waiting(bundle.load.to)
  expect 0 <= bundle.ends - bundle.starts - time_needed(bundle.load.bytes, account.link.kbps) < 200
  @on_air[index] = bundle
}

fn Watcher.check_packets(self, index: Size, seat: Size) {
  customer = @tower.antennas[index].customers[seat]
  account = @accounts[index][seat]
  expect customer.has_packets() == account.has_packets()
  expect customer.dropped_packets == account.dropped
  expect customer.failed_airtime == account.failed_airtime
}

fn Watcher.check_rivals(self, index: Size) {
  if @tower.antennas[index].on_air is none { return }
  rivals = @plan.antennas[index].interferes_with
  expect @tower.antennas.all(other => other.on_air is none or not rivals.has(other.name))
}

// An antenna waits out the current frame, and at most one more for each other antenna.
fn Watcher.check_wait(edit self, index: Size) {
  each = @tower.antennas[index]
  if each.on_air is none and each.customers.any(customer => customer.has_packets()) {
    expect @tower.now - @waiting_since.get_or_insert(index, @tower.now) <= antennas * one_frame
    expect @tower.antennas.any(other => other.on_air is not none)
  } else {
    @waiting_since.swap_remove(index)
  }
}

fn Watcher.check_gap(edit self, index: Size, a: Size, b: Size) {
  plans = @plan.antennas[index].customers
  customers = @tower.antennas[index].customers
  pair = (plans[a].name, plans[b].name)
  if plans[a].shares != plans[b].shares { return }
  if not customers[a].has_packets() or not customers[b].has_packets() {
    @gaps.swap_remove(pair)
    return
  }

  gap = (@on_air_for.get(pair.0) else 0) - (@on_air_for.get(pair.1) else 0)
  (least, most) = @gaps.get(pair) else (gap, gap)
  expect max(most, gap) - min(least, gap) <= one_bundle
  @gaps[pair] = (min(least, gap), max(most, gap))
}

test "the rules hold on any tower, under any traffic" (seed: u32) {
  var rng = random.new(seed)
  plan = random_plan(edit rng)
  var watcher = Watcher(plan, seed)
  longest_pause = 1 << rng.between(6, 14)
  for _ in 0..150 {
    place = Place { antenna: rng.below(antennas), seat: rng.below(seats) }
    if rng.chance(0.1) {
      kbps = speeds[rng.below(speeds.size)]
      watcher.set_link(place, Link { kbps, loss: rng.between(0, 4) * 25 })
    }

    size = rng.below(1 << rng.between(0, 13))
    watcher.send(place, Side.all[rng.below(2)], rng.bytes(size))
    if rng.chance(0.02) { watcher.flood(place, Side.all[rng.below(2)]) }
    watcher.wait(rng.below(longest_pause))
  }

  // Once the tower falls silent, nothing is left, and each bill matches the stopwatch.
  while watcher.tower.next_event() is some(event) { watcher.wait(event - watcher.tower.now) }
  dropped = watcher.tower.antennas.sum(each => each.customers.sum(one => one.dropped_packets))
  expect watcher.sent == watcher.arrived + dropped
  for each in watcher.tower.antennas {
    for seat, customer in each.customers {
      expect not customer.has_packets()
      expect each.rota.seats[seat].airtime == (watcher.on_air_for.get(customer.name) else 0)
    }
  }
}
