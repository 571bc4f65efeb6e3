import ./backlog { Packet }
import ./customer { Side }
import ./plan { CustomerPlan }
import ./radio { Kbps, Percent }
import ./rota { Shares }

const second = 1_000_000
const kilobyte: Text = "x".repeat(960)

// Antenna N has the customers N.0, N.1 and so on, one for each speed.
fn tower_of(antennas: Size, rivals: [(Int, Int)], speeds: [Kbps]) -> Tower {
  plans = List.filled_by(antennas, index => AntennaPlan {
    name: "{index}",
    interferes_with: rivals.filter(pair => pair.0 == index).map(pair => "{pair.1}"),
    customers: List.filled_by(speeds.size, seat => CustomerPlan {
      name: "{index}.{seat}",
      aligned_kbps: speeds[seat],
    }),
  })

  Tower(Plan { antennas: plans }, 1)
}

fn at(antenna: Size, seat: Size = 0) -> Place { Place { antenna, seat } }

// Offers each of these customers 40 Mbit/s for a second, and returns the packets that arrive.
fn Tower.flood(edit self, places: [Place]) -> List<Delivery> {
  var arrived = List<Delivery>()
  for _ in 0..1_000 {
    for place in places {
      for _ in 0..5 { @accept(place, :ordinary(:home), kilobyte) }
    }

    arrived.append(@advance_to(@now + second / 1_000))
  }

  arrived
}

fn Tower.airtime(self, place: Place) -> Int {
  @antennas[place.antenna].rota.seats[place.seat].airtime
}

fn Tower.percents_on_air(self) -> List<Int> {
  @antennas.map(each => (each.rota.seats.sum(seat => seat.airtime) + 5_000) / 10_000)
}

test "a packet arrives when its bundle ends, and no sooner" {
  var tower = tower_of(1, [], [8_000])
  expect tower.advance_to(500).is_empty()
  tower.accept(at(0), :ordinary(:network), kilobyte)
  expect tower.advance_to(1_599).is_empty()
  expect tower.advance_to(1_600) == [
    Delivery {
      customer: "0.0",
      to: :network,
      packet: Packet { bytes: kilobyte.bytes, taken: 500 },
    },
  ]
  expect tower.next_event() is none
}

test "a customer ten times slower takes half the time, and not ten elevenths" {
  var tower = tower_of(1, [], [40_000, 4_000])
  arrived = tower.flood([at(0, 0), at(0, 1)])
  expect (tower.airtime(at(0, 0)) - tower.airtime(at(0, 1))).abs() <= 4_000

  // Each has about 125 bundles, with 3,900 microseconds of data in each.
  expect 2_400 <= arrived.count(delivery => delivery.customer == "0.0") <= 2_440
  expect 240 <= arrived.count(delivery => delivery.customer == "0.1") <= 244
}

test "a very fast link that's flooded gets as much airtime as a slow one" {
  speeds: List<Kbps> = each([1_000_000, 1_000, 1_000], [10_000_000, 1_000])
  var tower = tower_of(1, [], speeds)
  packet = List.filled(62_460, u8(7))

  // Each is offered twice what their link could carry, or more.
  for _ in 0..240 {
    for seat, kbps in speeds {
      for _ in 0..kbps.ceil_div(1_000_000) * 2 {
        tower.accept(at(0, seat), :ordinary(:home), packet)
      }
    }

    _ = tower.advance_to(tower.now + 500)
  }

  expect (tower.airtime(at(0, 0)) - tower.airtime(at(0, 1))).abs() <= 4_000
}

// The first customer has this speed and these shares. Their neighbors, and the one customer of each
// rival antenna, are as slow as can be.
fn crowded_tower(kbps: Kbps, shares: [Shares], rivals: Size) -> Tower {
  customers = List.filled_by(shares.size, seat => CustomerPlan {
    name: "0.{seat}",
    aligned_kbps: if seat == 0 { kbps } else { 100 },
    shares: shares[seat],
  })

  var antennas: List<AntennaPlan> = [AntennaPlan { name: "0", customers }]
  for index in 1..=rivals {
    interferes_with = antennas.map(each => each.name)
    customer = CustomerPlan { name: "{index}.0", aligned_kbps: 100 }
    antennas.push(AntennaPlan { name: "{index}", interferes_with, customers: [customer] })
  }

  Tower(Plan { antennas }, 1)
}

// This goes by what's sent and what arrives, whatever the relay makes of who is busy.
test "a steady sender gets through all that they send, or all that their share can carry" (
  seed: u32,
) {
  var rng = random.new(seed)
  turns = rng.between(1, if rng.chance(0.5) { 2 } else { 24 })  // for each of a neighbor's
  kbps = 10_000_000 / turns / rng.between(1, 1 << rng.between(0, 7))
  neighbors = rng.between(1, 3 * turns + 3)
  rivals = rng.between(0, 2)
  unit = rng.between(1, 4)
  var tower = crowded_tower(kbps, [turns * unit] + List.filled(neighbors, unit), rivals)

  // One large packet keeps a slow customer busy for over five seconds.
  for index, each in copy tower.antennas {
    for seat in Int(index == 0)..each.customers.size {
      tower.accept(at(index, seat), :ordinary(:home), List.filled(65_000, u8(7)))
    }
  }

  // Up to a tenth of a turn goes on overhead and padding.
  share = turns * 3_600 * kbps / 8_000
  round = (turns + neighbors) * 4_000 * (rivals + 1)
  offered = share * rng.between(50, 200) / 100
  packet = List.filled(min(kbps / 20, 60_000), u8(7))
  packets_per_round = offered / (packet.size + 40)
  for sent in 1..=12 * packets_per_round {
    tower.accept(at(0), :ordinary(:home), packet)
    _ = tower.advance_to(sent * round / packets_per_round)
  }

  // Two more rounds are enough for whatever is still waiting.
  _ = tower.advance_to(14 * round)
  arrived = tower.antennas[0].customers[0].delivered_bytes / packet.size
  expect arrived >= 12 * min(packets_per_round, share / (packet.size + 40))
}

test "retries cost only the customer who needs them" {
  (loss, fewest, most) = each((0, 480, 490), (50, 200, 290), (100, 0, 0))
  var tower = tower_of(1, [], [8_000, 8_000])
  tower.set_link(at(0, 1), Link { kbps: 8_000, loss })
  arrived = tower.flood([at(0, 0), at(0, 1)])
  expect 480 <= arrived.count(delivery => delivery.customer == "0.0") <= 490
  expect fewest <= arrived.count(delivery => delivery.customer == "0.1") <= most
}

test "rivals split the time, and compatible antennas send together" {
  (rivals, percents): (List<(Int, Int)>, List<Int>) = each(
    ([], [100, 100, 100, 100]),
    ([(0, 1)], [50, 50, 100, 100]),
    ([(1, 0), (1, 2), (3, 2)], [50, 50, 50, 50]),
    ([(0, 1), (1, 2), (2, 0)], [34, 34, 33, 100]),
  )
  var tower = tower_of(4, rivals, [8_000])
  _ = tower.flood([at(0), at(1), at(2), at(3)])
  for index, percent in tower.percents_on_air() { expect (percent - percents[index]).abs() <= 1 }
}

test "a ring of six settles into two triples, whichever antennas start" {
  var tower = tower_of(6, List.filled_by(6, index => (index, (index + 1) % 6)), [8_000])
  _ = tower.flood([at(0), at(3)])
  _ = tower.flood([at(0), at(3), at(1), at(4)])
  before = tower.percents_on_air()
  _ = tower.flood(List.filled_by(6, index => at(index)))
  for index, percent in tower.percents_on_air() { expect (percent - before[index] - 50).abs() <= 1 }
}

test "an antenna between two busy rivals is heard within a frame" {
  var tower = tower_of(3, [(0, 1), (1, 2)], [8_000])
  _ = tower.flood([at(0), at(2)])
  _ = tower.advance_to(tower.now + each(0, 1, 3_999, 7_700))
  tower.accept(at(1), :ordinary(:home), kilobyte)
  expect tower.advance_to(tower.now + 8_000 + 1_100).any(delivery => delivery.customer == "1.0")
}

test "an antenna uses the time that its rival leaves" {
  var tower = tower_of(2, [(0, 1)], [8_000])
  for _ in 0..100 {
    tower.accept(at(0), :ordinary(:home), kilobyte)
    for _ in 0..20 { tower.accept(at(1), :ordinary(:home), kilobyte) }

    _ = tower.advance_to(tower.now + second / 100)
  }

  expect tower.percents_on_air() == [11, 89]
}

test "a late caller loses no airtime" {
  var prompt = tower_of(2, [(0, 1)], [8_000, 1_000])
  for _ in 0..10 {
    for place in [at(0, 0), at(0, 1), at(1, 0)] { prompt.accept(place, :ordinary(:home), kilobyte) }
  }

  var late = copy prompt, arrived = List<Delivery>()
  while prompt.next_event() is some(event) { arrived.append(prompt.advance_to(event)) }

  expect late.advance_to(prompt.now) == arrived and arrived.size == 30
}

test "an antenna keeps its frame to the end, however many customers its rivals have" {
  var tower = tower_of(3, [(0, 1), (1, 2), (2, 0)], [8_000, 8_000]), senders = List<Int>()
  for place in [at(0), at(1, 0), at(1, 1), at(2)] {
    for _ in 0..50 { tower.accept(place, :ordinary(:home), kilobyte) }
  }

  _ = tower.advance_to(8_000)
  for _ in 0..8 {
    senders.push(tower.antennas.find_where(each => each.on_air is not none) else -1)
    _ = tower.advance_to(tower.now + 4_000)
  }

  expect senders == [1, 1, 2, 2, 0, 0, 1, 1]
}

// 1,000 bytes on the air, which start with the number.
fn numbered(number: Int) -> Text { "{number}".pad_end(960) }

fn Tower.send_numbered(edit self, place: Place, lane: Lane, count: Size) {
  for number in 1..=count { @accept(place, lane, numbered(number)) }
}

data Arrival { customer: Text, to: Side, number: Int, time: Int }

fn Tower.arrivals_until(edit self, time: Time) -> List<Arrival> {
  var arrivals = List<Arrival>()
  while @now < time {
    for Delivery { customer, to, packet } in @advance_to(min(@next_event() else time, time)) {
      number = packet.bytes.trim().to_int() else panic("every packet is numbered")
      arrivals.push(Arrival { customer, to, number, time: @now })
    }
  }

  arrivals
}

fn Tower.dropped(self, place: Place) -> Int {
  @antennas[place.antenna].customers[place.seat].dropped_packets
}

// A lone customer at 40,000 kbit/s, 100 µs after being sent 100 packets. The first is on the air.
fn mid_download(loss: Percent = 0) -> Tower {
  var tower = tower_of(1, [], [40_000])
  tower.set_link(at(0), Link { kbps: 40_000, loss })
  tower.send_numbered(at(0), :ordinary(:home), 100)
  _ = tower.advance_to(100)
  tower
}

test "a fade keeps the oldest packets that fit, once the bundle on the air has ended" {
  var tower = mid_download()
  tower.set_link(at(0), Link { kbps: 200 })
  expect tower.dropped(at(0)) == 0
  expect tower.arrivals_until(200_000).map(each => (each.number, each.time))
    == [(1, 300), (2, 44_000), (3, 84_000), (4, 124_000)]
  expect tower.dropped(at(0)) == 96

  tower.accept(at(0), :ordinary(:home), numbered(101))
  expect tower.arrivals_until(second).map(each => each.number) == [101]
}

test "a rise drops nothing, and nor does a fall that leaves room or is over before the bundle" {
  speeds: List<Kbps> = each([20_000], [50_000], [200, 40_000])
  var tower = mid_download()
  for kbps in speeds { tower.set_link(at(0), Link { kbps }) }

  expect tower.arrivals_until(second).map(each => each.number) == List.filled_by(100, n => n + 1)
  expect tower.dropped(at(0)) == 0
}

test "a fade trims the backlog even if the bundle on the air fails" {
  var tower = mid_download(loss: 100)
  tower.set_link(at(0), Link { kbps: 200 })
  expect tower.arrivals_until(second).map(each => each.number) == [1, 2, 3]
  expect tower.dropped(at(0)) == 97
  expect tower.antennas[0].customers[0].failed_airtime == 300
}

test "a fade trims both directions at once while a neighbor is on the air, and spares them" {
  var tower = tower_of(1, [], [40_000, 40_000])
  (ann, bob) = (at(0, 0), at(0, 1))
  tower.send_numbered(ann, :ordinary(:home), 10)
  for to in Side.all { tower.send_numbered(bob, :ordinary(to), 10) }

  _ = tower.advance_to(100)
  tower.set_link(bob, Link { kbps: 200 })
  expect tower.dropped(bob) == 14

  arrivals = tower.arrivals_until(second)
  for to in Side.all {
    to_bob = arrivals.filter(each => each.customer == "0.1" and each.to == to)
    expect to_bob.map(each => each.number) == [1, 2, 3]
  }

  to_ann = arrivals.filter(each => each.customer == "0.0")
  expect to_ann.map(each => each.number) == List.filled_by(10, n => n + 1)
  expect (tower.dropped(ann), tower.dropped(bob)) == (0, 14)
}

// Antenna `trickle` is sent 100 bytes every 4 ms, and these others twice what they could carry.
fn Tower.flood_beside_trickle(edit self, flooded: [Size], trickle: Size, time: Int) {
  for _ in 0..time / 4_000 {
    @accept(at(trickle), :ordinary(:home), "x".repeat(100))
    for antenna in flooded { @send_numbered(at(antenna), :ordinary(:home), 8) }

    _ = @advance_to(@now + 4_000)
  }
}

test "a nearly idle antenna doesn't skew its rivals, and one that starts late has banked nothing" {
  (a, b, trickle): (Size, Size, Size) =
    each((0, 1, 2), (0, 2, 1), (1, 0, 2), (1, 2, 0), (2, 0, 1), (2, 1, 0))
  var tower = tower_of(3, [(0, 1), (1, 2), (2, 0)], [8_000])
  tower.flood_beside_trickle([a], trickle, each(0, 10 * second))

  // Airtimes are read every 100 ms, so a second is ten readings.
  var readings: List<(Int, Int)> = [(tower.airtime(at(a)), tower.airtime(at(b)))]
  for _ in 0..30 {
    tower.flood_beside_trickle([a, b], trickle, second / 10)
    readings.push((tower.airtime(at(a)), tower.airtime(at(b))))
  }

  for end in 10..readings.size {
    a_got = readings[end].0 - readings[end - 10].0
    b_got = readings[end].1 - readings[end - 10].1
    expect (a_got - b_got).abs() <= 40_000 and a_got + b_got >= 900_000
  }

  trickle_sent = tower.now / 4_000
  _ = tower.advance_to(tower.now + second)
  expect tower.antennas[trickle].customers[0].delivered_bytes == 100 * trickle_sent
}

// A frame's last 0.4 ms may go unused. That's too little to show in one second, but it adds up.
test "an antenna whose frames always end early keeps up with one that's alike" {
  var tower = tower_of(2, [(0, 1)], [8_000, 8_000])
  for _ in 0..500 {
    for antenna in 0..2 { tower.send_numbered(at(antenna), :ordinary(:home), 10) }

    // This takes 3,610 µs. With a whole turn of a neighbor's, it leaves 390 µs of a frame.
    if not tower.antennas[0].customers[1].has_packets() {
      tower.accept(at(0, 1), :ordinary(:home), "x".repeat(3_470))
    }

    _ = tower.advance_to(tower.now + 8_000)
  }

  expect (tower.airtime(at(0, 0)) + tower.airtime(at(0, 1)) - tower.airtime(at(1))).abs() <= 40_000
}

fn Tower.shares(self, place: Place) -> Int { @antennas[place.antenna].customers[place.seat].shares }

test "shares that are set before any packet divide the air" {
  var tower = tower_of(1, [], [8_000, 8_000])
  (ann, bob) = (at(0, 0), at(0, 1))
  tower.set_shares(bob, 3)
  expect (tower.shares(ann), tower.shares(bob)) == (1, 3)
  tower.flood_for([ann, bob], 1_600_000)
  expect (tower.airtime(bob) - 1_200_000).abs() <= 8_000
  expect (tower.airtime(ann) - 400_000).abs() <= 8_000
}

// Offers each of these customers twice what 8,000 kbit/s could carry.
fn Tower.flood_for(edit self, places: [Place], time: Int) {
  for _ in 0..time / 500 {
    for place in places { @accept(place, :ordinary(:home), kilobyte) }

    _ = @advance_to(@now + 500)
  }
}

test "a packet that's partly sent when shares change arrives as it would have" {
  var tower = tower_of(1, [], [8_000])
  packet = "x".repeat(9_960)
  tower.accept(at(0), :ordinary(:home), packet)
  _ = tower.advance_to(1_000)
  tower.set_shares(at(0), 5)
  expect tower.advance_to(10_299).is_empty()
  expect tower.advance_to(10_300).map(each => each.packet.bytes) == [packet.bytes]
  expect tower.airtime(at(0)) == 10_300
}

test "a full backlog outlasts a cut in shares" {
  var tower = crowded_tower(8_000, [4], rivals: 0)
  expect tower.shares(at(0)) == 4
  tower.send_numbered(at(0), :ordinary(:home), 100)
  _ = tower.advance_to(500)
  tower.set_shares(at(0), 1)
  arrivals = tower.arrivals_until(second)
  expect arrivals.map(each => each.number) == List.filled_by(100, n => n + 1)
  expect arrivals.last()?.time == 102_700 and tower.dropped(at(0)) == 0
}

test "shares win nothing from a rival antenna" {
  var tower = tower_of(2, [(0, 1)], [8_000]), leads: List<Int> = [0]
  tower.set_shares(at(1), 100)
  for _ in 0..3_000 {
    tower.flood_for([at(0), at(1)], 1_000)
    leads.push(tower.airtime(at(1)) - tower.airtime(at(0)))
  }

  expect leads.max() is some(most) and leads.min() is some(least) and most - least <= 40_000
  expect tower.percents_on_air() == [150, 150]
}

// At 400,000 kbit/s a turn is 200 kB. So with four times a neighbor's shares, a backlog has room
// for 1,000 packets, and with equal shares for 400. The first of these 1,000 is on the air.
fn with_room_for_four_turns() -> Tower {
  var tower = crowded_tower(400_000, [4, 1], rivals: 0)
  tower.send_numbered(at(0), :ordinary(:home), 1_000)
  tower
}

// The first customer's shares are cut, or their neighbor's are raised.
fn Tower.make_shares_equal(edit self) {
  if each(true, false) { @set_shares(at(0, 0), 1) } else { @set_shares(at(0, 1), 4) }
}

test "a backlog that a change of shares leaves too full keeps all it has, and takes no more" {
  var tower = with_room_for_four_turns()
  tower.make_shares_equal()
  _ = tower.advance_to(120)  // The first bundle ends, which makes room for one at four turns.
  tower.accept(at(0), :ordinary(:home), numbered(1_001))
  tower.set_link(at(0), Link { kbps: each(400_000, 400_001) })
  expect tower.arrivals_until(second).map(each => each.number) == List.filled_by(999, n => n + 2)
  expect tower.dropped(at(0)) == 1
}

test "a fade trims by the new shares if it comes after the change, and not if it came before" {
  var tower = with_room_for_four_turns()
  is_fade_first = each(true, false)
  if is_fade_first { tower.set_link(at(0), Link { kbps: 300_000 }) }
  tower.make_shares_equal()
  if not is_fade_first { tower.set_link(at(0), Link { kbps: 300_000 }) }

  // A turn is now 150 kB, and the packet that's on the air needs no room.
  kept = if is_fade_first { 751 } else { 301 }
  expect tower.arrivals_until(second).map(each => each.number) == List.filled_by(kept, n => n + 1)
  expect tower.dropped(at(0)) == 1_000 - kept
}

test "a backlog gains room at once with more shares, or when a neighbor has fewer" {
  var tower = crowded_tower(400_000, [4, 4], rivals: 0)
  tower.send_numbered(at(0), :ordinary(:home), 401)
  expect tower.dropped(at(0)) == 1
  if each(true, false) { tower.set_shares(at(0, 0), 16) } else { tower.set_shares(at(0, 1), 1) }
  tower.send_numbered(at(0), :ordinary(:home), 601)
  expect tower.dropped(at(0)) == 2
}
