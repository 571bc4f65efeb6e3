import ./backlog { Packet }
import ./bench { Arrival, Bench, customers, download, kilobyte, numbered, second }
import ./plan { CustomerPlan }
import ./radio { Kbps, Percent }

const triangle: List<(Int, Int)> = [(0, 1), (1, 2), (2, 0)]

// Antennas of one customer each.
fn apart(names: [Text]) -> List<List<CustomerPlan>> { names.map(name => customers([name])) }

// Each antenna's airtime, as a percentage of a second.
fn percents_on_air(tower: Tower) -> List<Int> {
  tower.antennas.map(each => (each.rota.seats.sum(seat => seat.airtime) + 5_000) / 10_000)
}

test "a packet arrives when its bundle ends, and no sooner" {
  var bench = Bench([customers(["bob"])])
  expect bench.tower.advance_to(500).is_empty()
  bench.send("bob", :ordinary(:network), "d")
  expect bench.tower.advance_to(1_599).is_empty()
  packet = Packet { bytes: "d".pad_end(kilobyte).bytes, taken: 500 }
  expect bench.tower.advance_to(1_600) == [Delivery { customer: "bob", to: :network, packet }]
  expect bench.tower.next_event() is none
}

test "the first and last of the file keep their places in a round, and the rest are scattered" {
  names = numbered("c", 5)
  var bench = Bench([customers(names)])
  for name in names { bench.send(name, download, name, 3_860) }

  bench.run_until(second)
  expect bench.labels("") == ["c01", "c04", "c02", "c03", "c05"]
  expect bench.times("") == [4_000, 8_000, 12_000, 16_000, 20_000]
}

test "a customer ten times slower takes half the time, and not ten elevenths" {
  var bench = Bench([customers(["ann"], 40_000) + customers(["bob"], 4_000)])
  bench.flood(["ann", "bob"])
  expect (bench.airtime("ann") - bench.airtime("bob")).abs() <= 4_000

  // Each has about 125 bundles, with 3,900 microseconds of data in each.
  expect 2_400 <= bench.heard("ann").size <= 2_440
  expect 240 <= bench.heard("bob").size <= 244
}

// This test and the next carry too many bytes for the bench to read, so they drive its tower.
test "a very fast link that's flooded gets as much airtime as a slow one" {
  (kbps, slow): (Kbps, List<Text>) = each((1_000_000, ["bob", "cy"]), (10_000_000, ["bob"]))
  var bench = Bench([customers(["ann"], kbps) + customers(slow, 1_000)])
  packet = List.filled(62_460, u8(7))

  // Each is offered twice what their link could carry, or more.
  for _ in 0..240 {
    for _ in 0..2 * kbps / 1_000_000 { bench.tower.accept(bench.place("ann"), download, packet) }
    for name in slow {
      for _ in 0..2 { bench.tower.accept(bench.place(name), download, packet) }
    }

    _ = bench.tower.advance_to(bench.tower.now + 500)
  }

  expect (bench.airtime("ann") - bench.airtime("bob")).abs() <= 4_000
}

// This goes by what's sent and what arrives, whatever the relay makes of who is busy.
test "a steady sender gets through all that they send, or all that their share can carry" (
  seed: u32,
) {
  var rng = random.new(seed)
  turns = rng.between(1, if rng.chance(0.5) { 2 } else { 24 })  // for each of a neighbor's
  kbps = 10_000_000 / turns / rng.between(1, 1 << rng.between(0, 7))
  neighbors = numbered("c", rng.between(1, 3 * turns + 3))
  rivals = numbered("r", rng.between(0, 2))
  unit = rng.between(1, 4)
  var bench = Bench(
    [customers(["ann"], kbps, turns * unit) + customers(neighbors, 100, unit)]
      + rivals.map(name => customers([name], 100)),
    rivals: triangle.filter(((a, b)) => max(a, b) <= rivals.size),
  )

  // One large packet keeps a slow customer busy for over five seconds.
  for name in neighbors + rivals { bench.send(name, download, "d", 65_000) }

  // Up to a tenth of a turn goes on overhead and padding.
  share = turns * 3_600 * kbps / 8_000
  round = (turns + neighbors.size) * 4_000 * (rivals.size + 1)
  offered = share * rng.between(50, 200) / 100
  packet = List.filled(min(kbps / 20, 60_000), u8(7))
  packets_per_round = offered / (packet.size + 40)
  for sent in 1..=12 * packets_per_round {
    bench.tower.accept(bench.place("ann"), download, packet)
    _ = bench.tower.advance_to(sent * round / packets_per_round)
  }

  // Two more rounds are enough for whatever is still waiting.
  _ = bench.tower.advance_to(14 * round)
  arrived = bench.tower.antennas[0].customers[0].delivered_bytes / packet.size
  expect arrived >= 12 * min(packets_per_round, share / (packet.size + 40))
}

test "retries cost only the customer who needs them" {
  (loss, fewest, most) = each((0, 480, 490), (50, 200, 290), (100, 0, 0))
  var bench = Bench([customers(["ann", "bob"])])
  bench.link("bob", Link { kbps: 8_000, loss })
  bench.flood(["ann", "bob"])
  expect 480 <= bench.heard("ann").size <= 490
  expect fewest <= bench.heard("bob").size <= most
}

test "rivals split the time, and compatible antennas send together" {
  (rivals, percents): (List<(Int, Int)>, List<Int>) = each(
    ([], [100, 100, 100, 100]),
    ([(0, 1)], [50, 50, 100, 100]),
    ([(1, 0), (1, 2), (3, 2)], [50, 50, 50, 50]),
    (triangle, [34, 34, 33, 100]),
  )
  names = numbered("c", 4)
  var bench = Bench(apart(names), rivals)
  bench.flood(names)
  for index, percent in percents_on_air(bench.tower) {
    expect (percent - percents[index]).abs() <= 1
  }
}

test "a ring of six settles into two triples, whichever antennas start" {
  names = numbered("c", 6)
  var bench = Bench(apart(names), rivals: List.filled_by(6, index => (index, (index + 1) % 6)))
  bench.flood(["c01", "c04"])
  bench.flood(["c01", "c04", "c02", "c05"])
  before = percents_on_air(bench.tower)
  bench.flood(names)
  for index, percent in percents_on_air(bench.tower) {
    expect (percent - before[index] - 50).abs() <= 1
  }
}

test "an antenna between two busy rivals is heard within a frame" {
  var bench = Bench(apart(["ann", "bob", "cy"]), rivals: [(0, 1), (1, 2)])
  bench.flood(["ann", "cy"])
  bench.run_for(each(0, 1, 3_999, 7_700))
  bench.send("bob", download, "d")
  bench.run_for(8_000 + 1_100)
  expect bench.heard("d").size == 1
}

test "an antenna uses the time that its rival leaves" {
  var bench = Bench(apart(["ann", "bob"]), rivals: [(0, 1)])
  for _ in 0..100 {
    bench.send("ann", download, "d")
    bench.flood(["bob"], 10_000, period: 10_000, burst: 20)
  }

  expect percents_on_air(bench.tower) == [11, 89]
}

test "a late caller loses no airtime" {
  var bench = Bench(
    [customers(["ann"]) + customers(["bob"], 1_000), customers(["cy"]) + customers(["dee"], 1_000)],
    rivals: [(0, 1)],
  )
  for _ in 0..10 {
    for name in ["ann", "bob", "cy"] { bench.send(name, download, "d") }
  }

  var prompt = copy bench.tower, arrived = List<Delivery>()
  while prompt.next_event() is some(event) { arrived.append(prompt.advance_to(event)) }

  expect bench.tower.advance_to(prompt.now) == arrived and arrived.size == 30
}

// The bench stops at every bundle's end, and a relay that's busy doesn't.
test "a flood leaves the tower just the same, however seldom its clock is run" {
  (names, period) = (numbered("c", 4), each(500, 1_000, 4_000, 10_000))
  var bench = Bench([customers(names[..2])] + apart(names[2..]), rivals: each(triangle, [(0, 1)]))
  bench.link("c02", Link { kbps: 8_000, loss: 50 })
  var seldom = copy bench
  bench.flood(names, second / 5, period)
  while seldom.tower.now < second / 5 {
    for name in names { seldom.send_all(name, download, List.filled(5, name)) }

    _ = seldom.tower.advance_to(seldom.tower.now + period)
  }

  expect seldom.tower.antennas == bench.tower.antennas
}

test "an antenna keeps its frame to the end, however many customers its rivals have" {
  var bench = Bench(["a", "b", "c"].map(prefix => customers(numbered(prefix, 2))), rivals: triangle)
  for name in ["a01", "b01", "b02", "c01"] { bench.send_all(name, download, numbered("d", 50)) }

  bench.run_until(8_000)
  var senders = List<Int>()
  for _ in 0..8 {
    senders.push(bench.tower.antennas.find_where(each => each.on_air is not none) else -1)
    bench.run_for(4_000)
  }

  expect senders == [1, 1, 2, 2, 0, 0, 1, 1]
}

test "a nearly idle antenna doesn't skew its rivals, and one that starts late has banked nothing" {
  (a, b, trickle): (Text, Text, Text) = each(
    ("ann", "bob", "cy"),
    ("ann", "cy", "bob"),
    ("bob", "ann", "cy"),
    ("bob", "cy", "ann"),
    ("cy", "ann", "bob"),
    ("cy", "bob", "ann"),
  )
  head_start = each(0, 10 * second)
  var bench = Bench(apart(["ann", "bob", "cy"]), rivals: triangle), readings = List<(Int, Int)>()
  loop {
    // Once both are flooded, their airtimes are read every 100 ms, so a second is ten readings.
    time = bench.tower.now - head_start
    if time >= 0 and time % 100_000 == 0 { readings.push((bench.airtime(a), bench.airtime(b))) }
    if time == 3 * second { break }
    bench.send(trickle, download, "trickle", 100)
    bench.flood(if time < 0 { [a] } else { [a, b] }, 4_000, period: 4_000, burst: 8)
  }

  expect readings.size == 31
  for end in 10..readings.size {
    a_got = readings[end].0 - readings[end - 10].0
    b_got = readings[end].1 - readings[end - 10].1
    expect (a_got - b_got).abs() <= 40_000 and a_got + b_got >= 900_000
  }

  trickle_sent = bench.tower.now / 4_000
  bench.run_for(second)
  expect bench.figures(trickle, "bytes") == "{100 * trickle_sent}"
}

// A frame's last 0.4 ms may go unused. That's too little to show in one second, but it adds up.
test "an antenna whose frames always end early keeps up with one that's alike" {
  var bench = Bench([customers(["ann", "bob"]), customers(["cy", "dee"])], rivals: [(0, 1)])
  for _ in 0..500 {
    for name in ["ann", "cy"] { bench.send_all(name, download, numbered("d", 10)) }

    // This takes 3,610 µs. With a whole turn of a neighbor's, it leaves 390 µs of a frame.
    if not bench.tower.antennas[0].customers[1].has_packets() {
      bench.send("bob", download, "d", 3_470)
    }

    bench.run_for(8_000)
  }

  expect (bench.airtime("ann") + bench.airtime("bob") - bench.airtime("cy")).abs() <= 40_000
}

// Bob is alone at 40,000 kbit/s, 100 µs after being sent 100 packets. The first is on the air.
fn mid_download(loss: Percent = 0) -> Bench {
  var bench = Bench([customers(["bob"], 40_000)])
  bench.link("bob", Link { kbps: 40_000, loss })
  bench.send_all("bob", download, numbered("d", 100))
  bench.run_until(100)
  bench
}

test "a fade keeps the oldest packets that fit, once the bundle on the air has ended" {
  var bench = mid_download()
  bench.link("bob", Link { kbps: 200 })
  expect bench.figures("bob", "dropped") == "0"
  bench.run_until(200_000)
  expect bench.labels("") == numbered("d", 4) and bench.times("") == [300, 44_000, 84_000, 124_000]
  expect bench.figures("bob", "dropped") == "96"

  bench.send("bob", download, "later")
  bench.run_until(second)
  expect bench.labels("") == numbered("d", 4) + ["later"]
}

test "a rise drops nothing, and nor does a fall that leaves room or is over before the bundle" {
  speeds: List<Kbps> = each([20_000], [50_000], [200, 40_000])
  var bench = mid_download()
  for kbps in speeds { bench.link("bob", Link { kbps }) }

  bench.run_until(second)
  expect bench.labels("") == numbered("d", 100)
  expect bench.figures("bob", "dropped") == "0"
}

test "a fade trims the backlog even if the bundle on the air fails" {
  var bench = mid_download(loss: 100)
  bench.link("bob", Link { kbps: 200 })
  bench.run_until(second)
  expect bench.labels("") == numbered("d", 3)
  expect bench.figures("bob", "dropped failed_s") == "97 0.000300"
}

test "a fade trims both directions at once while a neighbor is on the air, and spares them" {
  var bench = Bench([customers(["ann", "bob"], 40_000)])
  bench.send_all("ann", download, numbered("a", 10))
  for to in Side.all { bench.send_all("bob", :ordinary(to), numbered("b", 10)) }

  bench.run_until(100)
  bench.link("bob", Link { kbps: 200 })
  expect bench.figures("bob", "dropped") == "14"

  bench.run_until(second)
  for to in Side.all {
    expect bench.heard("b").filter(each => each.to == to).map(each => each.label)
      == numbered("b", 3)
  }

  expect bench.labels("a") == numbered("a", 10)
  expect bench.figures("ann", "dropped") == "0" and bench.figures("bob", "dropped") == "14"
}

test "shares that are set before any packet divide the air" {
  var bench = Bench([customers(["ann", "bob"])])
  bench.set_shares("bob", 3)
  expect bench.figures("ann", "shares") == "1" and bench.figures("bob", "shares") == "3"
  bench.flood(["ann", "bob"], 1_600_000, period: 500, burst: 1)
  expect (bench.airtime("bob") - 1_200_000).abs() <= 8_000
  expect (bench.airtime("ann") - 400_000).abs() <= 8_000
}

test "a packet that's partly sent when shares change arrives as it would have" {
  var bench = Bench([customers(["bob"])])
  bench.send("bob", download, "d", 9_960)
  bench.run_until(1_000)
  bench.set_shares("bob", 5)
  bench.run_until(10_300)
  expect bench.arrivals == [Arrival { label: "d", to: :home, size: 9_960, time: 10_300 }]
  expect bench.airtime("bob") == 10_300
}

test "a full backlog outlasts a cut in shares" {
  var bench = Bench([customers(["bob"], shares: 4)])
  expect bench.figures("bob", "shares") == "4"
  bench.send_all("bob", download, numbered("d", 100))
  bench.run_until(500)
  bench.set_shares("bob", 1)
  bench.run_until(second)
  expect bench.labels("") == numbered("d", 100)
  expect bench.times("").last() == 102_700 and bench.figures("bob", "dropped") == "0"
}

test "shares win nothing from a rival antenna" {
  var bench = Bench(apart(["ann", "bob"]), rivals: [(0, 1)]), leads: List<Int> = [0]
  bench.set_shares("bob", 100)
  for _ in 0..3_000 {
    bench.flood(["ann", "bob"], 1_000, period: 500, burst: 1)
    leads.push(bench.airtime("bob") - bench.airtime("ann"))
  }

  expect leads.max() is some(most) and leads.min() is some(least) and most - least <= 40_000
  expect percents_on_air(bench.tower) == [150, 150]
}

// At 400,000 kbit/s a turn is 200 kB. So with four times Bob's shares, Ann's backlog has room for
// 1,000 packets, and with equal shares for 400. The first of these 1,000 is on the air.
fn with_room_for_four_turns() -> Bench {
  var bench = Bench([customers(["ann"], 400_000, shares: 4) + customers(["bob"], 100)])
  bench.send_all("ann", download, numbered("d", 1_000))
  bench
}

fn make_shares_equal(edit bench: Bench) {
  if each(true, false) { bench.set_shares("ann", 1) } else { bench.set_shares("bob", 4) }
}

test "a backlog that a change of shares leaves too full keeps all it has, and takes no more" {
  var bench = with_room_for_four_turns()
  make_shares_equal(edit bench)
  bench.run_until(120)  // The first bundle ends, which makes room for one at four turns.
  bench.send("ann", download, "later")
  bench.link("ann", Link { kbps: each(400_000, 400_001) })
  bench.run_until(second)
  expect bench.labels("") == numbered("d", 1_000) and bench.times("")[0] == 120
  expect bench.figures("ann", "dropped") == "1"
}

test "a fade trims by the new shares if it comes after the change, and not if it came before" {
  var bench = with_room_for_four_turns()
  is_fade_first = each(true, false)
  if is_fade_first { bench.link("ann", Link { kbps: 300_000 }) }
  make_shares_equal(edit bench)
  if not is_fade_first { bench.link("ann", Link { kbps: 300_000 }) }

  // A turn is now 150 kB, and the packet that's on the air needs no room.
  kept = if is_fade_first { 751 } else { 301 }
  bench.run_until(second)
  expect bench.labels("") == numbered("d", kept)
  expect bench.figures("ann", "dropped") == "{1_000 - kept}"
}

test "a backlog gains room at once with more shares, or when a neighbor has fewer" {
  var bench = Bench([customers(["ann"], 400_000, shares: 4) + customers(["bob"], 100, shares: 4)])
  bench.send_all("ann", download, numbered("d", 401))
  expect bench.figures("ann", "dropped") == "1"
  if each(true, false) { bench.set_shares("ann", 16) } else { bench.set_shares("bob", 1) }
  bench.send_all("ann", download, numbered("d", 601))
  expect bench.figures("ann", "dropped") == "2"
}
