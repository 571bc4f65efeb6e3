// Urgent packets beside ordinary ones, with exact times on the tower's clock.
import random
import ./antenna { Bundle }
import ./bench { Arrival, Bench, call, customers, download, numbered, second }
import ./customer { Lane, Side }
import ./radio { Kbps, Link }
import ./rota { Shares }

test "an urgent packet passes a full download, in either direction" {
  to = each(Side.all)
  var bench = Bench([customers(["bob"])])
  bench.send_all("bob", download, numbered("d", 150))
  bench.run_until(500)
  bench.send("bob", :urgent(to), "u", 160)
  bench.run_until(second)
  expect bench.heard("u") == [Arrival { label: "u", to, size: 160, time: 1_400 }]
  expect bench.times("d")[..3] == [1_100, 4_000, 4_000]
  expect bench.labels("d") == numbered("d", 100)
  expect bench.figures("bob", "bytes dropped urgent late") == "96160 50 1 0"
}

test "an urgent packet passes one that's partly sent, which then carries on" {
  var bench = Bench([customers(["bob"])])
  bench.send("bob", download, "d", 9_960)
  bench.run_until(1_000)
  bench.send("bob", call, "u", 160)
  bench.run_until(second)
  expect bench.times("u") == [4_300]
  expect bench.heard("d") == [Arrival { label: "d", to: :home, size: 9_960, time: 10_600 }]
  expect bench.figures("bob", "airtime_s") == "0.010600"
}

test "a fade trims each kind separately" {
  var bench = Bench([customers(["ann", "bob"], 40_000)])
  bench.send_all("ann", download, numbered("a", 10))
  bench.send_all("bob", download, numbered("d", 10))
  bench.send_all("bob", call, numbered("u", 10))
  bench.run_until(100)
  bench.link("bob", Link { kbps: 200 })
  expect bench.figures("bob", "dropped late") == "14 0"
  bench.run_until(150)
  bench.link("bob", Link { kbps: 40_000 })
  bench.run_until(second)
  expect bench.labels("u") == numbered("u", 3) and bench.times("u") == [2_900, 2_900, 2_900]
  expect bench.labels("d") == numbered("d", 3) and bench.times("d") == [3_600, 3_600, 3_600]
  expect bench.labels("a") == numbered("a", 10)
}

fn lengths(bundles: [Bundle]) -> List<Int> { bundles.map(bundle => bundle.ends - bundle.starts) }

test "a flood of urgent packets leaves ordinary ones a millisecond, and takes nothing from Ann" {
  var bench = Bench([customers(["ann", "bob"])])
  for tick in 1..=2_000 {
    bench.send("ann", download, "a")
    bench.send("bob", call, "u")
    bench.send("bob", :ordinary(:network), "d")
    bench.run_until(tick * 500)
  }

  bobs = bench.bundles.filter(bundle => bundle.seat == 1 and bundle.ends > 20_000)
  expect bobs.size >= 244
  for turn in bobs.chunks(2) {
    expect turn.map(bundle => (bundle.load.lane, Int(bundle.load.bytes)))
      == [(call, 2_900), (:ordinary(:network), 900)]
    expect lengths(turn) == [3_000, 1_000]
  }

  var lead = 0, least = 0, most = 0
  for bundle in bench.bundles {
    lead += (bundle.ends - bundle.starts) * if bundle.seat == 1 { 1 } else { -1 }
    least = min(least, lead)
    most = max(most, lead)
  }

  expect most - least <= 4_000
}

test "each kind counts its own failures" {
  var bench = Bench([customers(["bob"])])
  bench.link("bob", Link { kbps: 8_000, loss: 100 })
  bench.send("bob", download, "d")
  bench.run_until(500)
  bench.send("bob", call, "u", 160)
  bench.run_until(4_500)
  bench.link("bob", Link { kbps: 8_000 })
  bench.run_until(4_599)
  expect bench.figures("bob", "dropped") == "0"
  bench.run_until(4_600)
  expect bench.figures("bob", "dropped") == "1"
  bench.run_until(second)
  expect lengths(bench.bundles) == [1_100, 300, 300, 300, 300, 300, 300, 1_100, 300, 300, 1_100]
  expect bench.times("u").is_empty() and bench.times("d") == [5_700]
  expect bench.figures("bob", "airtime_s failed_s dropped urgent late") == "0.005700 0.004600 1 0 0"
}

test "an urgent bundle needs 200 µs of the first 3 ms, and one kind alone has the whole turn" {
  (first_size, later_size, expected): (Size, Size, List<Int>) = each(
    (2_660, 2_000, [2_800, 200, 1_000]),
    (2_661, 2_000, [2_801, 1_199]),
    (2_661, 60, [2_801, 200, 999]),  // The ordinary packet is soon sent.
    (60, 2_000, [200, 2_800, 1_000]),
  )
  var bench = Bench([customers(["bob"])])
  bench.send("bob", download, "d", first_size)
  bench.send("bob", download, "d", later_size)
  bench.send("bob", call, "u", 9_960)
  bench.run_until(4_000)
  expect lengths(bench.bundles) == expected
}

test "an urgent bundle isn't padded to the 3 ms mark" {
  var bench = Bench([customers(["bob"])])
  bench.send("bob", download, "d", 60)
  bench.send("bob", download, "d", 9_960)
  bench.send("bob", call, "u", 2_610)
  bench.run_until(4_000)
  expect lengths(bench.bundles) == [200, 2_750, 1_050] and bench.times("u") == [2_950]
}

test "a call gets through beside its own household's download, on a crowded tower" {
  names = numbered("c", 20)
  rivals: List<Text> = each([], ["rival"])
  var bench = Bench([customers(names, 20_000), customers(rivals, 20_000)], rivals: [(0, 1)])
  for tick in 0..260 {
    // Each is offered twice their share.
    for name in names {
      for _ in 0..5 { bench.send(name, download, "d") }
    }

    for name in rivals {
      for _ in 0..50 { bench.send(name, download, "d") }
    }

    if tick < 250 {
      for to in Side.all {
        bench.send("c07", :urgent(to), "u{(tick + 1).zero_pad(2)}", 160)
      }
    }

    bench.run_until((tick + 1) * 20_000)
  }

  for to in Side.all {
    heard = bench.heard("u").filter(each => each.to == to)
    expect heard.map(each => each.label) == numbered("u", 250)
    for tick, arrival in heard {
      expect arrival.time - tick * 20_000 <= if rivals.is_empty() { 85_000 } else { 204_000 }
    }
  }

  expect bench.figures("c07", "urgent late") == "500 0"
}

// At 100 kbit/s a turn carries 48 bytes, so 2,360 bytes and their overhead take 50 turns.
test "an urgent packet may arrive at exactly 200 ms" {
  var bench = Bench([customers(["bob"], 100)])
  bench.send("bob", call, "u", 2_360)
  bench.run_until(second)
  expect bench.times("u") == [200_000]
  expect bench.figures("bob", "dropped urgent late") == "0 1 0"
}

test "one that's a byte short of arriving then is late, and has no more airtime" {
  var bench = Bench([customers(["bob"], 100)])
  bench.send("bob", call, "u", 2_361)
  bench.run_until(300_000)
  expect bench.arrivals.is_empty()
  expect bench.figures("bob", "saving_s airtime_s bytes dropped urgent late")
    == "0.000000 0.200000 0 1 0 1"
  bench.send("bob", call, "u", 8)
  bench.run_until(second)
  expect bench.times("u") == [304_000]
}

test "lateness waits for a bundle that's on the air" {
  var bench = Bench([customers(["bob"], 100)])
  bench.send("bob", download, "d", 8)
  bench.run_until(1_000)
  bench.send("bob", call, "u", 2_360)
  bench.run_until(second)
  expect bench.times("u") == [204_000]
  expect bench.figures("bob", "dropped urgent late") == "0 1 0"
}

// The last of 60 customers gets a packet at 1 ms, when all the others have much to send.
fn behind_59_neighbors(lane: Lane) -> Bench {
  var bench = Bench([customers(numbered("c", 60))])
  for name in numbered("c", 59) { bench.send(name, download, "d", 9_960) }

  bench.run_until(1_000)
  bench.send("c60", lane, "u", 160)
  bench
}

test "an urgent packet is late at 200 ms, even in the middle of a neighbor's bundle" {
  var bench = behind_59_neighbors(call)
  bench.run_until(200_999)
  expect bench.figures("c60", "dropped late") == "0 0"
  bench.run_until(201_000)
  expect bench.figures("c60", "dropped late") == "1 1"
  bench.run_until(second)
  expect bench.times("u").is_empty() and bench.figures("c60", "airtime_s") == "0.000000"
}

test "an ordinary packet is never late" {
  var bench = behind_59_neighbors(download)
  bench.run_until(second)
  expect bench.times("u") == [236_300]
}

test "a late packet makes room before its backlog is trimmed" {
  var bench = Bench([customers(["bob"], 100)])
  bench.send("bob", call, "stale", 9_960)
  bench.run_until(197_000)

  // The backlog has room at the higher speed, but at the lower only once the first has gone.
  bench.link("bob", Link { kbps: 8_000 })
  bench.send("bob", call, "u", 8)
  bench.link("bob", Link { kbps: 100 })
  bench.run_until(second)
  expect bench.arrivals.map(each => (each.label[..], each.time)) == [("u", 204_000)]
}

// At 800 kbit/s a bundle holds 390 bytes, which is three packets of 90.
test "behind a packet that's late when partly sent, just the newest that fit in a bundle stay" {
  (size, kept, figures): (Size, List<Text>, Text) =
    each((90, ["u03", "u04", "u05"], "3 3 3"), (91, ["u04", "u05"], "4 2 4"), (351, [], "6 0 6"))
  var bench = Bench([customers(["bob"], 800)])
  bench.send("bob", call, "stale", 20_000)
  bench.run_until(190_000)
  bench.send_all("bob", call, numbered("u", 5), size)
  bench.run_until(199_999)
  expect bench.figures("bob", "late") == "0"
  bench.run_until(second)
  expect bench.labels("") == kept
  expect bench.figures("bob", "dropped urgent late") == figures
}

test "the bundle's worth that stays goes by the link's speed at that moment" {
  var bench = Bench([customers(["bob"], 800)])
  bench.send("bob", call, "stale", 20_000)
  bench.run_until(190_000)
  bench.send_all("bob", call, numbered("u", 5), 90)
  bench.run_until(197_000)
  bench.link("bob", Link { kbps: 400 })
  bench.run_until(second)
  expect bench.labels("") == ["u05"] and bench.times("") == [202_700]
  expect bench.figures("bob", "airtime_s bytes dropped urgent late") == "0.202700 90 5 1 5"
}

test "a packet that's late before any of it is sent takes no others with it" {
  var bench = behind_59_neighbors(call)
  bench.run_until(100_000)
  bench.send_all("c60", call, numbered("v", 5))
  bench.run_until(236_000)
  expect bench.figures("c60", "late") == "1"
  bench.run_until(240_000)
  expect bench.labels("v") == numbered("v", 3)
}

test "a late packet's failures don't count against the next" {
  var bench = Bench([customers(["bob"], 100)])
  bench.send("bob", call, "stale", 9_960)
  bench.run_until(171_000)
  bench.link("bob", Link { kbps: 100, loss: 100 })

  // Seven bundles of each packet fail.
  bench.run_until(200_000)
  bench.send("bob", call, "u", 8)
  bench.run_until(227_000)
  bench.link("bob", Link { kbps: 100 })
  bench.run_until(second)
  expect bench.times("u") == [232_000]
  expect bench.figures("bob", "failed_s dropped late") == "0.056000 1 1"
}

test "it makes no difference how seldom the clock is run" {
  var prompt = Bench([customers(["ann", "bob"], 200), customers(["cy"], 200)], rivals: [(0, 1)])
  for tick in 1..=10 {
    for name in ["ann", "bob", "cy"] { prompt.send(name, call, "u", 220) }

    prompt.send("bob", download, "d", 150)
    prompt.run_until(tick * 7_000)
  }

  var seldom = copy prompt
  arrived = seldom.tower.advance_to(second).size + seldom.arrivals.size
  while prompt.tower.now < second { prompt.run_for(100) }

  expect arrived == prompt.arrivals.size and arrived < 40
  for name in ["ann", "bob", "cy"] {
    columns = "airtime_s dropped urgent late"
    expect seldom.figures(name, columns) == prompt.figures(name, columns)
  }
}

test "realigning a dish clears neither its urgent packets nor its late ones" {
  var bench = Bench([customers(["bob"], 100)])
  for size in [8, 9_960] { bench.send("bob", :urgent(each(Side.all)), "u", size) }

  bench.run_until(second)
  bench.realign("bob")
  expect bench.figures("bob", "dropped urgent late") == "1 1 1"
}

const beat = 20_000  // the time between a call's packets

// How one packet of a call fared.
data Heard { sent: Int, arrived: Int }

// Bob is rushed 500 packets of 172 bytes, while each neighbor is offered twice what their share
// could carry, or more. Each packet of the call has arrived or been dropped when this returns.
fn Bench.call_bob(edit self, neighbors: [Text]) -> List<Heard> {
  for tick in 0..511 {
    if tick < 500 { @send("bob", call, "u{@tower.now}", 172) }
    @flood(neighbors, beat, period: beat, burst: 4.ceil_div(neighbors.size), size: 9_960)
  }

  @heard_of_call()
}

// The label of a call's packet says when it was sent.
fn Bench.heard_of_call(self) -> List<Heard> {
  @heard("u").map(each => Heard { sent: each.label[1..].to_int() else never, arrived: each.time })
}

// The longest time in which nothing arrived, of a call that began at `start` and ended at `end`.
fn longest_silence(heard: [Heard], start: Int, end: Int) -> Int {
  times = [start] + heard.map(each => each.arrived) + [end]
  List.filled_by(times.size - 1, index => times[index + 1] - times[index]).max() else never
}

test "a call that needs more than its share loses some packets, and doesn't go silent" {
  (count, kbps, fewest): (Size, Kbps, Int) = each((2, 200, 330), (9, 400, 150))
  neighbors = numbered("c", count)
  var bench = Bench([customers(neighbors + ["bob"])])
  bench.link("bob", Link { kbps })
  heard = bench.call_bob(neighbors)
  expect heard.size >= fewest and heard.map(each => each.sent).is_sorted()
  expect heard.all(each => each.arrived - each.sent <= 204_000)
  expect longest_silence(heard, 0, 10 * second) <= 500_000

  lost = 500 - heard.size
  expect bench.figures("bob", "urgent dropped late") == "{heard.size} {lost} {lost}"
  for name in neighbors { expect bench.airtime("bob") <= bench.airtime(name) + 8_000 }
}

test "a call that just fits in its share loses nothing" {
  neighbors = numbered("c", 2)
  var bench = Bench([customers(neighbors + ["bob"])])
  bench.link("bob", Link { kbps: 270 })
  expect bench.call_bob(neighbors).size == 500
  expect bench.figures("bob", "urgent dropped late") == "500 0 0"
}

// The most airtime that one of these seats gained on another, over any stretch of these bundles.
fn greatest_lead(bundles: [Bundle], seats: Size) -> Int {
  // How far each seat has gained on each other one, since it was furthest behind them.
  var leads = List.filled(seats, List.filled(seats, 0)), greatest = 0
  for Bundle { seat, starts, ends, .. } in bundles.filter(bundle => bundle.seat < seats) {
    for other in 0..seats {
      if other == seat { continue }
      leads[seat][other] += ends - starts
      leads[other][seat] = max(leads[other][seat] - (ends - starts), 0)
      greatest = max(greatest, leads[seat][other])
    }
  }

  greatest
}

test "a bigger plan shortens a call's wait among 60 busy neighbors" {
  (in_file, later, fewest, longest): (Shares, Shares, Int, Int) =
    each((3, 3, 500, 100_000), (1, 100, 500, 20_000), (1, 1, 400, 204_000))
  neighbors = numbered("c", 60)
  var bench = Bench([customers(neighbors) + customers(["bob"], shares: in_file)])
  bench.flood(neighbors, second, period: beat, burst: 1, size: 9_960)
  bench.set_shares("bob", later)
  bench.flood(neighbors, second, period: beat, burst: 1, size: 9_960)
  heard = bench.call_bob(neighbors)
  expect heard.size >= fewest
  expect heard.all(each => each.arrived - each.sent <= longest)
  expect greatest_lead(bench.bundles, seats: 60) <= 4_000
}

// Bob's link, and all that competes with his call.
data Weather { kbps: Kbps, neighbors: Size, rivals: Size, other_lanes: List<Lane> }

const call_length = 3 * second

// Bob is sent a packet of this size at every `period`th beat. Returns those that arrive.
fn Weather.carry(self, lane: Lane, size: Size, period: Int) -> List<Heard> {
  (neighbors, rivals) = (numbered("c", @neighbors), numbered("r", @rivals))
  var bench = Bench([customers(neighbors + ["bob"], 100), customers(rivals, 100)], rivals: [(0, 1)])
  bench.link("bob", Link { kbps: @kbps })

  // One large packet keeps a slow customer busy for over five seconds.
  for name in neighbors + rivals { bench.send(name, download, "d", 65_000) }
  for tick in 0..call_length / beat {
    for other in @other_lanes { bench.send("bob", other, "d", size) }
    if tick % period == 0 { bench.send("bob", lane, "u{tick * beat}", size) }
    bench.run_until((tick + 1) * beat)
  }

  bench.heard_of_call()
}

// Packets that are rushed 260 ms apart are each alone in their backlog, and twelve are sent.
fn Weather.is_quick_alone(self, size: Size) -> Bool {
  @carry(call, size, period: 13).count(each => each.arrived - each.sent <= 100_000) == 12
}

test "no call goes silent whose packets could each cross within 100 ms alone" (seed: u32) {
  var rng = random.new(seed)
  other_lanes: List<Lane> = [:urgent(:network), :ordinary(:network)]
  weather = Weather {
    kbps: rng.between(100, 100 << rng.between(1, 6)),
    neighbors: rng.below(1 << rng.between(0, 5)),
    rivals: rng.below(2),
    other_lanes: other_lanes.filter(_ => rng.chance(0.3)),
  }

  // The call needs from a little under Bob's share of the antenna to several times that.
  share = weather.kbps * beat / 8_000 / (weather.neighbors + 1)
  var size = share * rng.between(80, 125 << rng.between(0, 3)) / 100
  while size >= 8 and not weather.is_quick_alone(size) { size = size * 4 / 5 }
  if size < 8 { return }

  heard = weather.carry(call, size, period: 1)
  expect longest_silence(heard, 0, call_length) <= 500_000

  // It loses roughly the part that doesn't fit, and so never gets far less through than `send`.
  if weather.other_lanes.is_empty() {
    expect 2 * heard.size >= weather.carry(download, size, period: 1).size
  }
}
