import ./plan { CustomerPlan }
import ./radio { Kbps }

// At 8,000 kbit/s a byte takes a microsecond, and with its overhead this is 1,000 bytes.
const kilobyte: Text = "x".repeat(960)

fn antenna_with(speeds: [Kbps]) -> Antenna {
  customers = speeds.map(kbps => CustomerPlan { name: "at-{kbps}", aligned_kbps: kbps })
  Antenna(AntennaPlan { name: "north", customers })
}

// Sends one bundle, and returns how long it took and how many packets arrived.
fn Antenna.send(edit self, room: Int = 8_000, is_lost: Bool = false) -> (Int, Size) {
  expect @is_waiting()
  @start_bundle(room)
  bundle = @on_air else panic("a bundle has just started")
  (bundle.ends, @finish_bundle(is_lost).size)
}

test "packets in one bundle pay its overhead once" {
  var antenna = antenna_with([8_000])
  for _ in 0..3 { antenna.accept(0, :ordinary(:home), kilobyte) }

  expect antenna.send() == (3_100, 3)
  expect not antenna.is_waiting()
}

test "a slow customer's packet is cut up, so that a neighbor needn't wait for all of it" {
  var antenna = antenna_with([800, 8_000])
  for seat in 0..2 { antenna.accept(seat, :ordinary(:home), kilobyte) }

  expect antenna.send() == (4_000, 0)
  expect antenna.send() == (1_100, 1)
  expect antenna.send() == (4_000, 0)
  expect antenna.send() == (2_300, 1)
}

test "a retry is charged, and goes at the link's new speed" {
  var antenna = antenna_with([8_000, 8_000])
  antenna.accept(1, :ordinary(:network), kilobyte)
  expect antenna.send(is_lost: true) == (1_100, 0)
  antenna.set_link(1, Link { kbps: 4_000 })
  expect antenna.send() == (2_100, 1)
  expect antenna.rota.seats.map(seat => seat.airtime) == [0, 3_200]
}

test "a turn that doesn't fit goes on in the next bundle" {
  (room, first, second) = each((400, 400, 3_600), (3_800, 3_800, 200), (3_999, 3_800, 200))
  var antenna = antenna_with([8_000])
  for _ in 0..10 { antenna.accept(0, :ordinary(:home), kilobyte) }

  expect antenna.send(room).0 == first
  expect antenna.send().0 == second
}

test "a download doesn't stall an upload" {
  var antenna = antenna_with([8_000]), sides = List<Side>()
  for _ in 0..20 {
    for to in Side.all { antenna.accept(0, :ordinary(to), kilobyte) }
  }

  for _ in 0..4 {
    antenna.start_bundle(8_000)
    sides.push(antenna.finish_bundle(false)[0].to)
  }

  expect sides == [:network, :home, :network, :home]
}
