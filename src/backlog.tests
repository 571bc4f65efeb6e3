const fast: Kbps = 1_000_000

fn backlog_of(packets: [Str]) -> Backlog {
  var backlog = Backlog()
  for packet in packets { expect backlog.add(packet, now: 0, fast, turns: 1) }

  backlog
}

fn texts(packets: [Packet]) -> List<Text> { packets.map(packet => packet.bytes.utf8_lossy()) }

test "a packet comes out with its last byte" {
  var backlog = backlog_of(["one", "", "three"])
  expect backlog.unsent == 43 + 40 + 45
  expect backlog.succeed(42).is_empty()
  expect texts(backlog.succeed(42)) == ["one", ""]
  expect texts(backlog.succeed(44)) == ["three"]
  expect backlog.is_empty()
}

test "packets come out whole and in order, however bundles cut them" (
  packets: List<List<u8>>,
  cuts: List<u8>,
) {
  var backlog = Backlog(), arrived = List<Packet>()
  for packet in packets { expect backlog.add(packet, now: 0, fast, turns: 1) }
  for cut in cuts {
    arrived.append(backlog.succeed(min(Int(cut), backlog.unsent)))
  }

  arrived.append(backlog.succeed(backlog.unsent))
  expect arrived.map(packet => packet.bytes) == packets
}

test "a success starts the count of attempts again" {
  var backlog = backlog_of(["one", "two"])
  for packet in ["one", "two"] {
    for _ in 0..7 { expect backlog.miss(43) == 0 }

    expect texts(backlog.succeed(43)) == [packet]
  }
}

test "the eighth failure drops the bundle's packets, even one that it only began" {
  bytes = each(44, 86)
  var backlog = backlog_of(["one", "two", "three"])
  for _ in 0..7 { expect backlog.miss(bytes) == 0 }

  expect backlog.miss(bytes) == 2
  expect texts(backlog.succeed(45)) == ["three"]
  expect backlog.is_empty()
}

test "a backlog holds a tenth of a second of airtime, up to 256 KiB or what its turns need" {
  (kbps, turns, room) = each(
    (100, 1, 2),
    (8_000, 1, 100),
    (8_000, 100, 100),
    (200_000, 1, 263),
    (500_000, 1, 500),
    (500_000, 3, 1_000),
    (500_000, 100, 6_250),
    (10_000_000, 1, 10_000),
  )
  var backlog = Backlog()
  for _ in 0..room { expect backlog.add("x".repeat(960), now: 0, kbps, turns) }

  expect not backlog.add("", now: 0, kbps, turns)
}
