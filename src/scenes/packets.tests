// What arrives, when it does, and what becomes of a packet that can't be passed on.
import random
import tasks
import server/scenarios { wait, write_bytes }
import ../bench { numbered }
import ../main { callers, with_antennas, with_server }
import ../pages { figure, figures }
import ./client { Client, get_ticket, join, say_at_once, send }

with scenarios

test "a packet reaches its sender's partner, byte for byte, and nobody else" {
  with_server(() => {
    (from, to) = each(("ann/home", "ann/network"), ("ann/network", "ann/home"))
    packet: List<u8> = each([], [0, 255, ' ', '\n'], List.filled(65_469, u8(200)))
    clients = callers.map(name => join(name))
    sender = clients.first_where(client => client.name == from) else panic("everyone has joined")
    verb = each(" send ", " rush ")
    expect write_bytes(from, concat([sender.ticket, verb, packet]), 100ms).bytes().is_empty()
    expect write_bytes(to, "", 100ms).bytes() == concat(["packet ", packet])
    for client in clients { expect client.receive() == "" }
  })
}

test "customers who send at once each reach their own partner" {
  with_server(() => {
    clients = callers[..6].map(name => join(name))
    heard = simulate(only: [], () => tasks.map(clients, client => client.say("send {client.name}")))
    for index, text in heard { expect text == "packet {callers[index ^ 1]}" }
  })
}

test "a packet takes as long as the link's speed says" {
  with_server(() => {
    home = join("ann/home")
    network = join("ann/network")
    expect join("pat/operator").say("link ann 100 0\n") == "ok\n"

    asked = Clock.monotonic()
    expect home.say("hello") == "ok\n"
    network_delay = Clock.monotonic() - asked

    // A bundle holds 48 bytes at this speed, so these take 250 whole turns, which is a second.
    packet = "x".repeat(11_960)
    since = Clock.monotonic()
    expect network.say("send {packet}") == ""
    expect home.receive(2s) == "packet {packet}"
    expect Clock.monotonic() - since - network_delay == 1s
  })
}

test "both ends of a call pass the household's traffic, and the report counts them" {
  with_antennas([["bob"]], 100, () => {
    ends = [join("bob/home"), join("bob/network")]

    // Each of these needs over 400 ms of air.
    packet = "x".repeat(5_000)
    expect say_at_once(ends.map(end => (end, "send {packet}"))) == ""
    expect say_at_once(ends.map(end => (end, "rush {end.name}")))
      == "packet bob/network" + "packet bob/home"
    for end in ends { expect end.receive_all() == ["packet {packet}"] }

    report = join("pat/operator").say("report")
    expect figures(report, "bob", "bytes dropped urgent late shares") == "10019 0 2 0 1"
  })
}

test "a rushed packet that's late reaches nobody, and is counted" {
  with_antennas([["bob"]], 100, () => {
    (home, network) = (join("bob/home"), join("bob/network"))

    // Its time runs from when it's taken, however long the relay was idle before.
    wait(10s)
    (size, expected) = each((2_360, "2360 0 1 0 1"), (2_361, "0 1 0 1 1"))
    packet = "x".repeat(size)
    expect network.say("rush {packet}") == ""
    expect home.receive(1s) == if size == 2_360 { "packet {packet}" } else { "" }
    report = join("pat/operator").say("report")
    expect figures(report, "bob", "bytes dropped urgent late shares") == expected
  })
}

test "a packet for a partner who isn't here is refused" {
  with_server(() => {
    match each("never came", "never used the ticket", "left", "went silent") {
      "never came" => {}
      "never used the ticket" => _ = get_ticket("ann/home", "ann/home")
      "left" => expect join("ann/home").say("leave") == "ok\n"
      else => {
        _ = join("ann/home")
        wait(5m)
      }
    }

    expect join("ann/network").say(each("send hi", "rush hello")) == "error no-partner\n"
    expect send("ann/home", "") == ""
  })
}

test "a packet whose receiver leaves is charged, and reaches nobody" {
  with_server(() => {
    pat = join("pat/operator")
    home = join("ann/home")
    network = join("ann/network")
    expect pat.say("link ann 100 0") == "ok\n"
    expect network.say("send {"x".repeat(11_960)}") == ""
    expect home.say("leave") == "ok\n"
    wait(2s)
    for client in [pat, home, network] { expect client.receive() == "" }

    expect figure(pat.say("report"), "ann", "airtime_s") == 1_000_000
  })
}

test "a rushed packet whose receiver leaves still counts as carried" {
  with_antennas([["bob"]], 8_000, () => {
    (pat, home, network) = (join("pat/operator"), join("bob/home"), join("bob/network"))
    expect pat.say("link bob 100 0") == "ok\n"
    replies = tasks.all(
      () => network.say("rush {"x".repeat(920)}"),
      () => {
        wait(10ms)
        home.say("leave")
      },
    )

    expect replies == ("", "ok\n")
    for client in [pat, home, network] { expect client.receive_all().is_empty() }

    expect figures(pat.say("report"), "bob", "saving_s airtime_s bytes dropped urgent late")
      == "0.075840 0.080000 920 0 1 0"
  })
}

test "a customer loses nothing when someone else's receiver leaves" {
  antennas: List<List<Text>> = each([["bob"], ["ann"]], [["ann"], ["bob"]])
  with_antennas(antennas, 1_000, () => {
    (ann, bob) = (join("ann/home"), join("bob/home"))
    senders = [join("ann/network"), join("bob/network")]

    // Each packet fills one bundle, so Ann's bundles and Bob's end together.
    packets = List.filled_by(20, n => "{n}".pad_end(447))
    sends = packets.flat_map(packet => senders.map(sender => (sender, "send {packet}")))
    expect say_at_once(sends + [(bob, "leave")]) == "ok\n"
    expect ann.receive_all() == packets.map(packet => "packet {packet}")
    expect bob.receive_all().is_empty()

    report = join("pat/operator").say("report")
    expect figure(report, "ann", "dropped") == 0
    expect figure(report, "bob", "airtime_s") == 80_000
  })
}

test "whoever leaves, each packet for the others arrives or is counted as dropped" (seed: u32) {
  var rng = random.new(seed)
  names = numbered("c", rng.between(2, 6))
  antennas = names.chunks(rng.between(1, 2)).map(chunk => copy chunk)
  with_antennas(antennas, 1_000, () => {
    var sends = List<(Client, Text)>(), leaves = List<(Client, Text)>()
    var stayers = List<(Text, Client, List<Text>)>()
    for name in names {
      ends = [join("{name}/home"), join("{name}/network")]
      to = rng.below(2)

      // A bundle holds one of these or many, and there may be too many for the backlog.
      size = if rng.chance(0.5) { 447 } else { rng.between(2, 447) }
      packets = List.filled_by(rng.between(1, 40), n => "{n}".pad_end(size))
      for packet in packets { sends.push((ends[1 - to], "send {packet}")) }

      if rng.chance(0.4) {
        leaves.push((ends[to], "leave"))
      } else {
        stayers.push((name, ends[to], packets))
      }
    }

    expect say_at_once(sends + leaves) == "ok\n".repeat(leaves.size)
    report = join("pat/operator").say("report")
    for (name, receiver, packets) in stayers {
      dropped = figure(report, name, "dropped")
      kept = packets[..packets.size - dropped]
      expect receiver.receive_all() == kept.map(packet => "packet {packet}")
    }
  })
}

test "a packet that the system refuses to send on is counted as dropped" {
  (verb, urgent) = each(("rush", "10"), ("send", "0"))
  with_antennas([["bob"]], 8_000, () => {
    (pat, home, network) = (join("pat/operator"), join("bob/home"), join("bob/network"))
    packets = List.filled_by(10, index => "{index + 1}".pad_end(100))
    for index, packet in packets {
      if 3 <= index + 1 <= 6 { Udp.reply.answer_next(:refused) }
      expect write_bytes(network.name, "{network.ticket} {verb} {packet}", 50ms).bytes().is_empty()
    }

    expect home.receive_all() == (packets[..2] + packets[6..]).map(packet => "packet {packet}")
    report = pat.say("report")
    expect figure(report, "bob", "airtime_s") == 2_400
    expect figures(report, "bob", "bytes dropped urgent late shares") == "1000 4 {urgent} 0 1"
  })
}

test "an empty packet that the system refuses is dropped, and a neighbor's then arrives" {
  with_antennas([["ann", "bob"]], 8_000, () => {
    (ann, bob) = (join("ann/home"), join("bob/home"))
    senders = [join("bob/network"), join("ann/network")]
    Udp.reply.answer_next(:refused)
    for sender in senders { expect sender.say("rush ") == "" }

    expect ann.receive_all() == ["packet "] and bob.receive_all().is_empty()
    report = join("pat/operator").say("report")
    expect figures(report, "bob", "airtime_s bytes dropped urgent late") == "0.000140 0 1 1 0"
    expect figures(report, "ann", "airtime_s bytes dropped urgent late") == "0.000140 0 0 1 0"
  })
}

test "a reply that the system refuses to send counts nowhere" {
  with_antennas([["bob"]], 8_000, () => {
    (pat, home) = (join("pat/operator"), join("bob/home"))
    before = pat.say("report")
    Udp.reply.answer_next(:refused)
    expect home.say(each("hello", "send nobody is there")) == ""
    expect pat.say("report") == before
  })
}
