// These tests run the real main on a simulated network and clock.
import random { Rng }
import tasks
import server/scenarios {
  checkpoint, run_command, send_sigterm, start, udp_connect_to, wait, write_bytes,
}
import ./bench { numbered }
import ./pages { figure, figures, listed_in }

with scenarios

const server_port: net.Port = 8090
const arguments = "--listen 127.0.0.1:8090 --tower tower.json --tokens tokens"
const tower_json = """
  \{"antennas": [
    \{"name": "north", "interferes_with": ["east"], "customers": [
      \{"name": "ann", "aligned_kbps": 50000},
      \{"name": "bob", "aligned_kbps": 40000}]},
    \{"name": "east", "customers": [\{"name": "cy", "aligned_kbps": 5000, "shares": 2}]}]}
  """

const callers: List<Text> = [
  "ann/home", "ann/network", "bob/home", "bob/network", "cy/home", "cy/network", "pat/operator",
]

fn token_of(caller: Str) -> Text { "the-secret-of-{caller}" }

fn tokens_for(names: [Text]) -> Text { names.map(name => "{name} 0 {token_of(name)}\n").join("") }

fn with_server(scenario: fn()) { with_tokens(tokens_for(callers), scenario) }

fn with_tokens(tokens: Str, scenario: fn()) { with_files(tower_json, tokens, scenario) }

fn with_files(tower: Str, tokens: Str, scenario: fn()) {
  scenarios.run(
    main,
    settings: arguments.words().list(),
    files: [("tower.json", tower), ("tokens", tokens)],
    scenario,
  )
}

fn expect_refusal_to_start(tower: Str, tokens: Str, reason: Str) {
  scenarios.run(main, autostart: false, files: [("tower.json", tower), ("tokens", tokens)], () => {
    result = run_command(arguments)
    expect result.exit_code == 2
    expect result.stderr.contains(reason)
  })
}

// Sends a datagram from the named socket, and returns the next one that arrives there, if any.
fn send(socket: Str, datagram: Str) -> Text {
  udp_connect_to(socket, server_port)
  write_bytes(socket, datagram, 100ms).bytes().utf8_lossy()
}

fn get_ticket(socket: Str, caller: Str) -> Text {
  reply = send(socket, "join {token_of(caller)}\n")
  (reply.strip_prefix("ticket ") else panic("no ticket in {reply}")).trim()
}

// A caller who has joined. `name` is their socket's, which is their own unless they share one.
data Client { name: Text, ticket: Text }

fn Client.say(self, command: Str) -> Text { send(@name, "{@ticket} {command}") }

fn Client.receive(self, limit: Duration = 100ms) -> Text {
  write_bytes(@name, "", limit).bytes().utf8_lossy()
}

// Everything that arrives until there's a lull.
fn Client.receive_all(self) -> List<Text> {
  var heard = List<Text>()
  loop {
    datagram = @receive(1s)
    if datagram.is_empty() { return heard }
    heard.push(datagram)
  }
}

// These reach the relay at one moment, and in this order. Returns the replies, joined together.
fn say_at_once(commands: [(Client, Text)]) -> Text {
  tasks.map(commands, ((client, command)) => client.say(command)).join("")
}

fn join(name: Str) -> Client { join_from(name, name) }

fn join_from(socket: Str, caller: Str) -> Client {
  client = Client { name: socket, ticket: get_ticket(socket, caller) }
  expect client.say("hello\n") == "ok\n"
  client
}

test "a mistake in the tower's file stops the start" {
  (right, wrong, reason) = each(
    (`"bob"`, `"cy"`, "two customers are named cy"),
    (`"name": "east"`, `"name": "north"`, "two antennas are named north"),
    (`["east"]`, `["west"]`, "isn't another antenna"),
    (`["east"]`, `["north"]`, "isn't another antenna"),
    (`"bob"`, `"bob/home"`, "must be 1 to 32 letters"),
    ("40000", "99", "aligned_kbps"),
    (`"shares": 2`, `"shares": 0`, "shares"),
    ("interferes_with", "interferes", "interferes"),
  )
  expect_refusal_to_start(tower_json.replace(right, wrong), tokens_for(callers), reason)
}

test "a token for nobody stops the start" {
  (name, reason) = each(
    ("eve/home", "names no customer"),
    ("ann", "must end in"),
    ("ann/roof", "must end in"),
    ("ann/operator/roof", "must end in"),
  )
  expect_refusal_to_start(tower_json, tokens_for([name]), reason)
}

test "an operator's name may have a slash in it" {
  name: Text = each("office/pat/operator", "ann/home/operator")
  with_tokens(tokens_for([name]), () => {
    operator = join(name)
    expect operator.say("realigned bob") == "ok\n"
    expect operator.say("send hi") == "error not-allowed\n"
  })
}

test "a token that two callers share stops the start" {
  tokens = "ann/home 0 one-secret-for-both\nbob/home 0 one-secret-for-both\n"
  expect_refusal_to_start(tower_json, tokens, "each exactly once")
}

test "a token gets a ticket" {
  with_server(() => {
    expect join("ann/home").say("dance") == "error bad-command\n"
    expect send("eve", "join {token_of("eve/home")}\n") == "error bad-token\n"
  })
}

test "a ticket is good only from the address that it was sent to" {
  with_server(() => {
    ann = join("ann/home")
    expect send("eve", "{ann.ticket} leave") == "error bad-ticket\n"
    expect send(ann.name, "{"0".repeat(32)} leave") == "error bad-ticket\n"
    expect ann.say("hello") == "ok\n"
  })
}

test "a repeated join gets the same ticket, and one from elsewhere replaces it" {
  with_server(() => {
    first = get_ticket("a", "ann/home")
    expect get_ticket("a", "ann/home") == first
    expect get_ticket("b", "ann/home") != first
    expect send("a", "{first} hello") == "error bad-ticket\n"
  })
}

test "a session ends when its caller leaves, moves or is silent for five minutes" {
  with_server(() => {
    ann = join("ann/home")
    wait(299s)
    expect ann.say("hello") == "ok\n"
    match each("leaves", "moves", "is silent") {
      "leaves" => expect ann.say("leave") == "ok\n"
      "moves" => expect send("b", "{get_ticket("b", ann.name)} hello") == "ok\n"
      else => wait(300s)
    }

    expect ann.say("hello") == "error bad-ticket\n"
    _ = join("ann/home")
  })
}

test "a packet reaches its sender's partner, byte for byte, and nobody else" {
  with_server(() => {
    (from, to) = each(("ann/home", "ann/network"), ("ann/network", "ann/home"))
    packet: List<u8> = each([], [0, 255, ' ', '\n'], List.filled(65_469, u8(200)))
    clients = callers.map(name => join(name))
    sender = clients.first_where(client => client.name == from) else panic("everyone has joined")
    verb = each(" send ", " rush ")
    expect write_bytes(from, concat([sender.ticket, verb, packet]), 100ms).bytes().is_empty()
    expect write_bytes(to, "", 100ms).bytes() == concat(["packet ", packet])
    for client in clients { expect client.receive() == "" }
  })
}

test "customers who send at once each reach their own partner" {
  with_server(() => {
    clients = callers[..6].map(name => join(name))
    heard = simulate(only: [], () => tasks.map(clients, client => client.say("send {client.name}")))
    for index, text in heard { expect text == "packet {callers[index ^ 1]}" }
  })
}

test "a packet takes as long as the link's speed says" {
  with_server(() => {
    home = join("ann/home")
    network = join("ann/network")
    expect join("pat/operator").say("link ann 100 0\n") == "ok\n"

    asked = Clock.monotonic()
    expect home.say("hello") == "ok\n"
    network_delay = Clock.monotonic() - asked

    // A bundle holds 48 bytes at this speed, so these take 250 whole turns, which is a second.
    packet = "x".repeat(11_960)
    since = Clock.monotonic()
    expect network.say("send {packet}") == ""
    expect home.receive(2s) == "packet {packet}"
    expect Clock.monotonic() - since - network_delay == 1s
  })
}

test "a packet for a partner who isn't here is refused" {
  with_server(() => {
    match each("never came", "never used the ticket", "left", "went silent") {
      "never came" => {}
      "never used the ticket" => _ = get_ticket("ann/home", "ann/home")
      "left" => expect join("ann/home").say("leave") == "ok\n"
      else => {
        _ = join("ann/home")
        wait(5m)
      }
    }

    expect join("ann/network").say(each("send hi", "rush hello")) == "error no-partner\n"
    expect send("ann/home", "") == ""
  })
}

test "a packet whose receiver leaves is charged, and reaches nobody" {
  with_server(() => {
    pat = join("pat/operator")
    home = join("ann/home")
    network = join("ann/network")
    expect pat.say("link ann 100 0") == "ok\n"
    expect network.say("send {"x".repeat(11_960)}") == ""
    expect home.say("leave") == "ok\n"
    wait(2s)
    for client in [pat, home, network] { expect client.receive() == "" }

    expect figure(pat.say("report"), "ann", "airtime_s") == 1_000_000
  })
}

test "each command is checked against its caller's role, and its numbers against their ranges" {
  with_server(() => {
    (caller, command, refusal) = each(
      ("ann/home", "link ann 100000 0", "not-allowed"),
      ("ann/network", "link bob 100 100", "not-allowed"),
      ("ann/home", "report", "not-allowed"),
      ("ann/home", "realigned ann", "not-allowed"),
      ("pat/operator", "realigned eve", "no-such-customer"),
      ("pat/operator", "report 2", "no-such-page"),
      ("pat/operator", "send hi", "not-allowed"),
      ("pat/operator", "rush hello", "not-allowed"),
      ("bob/network", "rush", "bad-command"),
      ("bob/network", "rush\n", "bad-command"),
      ("pat/operator", "link eve 1000 0", "no-such-customer"),
      ("pat/operator", "link ann 99 0", "bad-command"),
      ("pat/operator", "link ann 10000001 0", "bad-command"),
      ("pat/operator", "link ann 99999999999999999999 0", "bad-command"),
      ("pat/operator", "link ann 1000 101", "bad-command"),
    )
    expect join(caller).say(command) == "error {refusal}\n"
  })
}

test "the report names a dish until it has been realigned" {
  with_server(() => {
    pat = join("pat/operator")
    _ = join("bob/home")
    expect pat.say("link bob 4000 0") == "ok\n"
    expect join("bob/network").say("send {"x".repeat(960)}") == ""
    expect pat.say("report\n") == """
      report page 1 of 1: realign bob first
      customer  antenna  saving_s  airtime_s  failed_s   kbps  aligned  loss  bytes  dropped  urgent  late  shares
      bob       north    0.001800   0.002100  0.000000   4000    40000    0%    960        0       0     0       1
      ann       north    0.000000   0.000000  0.000000  50000    50000    0%      0        0       0     0       1
      cy        east     0.000000   0.000000  0.000000   5000     5000    0%      0        0       0     0       2

      """
    expect pat.say("realigned bob") == "ok\n"
    expect pat.say("report 1").starts_with("report page 1 of 1: no dish needs realigning\n")
  })
}

// These antennas don't interfere. Each customer has both callers, and Pat and Sam are operators.
fn with_antennas(antennas: [List<Text>], kbps: Int, scenario: fn()) {
  var entries = List<Text>(), names: List<Text> = ["pat/operator", "sam/operator"]
  for index, customers in antennas {
    plans = customers.map(name => "\{\"name\": \"{name}\", \"aligned_kbps\": {kbps}}")
    entries.push("\{\"name\": \"a{index}\", \"customers\": [{plans.join(", ")}]}")
    for name in customers { names += ["{name}/home", "{name}/network"] }
  }

  with_files("\{\"antennas\": [{entries.join(", ")}]}", tokens_for(names), scenario)
}

// A packet of 60 bytes, which is 100 on the air, crosses the customer's link at this speed.
fn cross_link(operator: Client, customer: Str, kbps: Int) {
  expect operator.say("link {customer} {kbps} 0") == "ok\n"
  home = join("{customer}/home")
  expect join("{customer}/network").say("send {"x".repeat(60)}") == ""
  expect home.receive() == "packet {"x".repeat(60)}"
}

// Pat reads the first page of twelve customers, and then the last of them moves to the top.
fn after_a_change_of_order(scenario: fn(Client)) {
  with_antennas([numbered("c", 12)], 8_000, () => {
    pat = join("pat/operator")
    first = pat.say("report")
    expect first.starts_with("report page 1 of 2: no dish needs realigning\n")
    expect listed_in(first) == numbered("c", 10)
    cross_link(pat, "c12", 1_000)
    scenario(pat)
  })
}

test "an operator's pages come from one reading, until they ask for the first again" {
  after_a_change_of_order(pat => {
    second = pat.say("report 2")
    expect second == """
      report page 2 of 2: no dish needs realigning
      customer  antenna  saving_s  airtime_s  failed_s  kbps  aligned  loss  bytes  dropped  urgent  late  shares
      c11       a0       0.000000   0.000000  0.000000  8000     8000    0%      0        0       0     0       1
      c12       a0       0.000000   0.000000  0.000000  8000     8000    0%      0        0       0     0       1

      """
    expect pat.say("report 3") == "error no-such-page\n"
    expect pat.say("report 2") == second

    fresh = pat.say(each("report", "report 1"))
    expect fresh.lines()[0] == "report page 1 of 2: realign c12 first"
    expect listed_in(fresh)[0] == "c12"
      and figures(fresh, "c12", "antenna saving_s") == "a0 0.000700"
  })
}

test "a reading is one operator's, and lasts five minutes" {
  after_a_change_of_order(pat => {
    sam = join("sam/operator")
    second = sam.say("report 2")
    expect second.starts_with("report page 2 of 2: realign c12 first\n")
    expect listed_in(second) == ["c10", "c11"]
    expect sam.say("report").starts_with("report page 1 of 2: realign c12 first\n")
    expect listed_in(pat.say("report 2")) == ["c11", "c12"]

    // The steps so far have taken under two seconds.
    wait(298s)
    expect pat.say("hello") == "ok\n"
    expect listed_in(pat.say("report 2")) == ["c11", "c12"]
    wait(2s)
    expect listed_in(pat.say("report 2")) == ["c10", "c11"]
  })
}

test "a customer loses nothing when someone else's receiver leaves" {
  antennas: List<List<Text>> = each([["bob"], ["ann"]], [["ann"], ["bob"]])
  with_antennas(antennas, 1_000, () => {
    (ann, bob) = (join("ann/home"), join("bob/home"))
    senders = [join("ann/network"), join("bob/network")]

    // Each packet fills one bundle, so Ann's bundles and Bob's end together.
    packets = List.filled_by(20, n => "{n}".pad_end(447))
    sends = packets.flat_map(packet => senders.map(sender => (sender, "send {packet}")))
    expect say_at_once(sends + [(bob, "leave")]) == "ok\n"
    expect ann.receive_all() == packets.map(packet => "packet {packet}")
    expect bob.receive_all().is_empty()

    report = join("pat/operator").say("report")
    expect figure(report, "ann", "dropped") == 0
    expect figure(report, "bob", "airtime_s") == 80_000
  })
}

test "whoever leaves, each packet for the others arrives or is counted as dropped" (seed: u32) {
  var rng = random.new(seed)
  names = numbered("c", rng.between(2, 6))
  antennas = names.chunks(rng.between(1, 2)).map(chunk => copy chunk)
  with_antennas(antennas, 1_000, () => {
    var sends = List<(Client, Text)>(), leaves = List<(Client, Text)>()
    var stayers = List<(Text, Client, List<Text>)>()
    for name in names {
      ends = [join("{name}/home"), join("{name}/network")]
      to = rng.below(2)

      // A bundle holds one of these or many, and there may be too many for the backlog.
      size = if rng.chance(0.5) { 447 } else { rng.between(2, 447) }
      packets = List.filled_by(rng.between(1, 40), n => "{n}".pad_end(size))
      for packet in packets { sends.push((ends[1 - to], "send {packet}")) }

      if rng.chance(0.4) {
        leaves.push((ends[to], "leave"))
      } else {
        stayers.push((name, ends[to], packets))
      }
    }

    expect say_at_once(sends + leaves) == "ok\n".repeat(leaves.size)
    report = join("pat/operator").say("report")
    for (name, receiver, packets) in stayers {
      dropped = figure(report, name, "dropped")
      kept = packets[..packets.size - dropped]
      expect receiver.receive_all() == kept.map(packet => "packet {packet}")
    }
  })
}

test "both ends of a call pass the household's traffic, and the report counts them" {
  with_antennas([["bob"]], 100, () => {
    ends = [join("bob/home"), join("bob/network")]

    // Each of these needs over 400 ms of air.
    packet = "x".repeat(5_000)
    expect say_at_once(ends.map(end => (end, "send {packet}"))) == ""
    expect say_at_once(ends.map(end => (end, "rush {end.name}")))
      == "packet bob/network" + "packet bob/home"
    for end in ends { expect end.receive_all() == ["packet {packet}"] }

    report = join("pat/operator").say("report")
    expect figures(report, "bob", "bytes dropped urgent late shares") == "10019 0 2 0 1"
  })
}

test "a rushed packet that's late reaches nobody, and is counted" {
  with_antennas([["bob"]], 100, () => {
    (home, network) = (join("bob/home"), join("bob/network"))

    // Its time runs from when it's taken, however long the relay was idle before.
    wait(10s)
    (size, expected) = each((2_360, "2360 0 1 0 1"), (2_361, "0 1 0 1 1"))
    packet = "x".repeat(size)
    expect network.say("rush {packet}") == ""
    expect home.receive(1s) == if size == 2_360 { "packet {packet}" } else { "" }
    report = join("pat/operator").say("report")
    expect figures(report, "bob", "bytes dropped urgent late shares") == expected
  })
}

test "only an operator's well-formed command changes a customer's shares" {
  with_antennas([["bob"]], 8_000, () => {
    pat = join("pat/operator")
    before = pat.say("report")
    for words in ["bob 0", "bob 101", "bob 1.5", "bob", "bob 2 3", "zed 0", "bob -1", ""] {
      expect pat.say("shares {words}") == "error bad-command\n"
    }

    expect pat.say("shares zed 2") == "error no-such-customer\n"
    for end in [join("bob/home"), join("bob/network")] {
      expect end.say("shares bob 2") == "error not-allowed\n"
      expect end.say("shares zed 2") == "error not-allowed\n"
      expect end.say("shares bob 0") == "error bad-command\n"
    }

    expect pat.say("report") == before and figure(before, "bob", "shares") == 1
  })
}

test "new shares outlast a new link and a realigned dish, but not a restart" {
  with_antennas([["bob"]], 8_000, () => {
    pat = join("pat/operator")
    for command in ["shares bob 100", "link bob 200 0", "realigned bob"] {
      expect pat.say(command) == "ok\n"
      expect figure(pat.say("report"), "bob", "shares") == 100
    }

    send_sigterm()
    start([])
    expect figure(join("pat/operator").say("report"), "bob", "shares") == 1
  })
}

test "a change of shares cuts off nobody, and their packet costs what it would have" {
  with_antennas([["bob"]], 8_000, () => {
    (pat, home, network) = (join("pat/operator"), join("bob/home"), join("bob/network"))
    packet = "x".repeat(9_960)
    expect say_at_once([(network, "send {packet}"), (pat, "shares bob 5")]) == "ok\n"
    expect home.receive_all() == ["packet {packet}"]
    for end in [home, network] { expect end.say("hello") == "ok\n" }

    report = pat.say("report")
    expect figure(report, "bob", "airtime_s") == 10_300 and figure(report, "bob", "shares") == 5
  })
}

test "two operators change shares at once, while packets wait, and the air follows" {
  with_antennas([["ann", "bob"]], 100, () => {
    (pat, sam) = (join("pat/operator"), join("sam/operator"))
    for name in ["ann/home", "bob/home"] { _ = join(name) }

    // Each of these needs over 5 s of air.
    sends = ["ann", "bob"].map(name => (join("{name}/network"), "send {"x".repeat(65_000)}"))
    changes: List<(Client, Text)> = [
      (pat, "shares bob 9"),
      (sam, "shares ann 2"),
      (sam, "shares bob 6"),
    ]
    expect say_at_once(sends + changes) == "ok\n".repeat(3)
    wait(2s)
    report = pat.say("report")
    expect (figure(report, "ann", "shares"), figure(report, "bob", "shares")) == (2, 6)
    (ann, bob) = (figure(report, "ann", "airtime_s"), figure(report, "bob", "airtime_s"))
    expect ann >= 500_000 and (bob - 3 * ann).abs() <= 16_000
  })
}

test "a reading keeps the shares that it was taken with" {
  with_antennas([numbered("c", 11)], 8_000, () => {
    pat = join("pat/operator")
    _ = pat.say("report")
    expect pat.say("shares c11 7") == "ok\n"
    expect figure(pat.say("report 2"), "c11", "shares") == 1
    _ = pat.say("report")
    expect figure(pat.say("report 2"), "c11", "shares") == 7
  })
}

test "a customer who inherits another's address gets only their own packets" {
  with_antennas([["ann", "bob"]], 8_000, () => {
    gone = join_from("router", "ann/home")
    (ann, bob) = (join("ann/network"), join("bob/network"))
    heir = join_from("router", "bob/home")
    expect ann.say("send for ann") == "error no-partner\n"
    expect bob.say("send for bob") == ""
    expect heir.receive_all() == ["packet for bob"]
    expect figure(join("pat/operator").say("report"), "ann", "airtime_s") == 0
    expect gone.say("hello") == "error bad-ticket\n"

    moved = join("ann/home")
    expect say_at_once([(ann, "send for ann"), (bob, "send for bob")]) == ""
    expect moved.receive_all() == ["packet for ann"] and heir.receive_all() == ["packet for bob"]
  })
}

test "an address changes hands at a ticket's first use, even with a packet on the air" {
  with_antennas([["ann", "bob"]], 8_000, () => {
    (home, network) = (join_from("router", "ann/home"), join("ann/network"))
    heir = Client { name: "router", ticket: get_ticket("router", "bob/home") }
    expect send("router", "{"0".repeat(32)} hello") == "error bad-ticket\n"
    expect network.say("send for ann") == "" and home.receive_all() == ["packet for ann"]

    pat = join("pat/operator")
    before = figure(pat.say("report"), "ann", "airtime_s")
    replies = tasks.all(
      () => network.say("send {"x".repeat(9_960)}"),
      () => {
        wait(1ms)
        heir.say("hello")
      },
    )

    expect replies == ("", "ok\n")
    for client in [heir, network, pat] { expect client.receive_all().is_empty() }

    expect figure(pat.say("report"), "ann", "airtime_s") == before + 10_300
  })
}

test "one customer's two ends may share an address, and an operator may share with anyone" {
  // An operator may have a customer's name, and is still no customer.
  operator: Text = each("pat/operator", "ann/operator", "bob/operator")
  var names: List<Text> = ["bob/home", "bob/network"]
  if each(true, false) { names.reverse() }
  names.insert(each(0..3), operator)
  with_tokens(tokens_for(names + ["ann/home"]), () => {
    clients = names.map(name => join_from("router", name))
    for client in clients { expect client.say("hello") == "ok\n" }

    _ = join_from("router", "ann/home")
    for index, client in clients {
      expect client.say("hello")
        == if names[index] == operator { "ok\n" } else { "error bad-ticket\n" }
    }
  })
}

test "a packet that the system refuses to send on is counted as dropped" {
  (verb, urgent) = each(("rush", "10"), ("send", "0"))
  with_antennas([["bob"]], 8_000, () => {
    (pat, home, network) = (join("pat/operator"), join("bob/home"), join("bob/network"))
    packets = List.filled_by(10, index => "{index + 1}".pad_end(100))
    for index, packet in packets {
      if 3 <= index + 1 <= 6 { Udp.reply.answer_next(:refused) }
      expect write_bytes(network.name, "{network.ticket} {verb} {packet}", 50ms).bytes().is_empty()
    }

    expect home.receive_all() == (packets[..2] + packets[6..]).map(packet => "packet {packet}")
    report = pat.say("report")
    expect figure(report, "bob", "airtime_s") == 2_400
    expect figures(report, "bob", "bytes dropped urgent late shares") == "1000 4 {urgent} 0 1"
  })
}

test "a reply that the system refuses to send counts nowhere" {
  with_antennas([["bob"]], 8_000, () => {
    (pat, home) = (join("pat/operator"), join("bob/home"))
    before = pat.say("report")
    Udp.reply.answer_next(:refused)
    expect home.say(each("hello", "send nobody is there")) == ""
    expect pat.say("report") == before
  })
}

test "a stranger gets no more bytes than they sent" {
  with_server(() => {
    expect send("eve", each("join x", "error bad-token\n", "GET / HTTP/1.1\r\n\r\n")) == ""
  })
}

test "a shutdown is prompt" {
  with_server(() => {
    since = checkpoint()
    send_sigterm()
    expect since.exit_codes() == [0] and checkpoint().at - since.at < 1000
  })
}

// What follows plays a few sockets that join, move, fall silent and try each other's tickets. A
// plain list of tickets says exactly what each socket may hear, so nothing else can leak to it.
const sockets: List<Text> = ["a", "b", "c"]

type Standing = offered | in_use | ended

// `pauses` counts those since the ticket was last used. Each is two minutes, so the third is fatal.
// All the other steps together take under a minute.
data Ticket {
  text: Text,
  caller: Text,
  socket: Text,
  standing: Standing = :offered,
  pauses: Int = 0,
}

type Village { tickets: List<Ticket> = [], packets_sent: Map<Text, Int> = Map() }

fn Village.end(edit self, caller: Str, standing: Standing) {
  for edit ticket in @tickets {
    if ticket.caller == caller and ticket.standing == standing { ticket.standing = :ended }
  }
}

fn Village.clear_socket_for(edit self, customer: Str, socket: Str) {
  for edit ticket in @tickets {
    (name, role) = ticket.caller.cut('/')
    is_stranger = name != customer and role != "operator"
    if is_stranger and ticket.socket == socket and ticket.standing is :in_use {
      ticket.standing = :ended
    }
  }
}

fn Village.join(edit self, socket: Str, caller: Str) {
  text = get_ticket(socket, caller)
  if edit @tickets.first_where(old_one => old_one.text == text) is some(repeated) {
    expect (repeated.caller, repeated.socket, repeated.standing) == (caller, socket, :offered)
    repeated.pauses = 0
    return
  }

  @end(caller, :offered)
  @tickets.push(Ticket { text, caller, socket })
}

// Returns the socket that should hear something, and what.
fn Village.outcome(edit self, socket: Str, index: Size, command: Str) -> (Text, Text) {
  ticket = copy @tickets[index]
  if ticket.socket != socket or ticket.standing is :ended or ticket.pauses >= 3 {
    return (socket, "error bad-ticket\n")
  }

  (customer, role) = ticket.caller.cut('/')
  if ticket.standing is :offered and role != "operator" { @clear_socket_for(customer, socket) }
  @end(ticket.caller, :in_use)
  @tickets[index].standing = if command == "leave" { :ended } else { :in_use }
  @tickets[index].pauses = 0
  if command is "hello" | "leave" { return (socket, "ok\n") }
  carried = command.strip_prefix("send ") else command.strip_prefix("rush ")
  if (carried is not none) == (role == "operator") { return (socket, "error not-allowed\n") }
  packet = carried else return (socket, "ok\n")

  partner_name = if role == "home" { "{customer}/network" } else { "{customer}/home" }
  partner = @tickets.first_where(
    each => each.caller == partner_name and each.standing is :in_use and each.pauses < 3
  ) else return (socket, "error no-partner\n")
  @packets_sent.increment(customer)
  (partner.socket, "packet {packet}")
}

fn Village.try_a_ticket(edit self, edit rng: Rng) {
  index = @tickets.size - 1 - rng.below(min(@tickets.size, 8))
  socket = copy if rng.chance(0.8) { @tickets[index].socket } else { sockets[rng.below(3)] }
  command: Text = match rng.below(10) {
    0 => "leave"
    1 => "realigned bob"
    2..=4 => "hello"
    5..=6 => "rush {rng.below(1_000_000).zero_pad(60)}"
    else => "send {rng.below(1_000_000).zero_pad(60)}"
  }

  (hearer, message) = @outcome(socket, index, command)
  expect send(socket, "{@tickets[index].text} {command}")
    == if hearer == socket { message } else { "" }
  for other in sockets {
    if other != socket {
      expect send(other, "") == if hearer == other { message } else { "" }
    }
  }
}

test "whoever tries whichever ticket, each hears and pays for only what's theirs" (seed: u32) {
  with_server(() => {
    var rng = random.new(seed), village = Village {}
    for step in 0..100 {
      if step == 0 or rng.chance(0.2) {
        village.join(sockets[rng.below(3)], callers[rng.below(callers.size)])
      } else if rng.chance(0.08) {
        wait(2m)
        for edit ticket in village.tickets { ticket.pauses += 1 }
      } else {
        village.try_a_ticket(edit rng)
      }
    }

    // Each packet is 100 bytes on the air, in a bundle of its own.
    report = join("pat/operator").say("report")
    for (customer, price) in [("ann", 116), ("bob", 120), ("cy", 260)] {
      expect figure(report, customer, "airtime_s")
        == price * (village.packets_sent.get(customer) else 0)
    }
  })
}

// What follows plays two operators who read any page at any time, while the tower keeps changing.
// A plain copy of the books for each of them says what every page has to show.
data Entry { name: Text, saving: Int = 0, airtime: Int = 0, kbps: Int = 8_000, bytes: Int = 0 }

// `pauses` counts those since the copy was made, as a Ticket's does.
data BooksCopy { entries: List<Entry>, pauses: Int = 0 }

fn expect_page(text: Str, books: [Entry], number: Int) {
  ranked = books.sorted_by(entry => (-entry.saving, entry.name[..]))
  advice = if ranked[0].saving > 0 {
    "realign {ranked[0].name} first"
  } else {
    "no dish needs realigning"
  }

  expect text.lines()[0] == "report page {number} of {books.size.ceil_div(10)}: {advice}"

  shown = listed_in(text).map(name => Entry {
    name,
    saving: figure(text, name, "saving_s"),
    airtime: figure(text, name, "airtime_s"),
    kbps: figure(text, name, "kbps"),
    bytes: figure(text, name, "bytes"),
  })

  expect shown == ranked[(number - 1) * 10..].first_items(10)
}

test "each page shows the tower as it was at that operator's reading" (seed: u32) {
  var rng = random.new(seed)
  names = numbered("c", rng.between(11, 35))
  with_antennas([copy names[..5], copy names[5..]], 8_000, () => {
    var books = names.map(name => Entry { name }), copies = Map<Text, BooksCopy>()
    for _ in 0..40 {
      // An operator who joins again is still the same operator.
      operator = join(if rng.chance(0.5) { "pat/operator" } else { "sam/operator" })
      if rng.chance(0.2) {
        wait(2m)
        for _, edit each in copies { each.pauses += 1 }

        copies.retain((_, each) => each.pauses < 3)
      } else if rng.chance(0.4) {
        edit entry = books[rng.below(books.size)]
        entry.kbps = 1_000 << rng.below(4)
        cross_link(operator, entry.name, entry.kbps)
        entry.airtime += 100 + 800_000 / entry.kbps
        entry.saving += 800_000 / entry.kbps - 100
        entry.bytes += 60
      } else {
        number = rng.between(0, 4)
        reply = operator.say("report {number}")
        if 1 <= number <= names.size.ceil_div(10) {
          if number == 1 or not copies.has(operator.name) {
            copies[operator.name] = BooksCopy { entries: books }
          }

          expect_page(reply, copies[operator.name].entries, number)
        } else {
          expect reply == "error no-such-page\n"
        }
      }
    }
  })
}
