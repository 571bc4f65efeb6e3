// Tries the built relay on real sockets and the real clock, with a large tower and the largest
// packet. It runs in an empty folder, with the program's path in PROGRAM and a free port in PORT.
import exec
import io
import net
import settings
import tasks

const antennas = 24
const seats = 50

// With its ticket and "send" or "rush", this fills a datagram.
const largest_packet = 65_469

// A customer's two callers share a socket, which goes by the customer's name. Each has a ticket.
type Callers {
  port: net.Port,
  sockets: Map<Text, net.Socket> = Map(),
  tickets: Map<Text, Text> = Map(),
}

fn check(holds: Bool, what: Str) {
  if not holds { panic("expected that {what}") }
}

// This takes a caller's name or a customer's.
fn Callers.socket(self, name: Str) -> read net.Socket {
  @sockets.get(name.cut('/').0) else panic("{name} has no socket")
}

fn Callers.receive(self, name: Str) -> Text {
  var bytes = List<u8>()
  received = tasks.limit_waits(20s, () => Udp.receive(@socket(name), edit bytes, 65_536))
  check(received is :ok(_, _), "a datagram arrives for {name}")
  bytes.utf8_lossy()
}

fn Callers.has_heard(self, name: Str) -> Bool {
  var bytes = List<u8>()
  Udp.receive_now(@socket(name), edit bytes, 65_536) is :ok(_, _)
}

fn Callers.write(self, name: Str, datagram: Str) {
  check(Udp.write(@socket(name), datagram) is :sent, "a datagram is sent")
}

fn Callers.say(self, name: Str, command: Str) {
  @write(name, "{@tickets.get(name) else panic("{name} hasn't joined")} {command}")
}

fn Callers.expect_ok(self, name: Str, command: Str) {
  @say(name, command)
  check(@receive(name) == "ok\n", "{name} may say {command}")
}

fn Callers.join(edit self, name: Str) {
  household = name.cut('/').0
  if not @sockets.has(household) {
    :ok(socket) = Udp.connect("127.0.0.1", @port) else panic("there's no socket for {name}")
    @sockets[household] = socket
  }

  @write(name, "join the-secret-of-{name}")
  @tickets[name] = @receive(name).trim().trim_prefix("ticket ")
  @expect_ok(name, "hello")
}

fn customers_on(antenna: Int) -> List<Text> { List.filled_by(seats, seat => "c{antenna}.{seat}") }

// A ring, in which each antenna interferes with the next.
fn tower_json() -> Text {
  entries = List.filled_by(antennas, antenna => {
    customers = customers_on(antenna).map(name => "\{\"name\": \"{name}\", \"aligned_kbps\": 4000}")
    rival = (antenna + 1) % antennas
    "\{\"name\": \"a{antenna}\", \"interferes_with\": [\"a{rival}\"], "
      + "\"customers\": [{customers.join(", ")}]}"
  })

  "\{\"antennas\": [{entries.join(", ")}]}"
}

fn every_customer_gets_through(callers: Callers) {
  for seat in 0..seats {
    names = List.filled_by(antennas, antenna => "c{antenna}.{seat}")
    for name in names { callers.say("{name}/home", "send {name}") }

    for name in names {
      check(callers.receive(name) == "packet {name}", "each packet arrives")
    }
  }
}

// The slow packet needs 2.7 s of air, and the fast one 0.13 s.
fn a_slow_neighbor_is_overtaken(callers: Callers) {
  slow = "s".repeat(largest_packet)
  fast = "f".repeat(largest_packet)
  callers.expect_ok("pat/operator", "link c0.0 200 0")
  started = Clock.monotonic()
  callers.say("c0.0/network", "send {slow}")
  callers.say("c0.1/network", "send {fast}")
  check(callers.receive("c0.1") == "packet {fast}", "the fast packet comes")
  check(not callers.has_heard("c0.0"), "the fast packet comes first")
  check(Clock.monotonic() - started >= 260ms, "the fast packet had only half of the air")
  check(callers.receive("c0.0") == "packet {slow}", "the slow packet comes too")
  check(Clock.monotonic() - started >= 2.8s, "the slow packet took its time")
}

// The largest packet needs 0.13 s of air at first. After the fade it needs 1.3 s, and so is late if
// it's rushed.
fn a_call_passes_a_download(callers: Callers) {
  largest = "x".repeat(largest_packet)
  callers.say("c1.0/network", "rush {largest}")
  check(callers.receive("c1.0") == "packet {largest}", "the largest packet can be rushed")
  callers.expect_ok("pat/operator", "link c1.0 400 0")
  callers.say("c1.0/network", "send {largest}")
  callers.say("c1.0/network", "rush hello")
  callers.say("c1.0/home", "rush {"y".repeat(largest_packet)}")
  check(callers.receive("c1.0") == "packet hello", "the call comes first")
  check(callers.receive("c1.0") == "packet {largest}", "the download comes too")
  callers.say("pat/operator", "report")
  row = callers.receive("pat")
    .lines()
    .first_where(line => line.starts_with("c1.0 "))
    ?.words()
    .list()
  check(row is some([.., "1", "2", "1", "1"]), "the report has two urgent packets, and one late")
}

// The packet needs 0.13 s of air, so the change comes while it's on its way.
fn everyones_shares_change(callers: Callers) {
  largest = "x".repeat(largest_packet)
  callers.say("c2.0/network", "send {largest}")
  callers.expect_ok("pat/operator", "shares c2.0 7")
  check(callers.receive("c2.0") == "packet {largest}", "a packet outlasts a change of shares")
  for antenna in 0..antennas {
    for name in customers_on(antenna) { callers.expect_ok("pat/operator", "shares {name} 100") }
  }
}

fn the_report_lists_everyone(callers: Callers) {
  pages = antennas * seats / 10
  var listed = Set<Text>()
  for page in 1..=pages {
    callers.say("pat/operator", "report {page}")
    text = callers.receive("pat")
    check(text.starts_with("report page {page} of {pages}: realign c0.0 first\n"), "c0.0 is named")
    for line in text.lines()[2..] {
      listed.add(line.cut(' ').0)
      check(line.ends_with(" 100"), "each row has the new shares")
    }

    // A customer of the last page moves up to the first, which has been read already.
    if page == 1 {
      callers.expect_ok("pat/operator", "link c9.9 200 0")
      callers.say("c9.9/home", "send slowly")
      check(callers.receive("c9.9") == "packet slowly", "a slow packet arrives")
    }
  }

  check(listed.size == antennas * seats, "the report has every customer")
}

fn main() {
  program = Env.get("PROGRAM") else panic("PROGRAM isn't set")
  port = settings.port("PORT") else panic("PORT isn't set")
  var names: List<Text> = ["pat/operator"]
  for antenna in 0..antennas {
    for customer in customers_on(antenna) { names += ["{customer}/home", "{customer}/network"] }
  }

  io.save("tower.json", tower_json())
  io.save("tokens", names.map(name => "{name} 0 the-secret-of-{name}\n").join(""))
  command = exec.any_program(program, [
    "--listen",
    "127.0.0.1:{port}",
    "--tower",
    "tower.json",
    "--tokens",
    "tokens",
  ])
  :started(server) = exec.start(command, exec.Start { output: :pipe, error: :inherit })
    else panic("the relay didn't start")
  check(Exec.stream(server, :output)?.next() is not none, "the relay listens")

  var callers = Callers { port }
  for name in names { callers.join(name) }

  every_customer_gets_through(callers)
  a_slow_neighbor_is_overtaken(callers)
  a_call_passes_a_download(callers)
  everyones_shares_change(callers)
  the_report_lists_everyone(callers)

  // It stops cleanly with a flood of packets still waiting.
  for _ in 0..20 {
    for name in names[1..] {
      for verb in ["send", "rush"] { callers.say(name, "{verb} {"x".repeat(1_400)}") }
    }
  }

  check(exec.stop(server, :term, 10s) is :exited(0), "the relay stops cleanly")
}
