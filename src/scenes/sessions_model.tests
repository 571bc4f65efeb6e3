// Plays a few sockets that join, move, fall silent and try each other's tickets. A plain list of
// tickets says exactly what each socket may hear, so nothing else can leak to it.
import random { Rng }
import server/scenarios { wait }
import ../main { callers, with_server }
import ../pages { figure }
import ./client { get_ticket, join, send }

with scenarios

const sockets: List<Text> = ["a", "b", "c"]

type Standing = offered | in_use | ended

// `pauses` counts those since the ticket was last used. Each is two minutes, so the third is fatal.
// All the other steps together take under a minute.
data Ticket {
  text: Text,
  caller: Text,
  socket: Text,
  standing: Standing = :offered,
  pauses: Int = 0,
}

type Village { tickets: List<Ticket> = [], packets_sent: Map<Text, Int> = Map() }

fn Village.end(edit self, caller: Str, standing: Standing) {
  for edit ticket in @tickets {
    if ticket.caller == caller and ticket.standing == standing { ticket.standing = :ended }
  }
}

fn Village.clear_socket_for(edit self, customer: Str, socket: Str) {
  for edit ticket in @tickets {
    (name, role) = ticket.caller.cut('/')
    is_stranger = name != customer and role != "operator"
    if is_stranger and ticket.socket == socket and ticket.standing is :in_use {
      ticket.standing = :ended
    }
  }
}

fn Village.join(edit self, socket: Str, caller: Str) {
  text = get_ticket(socket, caller)
  if edit @tickets.first_where(old_one => old_one.text == text) is some(repeated) {
    expect (repeated.caller, repeated.socket, repeated.standing) == (caller, socket, :offered)
    repeated.pauses = 0
    return
  }

  @end(caller, :offered)
  @tickets.push(Ticket { text, caller, socket })
}

// Returns the socket that should hear something, and what.
fn Village.outcome(edit self, socket: Str, index: Size, command: Str) -> (Text, Text) {
  ticket = copy @tickets[index]
  if ticket.socket != socket or ticket.standing is :ended or ticket.pauses >= 3 {
    return (socket, "error bad-ticket\n")
  }

  (customer, role) = ticket.caller.cut('/')
  if ticket.standing is :offered and role != "operator" { @clear_socket_for(customer, socket) }
  @end(ticket.caller, :in_use)
  @tickets[index].standing = if command == "leave" { :ended } else { :in_use }
  @tickets[index].pauses = 0
  if command is "hello" | "leave" { return (socket, "ok\n") }
  carried = command.strip_prefix("send ") else command.strip_prefix("rush ")
  if (carried is not none) == (role == "operator") { return (socket, "error not-allowed\n") }
  packet = carried else return (socket, "ok\n")

  partner_name = if role == "home" { "{customer}/network" } else { "{customer}/home" }
  partner = @tickets.first_where(
    each => each.caller == partner_name and each.standing is :in_use and each.pauses < 3
  ) else return (socket, "error no-partner\n")
  @packets_sent.increment(customer)
  (partner.socket, "packet {packet}")
}

fn Village.try_a_ticket(edit self, edit rng: Rng) {
  index = @tickets.size - 1 - rng.below(min(@tickets.size, 8))
  socket = copy if rng.chance(0.8) { @tickets[index].socket } else { sockets[rng.below(3)] }
  command: Text = match rng.below(10) {
    0 => "leave"
    1 => "realigned bob"
    2..=4 => "hello"
    5..=6 => "rush {rng.below(1_000_000).zero_pad(60)}"
    else => "send {rng.below(1_000_000).zero_pad(60)}"
  }

  (hearer, message) = @outcome(socket, index, command)
  expect send(socket, "{@tickets[index].text} {command}")
    == if hearer == socket { message } else { "" }
  for other in sockets {
    if other != socket {
      expect send(other, "") == if hearer == other { message } else { "" }
    }
  }
}

test "whoever tries whichever ticket, each hears and pays for only what's theirs" (seed: u32) {
  with_server(() => {
    var rng = random.new(seed), village = Village {}
    for step in 0..100 {
      if step == 0 or rng.chance(0.2) {
        village.join(sockets[rng.below(3)], callers[rng.below(callers.size)])
      } else if rng.chance(0.08) {
        wait(2m)
        for edit ticket in village.tickets { ticket.pauses += 1 }
      } else {
        village.try_a_ticket(edit rng)
      }
    }

    // Each packet is 100 bytes on the air, in a bundle of its own.
    report = join("pat/operator").say("report")
    for (customer, price) in [("ann", 116), ("bob", 120), ("cy", 260)] {
      expect figure(report, customer, "airtime_s")
        == price * (village.packets_sent.get(customer) else 0)
    }
  })
}
