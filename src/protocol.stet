// What callers and the relay say to each other. Each datagram is one message.
import ./radio { Kbps, Link, Percent }
import ./rota { Shares }

// A ticket is this many random bytes, written in hex.
pub const ticket_bytes = 16

pub type Request = join(token: Str) | with_ticket(ticket: Str, command: [u8])

pub type Command = hello | leave | send(packet: [u8]) | rush(packet: [u8]) | operate(Operation)

// What only an operator may ask for.
pub type Operation =
  | link(customer: Str, Link)
  | shares(customer: Str, Shares)
  | realigned(customer: Str)
  | report(page: Int)

pub table Refusal  | code: Str {
  bad_token        | "bad-token"
  try_later        | "try-later"
  bad_ticket       | "bad-ticket"
  bad_command      | "bad-command"
  not_allowed      | "not-allowed"
  no_partner       | "no-partner"
  no_such_customer | "no-such-customer"
  no_such_page     | "no-such-page"
}

// Returns none for a datagram that isn't of this protocol, as none of the relay's own are.
pub fn parse(datagram: [u8]) -> Request? {
  claim never panics
  claim if result is some(:with_ticket(ticket, command)) {
    datagram == ticket.bytes + " ".bytes + command
  }

  (first, rest) = datagram.cut(' ')
  if first == "join" { return :join((try (try rest).utf8()).trim()) }
  if first.size != 2 * ticket_bytes { return none }
  :with_ticket(try first.utf8(), try rest)
}

pub fn parse_command(command: [u8]) -> Command? {
  claim never panics
  claim (result is some(:send(_))) == command.starts_with("send ")
  claim if result is some(:send(packet)) { command == "send ".bytes + packet }
  claim (result is some(:rush(_))) == command.starts_with("rush ")
  claim if result is some(:rush(packet)) { command == "rush ".bytes + packet }

  if command.strip_prefix("send ") is some(packet) { return :send(packet) }
  if command.strip_prefix("rush ") is some(packet) { return :rush(packet) }
  match (try command.utf8()).words().list() {
    ["hello"] => :hello
    ["leave"] => :leave
    ["link", customer, kbps, loss] => :operate(:link(customer, try parse_link(kbps, loss)))
    ["shares", customer, count] => :operate(:shares(customer, try Shares.of(try count.to_int())))
    ["realigned", customer] => :operate(:realigned(customer))
    ["report"] => :operate(:report(1))
    ["report", page] => :operate(:report(try page.to_int()))
    else => none
  }
}

fn parse_link(kbps: Str, loss: Str) -> Link? {
  Link { kbps: try Kbps.of(try kbps.to_int()), loss: try Percent.of(try loss.to_int()) }
}

pub fn packet_message(packet: [u8]) -> List<u8> {
  claim result == "packet ".bytes + packet

  concat(["packet ", packet])
}

pub fn Refusal.reply(self) -> Text { "error {@code}\n" }

expect parse("join secret\n") == :join("secret")
expect parse("error bad-token\n") is none
