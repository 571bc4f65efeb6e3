// Who is calling, and from where.
//
// A sender's address can be forged. So a token only gets a ticket, which is sent to that address
// and is good from no other. The relay sends a caller's packets there once the ticket has come
// back.
import net
import ./customer { Side }

// After this long without a word, a caller is taken to have gone.
const patience = 5m

pub type Role = end(Side) | operator

// For an end, `name` is the customer's.
pub data Caller { name: Text, role: Role }

// Reads a name from the tokens file: "ann/home", "ann/network" or "pat/operator".
pub fn Caller.from_name(text: Str) -> Caller? {
  (name, role) = text.cut('/')
  if role == "operator" { return Caller { name, role: :operator } }
  Caller { name, role: :end(try Side.from_name(try role)) }
}

type Session { caller: Caller, peer: net.Peer, last_heard: MonotonicTime }

fn Session.is_live(self, now: MonotonicTime) -> Bool { now - @last_heard < patience }

// A caller has at most two tickets, so the tokens file bounds all of this.
pub type Sessions {
  by_ticket: Map<Text, Session> = Map(),
  offered: Map<Caller, Text> = Map(),
  in_use: Map<Caller, Text> = Map(),
}

pub fn Sessions.new() -> Sessions { Sessions {} }

// Returns `fresh` as the caller's next ticket. But a join that was repeated on its way gets the
// same ticket twice, so it doesn't matter which reply the caller sees.
pub fn Sessions.offer(
  edit self,
  caller: Caller,
  peer: net.Peer,
  fresh: Str,
  now: MonotonicTime,
) -> Text {
  var ticket: Text = fresh
  if @offered.get(caller) is some(earlier) and @by_ticket.swap_remove(earlier)?.peer == peer {
    ticket = earlier
  }

  @by_ticket[ticket] = Session { caller, peer, last_heard: now }
  @offered[caller] = ticket
  ticket
}

// Returns whose ticket this is, if it's good. Its first use ends the caller's earlier session.
pub fn Sessions.admit(edit self, ticket: Str, peer: net.Peer, now: MonotonicTime) -> Caller? {
  edit session = try @by_ticket.get(ticket)
  if session.peer != peer or not session.is_live(now) { return none }
  session.last_heard = now
  caller = copy session.caller
  if @offered.get(caller) == ticket {
    @end(caller)
    @offered.swap_remove(caller)
    @in_use[caller] = ticket
  }

  caller
}

pub fn Sessions.end(edit self, caller: Caller) {
  if @in_use.swap_remove(caller) is some(ticket) { @by_ticket.swap_remove(ticket) }
}

// Where to send a caller's packets, or none if they aren't here.
pub fn Sessions.address_of(self, caller: Caller, now: MonotonicTime) -> net.Peer? {
  session = try @by_ticket.get(try @in_use.get(caller))
  if session.is_live(now) { session.peer } else { none }
}
