// Who is calling, and from where.
//
// A sender's address can be forged. So a token only gets a ticket, which is sent to that address
// and is good from no other. The relay sends a caller's packets there once the ticket has come
// back. An address can pass to another household, so it belongs to the last customer to do that.
import net
import ./customer { Side }

// After this long without a word, a caller is taken to have gone.
const patience = 5m

pub type Role = end(Side) | operator

// For an end, `name` is the customer's.
pub data Caller { name: Text, role: Role }

// Reads a name from the tokens file: "ann/home", "ann/network" or "pat/operator".
pub fn Caller.from_name(text: Str) -> Caller? {
  claim if result is some(caller) {
    text
      == caller.name + match caller.role {
        :end(:home) => "/home"
        :end(:network) => "/network"
        :operator => "/operator"
      }
  }

  (name, role) = text.cut_last('/')
  if role == "operator" { return Caller { name, role: :operator } }
  Caller { name, role: :end(try Side.from_name(try role)) }
}

type Session { caller: Caller, peer: net.Peer, last_heard: MonotonicTime }

fn Session.is_live(self, now: MonotonicTime) -> Bool { now - @last_heard < patience }

// A caller has at most two tickets, so the tokens file bounds all of this.
pub type Sessions {
  by_ticket: Map<Text, Session> = Map(),
  offered: Map<Caller, Text> = Map(),
  in_use: Map<Caller, Text> = Map(),
  receivers: Map<(net.Peer, Side), Text> = Map(),  // whose home or network has a session there
}
  // A caller's tickets are their own, and there are no others.
  claim every caller, ticket in @offered { @by_ticket.get(ticket)?.caller == caller }
  claim every caller, ticket in @in_use {
    @by_ticket.get(ticket)?.caller == caller and @offered.get(caller) != ticket
  }

  claim every ticket, session in @by_ticket {
    @offered.get(session.caller) == ticket or @in_use.get(session.caller) == ticket
  }

  // `receivers` has just the sessions of homes and networks, so that none has to be searched for.
  claim every (peer, side), name in @receivers {
    @receives_at(Caller { name, role: :end(side) }, peer)
  }
  claim every caller, ticket in @in_use {
    if caller.role is :end(side) and @by_ticket.get(ticket) is some(session) {
      @receivers.get((session.peer, side)) == caller.name
    }
  }

  // No address and port gets the packets of two customers.
  claim every one: Caller, other: Caller, peer: net.Peer {
    if @receives_at(one, peer) and @receives_at(other, peer) { one.name == other.name }
  }

  // Only an offer makes a ticket, and none ever passes to another caller or address.
  claim every method except [offer] {
    every ticket, session in @by_ticket {
      (old self).is_ticket_of(ticket, session.caller, session.peer)
    }
  }

  // Packets go to an address only once its ticket has come back.
  claim every method except [admit] {
    every caller, ticket in @in_use { (old @in_use).get(caller) == ticket }
  }

// Whether this ticket was given to this caller, at this address.
pub spec fn Sessions.is_ticket_of(self, ticket: Str, caller: Caller, peer: net.Peer) -> Bool {
  @by_ticket.get(ticket) is some(session) and session.caller == caller and session.peer == peer
}

// Whether this is a home or a network, whose packets go to this address while its session lasts.
spec fn Sessions.receives_at(self, caller: Caller, peer: net.Peer) -> Bool {
  caller.role is :end(_)
    and @in_use.get(caller) is some(ticket)
    and @by_ticket.get(ticket)?.peer == peer
}

// Nobody but this caller has lost a ticket or a session.
spec fn spares_others(was: Sessions, now: Sessions, caller: Caller) -> Bool {
  (every ticket, session in was.by_ticket {
    if session.caller != caller { now.by_ticket.get(ticket) == session }
  })
    and every other: Caller {
      if other != caller { now.in_use.get(other) == was.in_use.get(other) }
    }
}

// Another customer's sessions at this address have ended. Apart from that, nobody but this caller
// has lost a ticket or a session.
spec fn takes_address(was: Sessions, now: Sessions, caller: Caller, peer: net.Peer) -> Bool {
  (every ticket, session in was.by_ticket {
    if session.caller.name != caller.name
        and session.caller.role is :end(_)
        and session.peer == peer
        and was.in_use.get(session.caller) == ticket {
      not now.by_ticket.has(ticket)
    } else {
      session.caller == caller or now.by_ticket.get(ticket) == session
    }
  })
    and every other: Caller {
      if other.name != caller.name and was.receives_at(other, peer) {
        not now.in_use.has(other)
      } else {
        other == caller or now.in_use.get(other) == was.in_use.get(other)
      }
    }
}

pub fn Sessions.new() -> Sessions {
  claim result.by_ticket.is_empty()

  Sessions {}
}

// Returns `fresh` as the caller's next ticket. But a join that was repeated on its way gets the
// same ticket twice, so it doesn't matter which reply the caller sees. Returns none if
// `fresh` is somebody's ticket already.
pub fn Sessions.offer(
  edit self,
  caller: Caller,
  peer: net.Peer,
  fresh: Str,
  now: MonotonicTime,
) -> Text? {
  claim (result is none) == (old @by_ticket).has(fresh)
  claim if result is some(given) {
    @is_ticket_of(given, caller, peer)
      and (not (old @by_ticket).has(given) or (old self).is_ticket_of(given, caller, peer))
  }

  claim every ticket, session in @by_ticket {
    result == ticket or (old self).is_ticket_of(ticket, session.caller, session.peer)
  }

  claim spares_others(old self, self, caller)

  if @by_ticket.has(fresh) { return none }
  var ticket: Text = fresh
  if @offered.get(caller) is some(earlier) and @by_ticket.swap_remove(earlier)?.peer == peer {
    ticket = earlier
  }

  @by_ticket[ticket] = Session { caller, peer, last_heard: now }
  @offered[caller] = ticket
  ticket
}

// Returns whose ticket this is, if it's good. Its first use ends the caller's earlier session, and
// for a home or a network, any that another customer has at this address.
pub fn Sessions.admit(edit self, ticket: Str, peer: net.Peer, now: MonotonicTime) -> Caller? {
  claim if result is some(caller) {
    (old self).is_ticket_of(ticket, caller, peer)
      and @in_use.get(caller) == ticket
      and if caller.role is :end(_) and (old @offered).get(caller) == ticket {
        takes_address(old self, self, caller, peer)
      } else {
        spares_others(old self, self, caller)
      }
  } else {
    identical(self, old self)
  }

  claim (result is not none)
    == ((old @by_ticket).get(ticket) is some(held)
      and held.peer == peer
      and now - held.last_heard < 5m)

  edit session = try @by_ticket.get(ticket)
  if session.peer != peer or not session.is_live(now) { return none }
  session.last_heard = now
  caller = copy session.caller
  if @offered.get(caller) == ticket {
    @end(caller)
    if caller.role is :end(side) {
      @clear_address(caller, peer)
      @receivers[(peer, side)] = caller.name
    }

    @offered.swap_remove(caller)
    @in_use[caller] = ticket
  }

  caller
}

// Ends any sessions that another customer has at this address.
fn Sessions.clear_address(edit self, caller: Caller, peer: net.Peer) {
  claim takes_address(old self, self, caller, peer) and identical(@offered, old @offered)
  claim @in_use.get(caller) == (old @in_use).get(caller)
  claim every ticket, session in @by_ticket { (old @by_ticket).get(ticket) == session }
  claim every other: Caller {
    if @receives_at(other, peer) { other.name == caller.name }
  }

  for side in [Side.home, Side.network] {
    if @receivers.get((peer, side)) is some(name) and name != caller.name {
      @end(Caller { name, role: :end(side) })
    }
  }
}

pub fn Sessions.end(edit self, caller: Caller) {
  claim not @in_use.has(caller) and spares_others(old self, self, caller)

  ticket = @in_use.swap_remove(caller) else return
  session = @by_ticket.swap_remove(ticket) else never
  if caller.role is :end(side) { @receivers.swap_remove((session.peer, side)) }
}

// Where to send a caller's packets, or none if they aren't here.
pub fn Sessions.address_of(self, caller: Caller, now: MonotonicTime) -> net.Peer? {
  claim if result is some(peer) {
    @in_use.get(caller) is some(ticket) and @is_ticket_of(ticket, caller, peer)
  }

  claim if result is some(peer) and caller.role is :end(_) { @receives_at(caller, peer) }

  claim (result is not none)
    == (@in_use.get(caller) is some(ticket)
      and @by_ticket.get(ticket) is some(held)
      and now - held.last_heard < 5m)

  session = try @by_ticket.get(try @in_use.get(caller))
  if session.is_live(now) { session.peer } else { none }
}
