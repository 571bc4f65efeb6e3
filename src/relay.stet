// Answers each datagram, and keeps the tower's clock in step with the real one. One task does all
// of that, so nothing here is shared.
import codec
import net
import sockets { Datagrams }
import tasks
import server/auth_throttle
import server/config
import ./antenna { Delivery }
import ./customer { Lane }
import ./protocol { Command, Operation, Refusal }
import ./report { Readings }
import ./sessions { Caller, Sessions }
import ./totals
import ./tower { Place, Tower, is_seat_of }

const max_datagram_size = 65_536

// This many datagrams are read between waits, so that a flood can't hold off a shutdown.
const batch_size = 64

pub type Relay {
  socket: net.Socket,
  tokens: config.Tokens,
  tower: Tower,
  sessions: Sessions = Sessions(),
  readings: Readings = Readings(),
  started: MonotonicTime,  // when the tower's clock read 0
  now: MonotonicTime,
}

pub fn Relay.new(take socket: net.Socket, take tokens: config.Tokens, take tower: Tower) -> Relay {
  now = Clock.monotonic()
  Relay { socket, tokens, tower, started: now, now }
}

// Returns true if it was canceled, and false if the socket failed.
pub fn Relay.serve(edit self) -> Bool {
  // This covers the libraries too. Each function that's listed says what it assumes.
  claim never panics except [totals.add, clock_went_back, token_names_nobody]

  var datagram = List<u8>()
  datagram.reserve(max_datagram_size + 1)
  while not tasks.is_canceled() {
    @catch_up()
    datagram.clear()

    // A time limit would be rounded up to a millisecond, which is longer than many bundles.
    pause = @time_to_next_event()
    (received, _) = tasks.race(
      () => Udp.receive(@socket, edit datagram, max_datagram_size),
      () => Timer.sleep(pause),
    )
    match received {
      :ok(_, sender) => @handle(sender, datagram)
      :refused | :timed_out | :canceled => continue
      :closed | :malformed => return false
    }

    for _ in 1..batch_size {
      datagram.clear()
      :ok(_, sender) = Udp.receive_now(@socket, edit datagram, max_datagram_size) else break
      @handle(sender, datagram)
    }
  }

  true
}

fn clock_went_back() -> never { panic("the monotonic clock never goes back") }

fn token_names_nobody() -> never { panic("main has checked each token's name") }

fn Relay.time_to_next_event(self) -> Duration {
  event = @tower.next_event() else return forever
  1us * (event - @tower.now)
}

// The datagram that a packet is owed, and where it goes. It's none only if its receiver has gone.
spec fn owed_for(
  delivery: Delivery,
  sessions: Sessions,
  now: MonotonicTime,
) -> (net.Peer, List<u8>)? {
  address =
    try sessions.address_of(Caller { name: delivery.customer, role: :end(delivery.to) }, now)
  (address, protocol.packet_message(delivery.packet.bytes))
}

// Brings the tower up to the present, and passes on the packets that have crossed the air.
fn Relay.catch_up(edit self) {
  // A packet goes, as it is, to the address of the caller whom it's for.
  claim before Udp.reply(_, address, bytes) {
    last Tower.advance_to returned deliveries
      and last Sessions.address_of(_, receiver, _) returned found
      and found == address
      and any delivery in deliveries {
        receiver.name == delivery.customer
          and receiver.role == :end(delivery.to)
          and bytes == protocol.packet_message(delivery.packet.bytes)
      }
  }

  // Each one is sent, once and in order, whoever else has gone.
  claim Tower.advance_to.calls.size == 1
  claim last Tower.advance_to returned deliveries
    and Udp.reply.calls.map(call => (call.args.to, call.args.bytes))
      == deliveries.filter_map(delivery => owed_for(delivery, @sessions, @now))

  // Each packet that the system doesn't take is still on the tower's books, as dropped.
  claim last Tower.advance_to returned deliveries
    and @tower.undelivered() + deliveries.size
      == (old @tower).undelivered() + Udp.reply.calls.count(call => call.result is not :sent)

  // Each is counted at once, against the customer whom it was for.
  claim before Tower.note_send_error(_, customer) {
    last Udp.reply returned result_of_send
      and result_of_send is not :sent
      and last Sessions.address_of(_, receiver, _) returned _
      and receiver.name == customer
      and Tower.note_send_error.calls.size + 1
        == Udp.reply.calls.count(call => call.result is not :sent)
  }

  @now = Clock.monotonic()
  time = (@now - @started).micros()
  if time < @tower.now { clock_went_back() }
  deliveries = @tower.advance_to(time)
  for done, delivery in deliveries {
    invariant Udp.reply.calls.map(call => (call.args.to, call.args.bytes))
      == deliveries[..done].filter_map(each => owed_for(each, @sessions, @now))
    invariant Tower.note_send_error.calls.size
      == Udp.reply.calls.count(call => call.result is not :sent)

    receiver = Caller { name: delivery.customer, role: :end(delivery.to) }
    address = @sessions.address_of(receiver, @now) else continue
    outcome = Udp.reply(@socket, address, protocol.packet_message(delivery.packet.bytes))
    if outcome is not :sent { @tower.note_send_error(delivery.customer) }
  }
}

fn Relay.handle(edit self, sender: net.Peer, datagram: [u8]) {
  // A command runs for the owner of the ticket that came with it, from that ticket's address.
  claim before Sessions.admit(_, ticket, peer, _) {
    peer == sender and protocol.parse(datagram) is some(:with_ticket(given, _)) and given == ticket
  }

  claim before Relay.run(_, caller, command) {
    last Sessions.admit returned owner
      and owner == caller
      and protocol.parse(datagram) is some(:with_ticket(_, words))
      and protocol.parse_command(words) == command
  }

  claim before Relay.join(_, peer, _) { peer == sender }

  @catch_up()
  request = protocol.parse(datagram) else return
  reply = {
    match request {
      :join(token) => @join(sender, token)
      :with_ticket(ticket, command) => {
        caller = @sessions.admit(ticket, sender, @now) else fail Refusal.bad_ticket
        @run(caller, protocol.parse_command(command) else fail Refusal.bad_command)
      }
    }
  } catch refusal {
    // A sender's address can be forged, so a stranger never gets more bytes than they sent.
    if refusal.reply().size > datagram.size { return }
    refusal.reply()
  }

  if not reply.is_empty() { _ = Udp.reply(@socket, sender, reply) }
}

fn Relay.join(edit self, sender: net.Peer, token: Str) -> Text fails Refusal {
  // A ticket is offered only to the owner of the token, at the address that it came from.
  claim before Sessions.offer(_, caller, peer, _, _) {
    peer == sender
      and last auth_throttle.verify_token_text(_, checked, _) returned outcome
      and checked == token
      and outcome is :valid(owner)
      and Caller.from_name(owner) == caller
  }

  connection = Datagrams.accept_sender(@socket, sender) else fail :try_later
  name = match auth_throttle.verify_token_text(connection, token, @tokens) {
    :valid(owner) => owner
    :invalid => fail :bad_token
    :try_later => fail :try_later
  }

  caller = Caller.from_name(name) else token_names_nobody()
  fresh = codec.hex(Random.bytes(protocol.ticket_bytes))
  ticket = @sessions.offer(caller, sender, fresh, @now) else fail :try_later
  "ticket {ticket}\n"
}

// Returns the reply, which is empty for a packet.
fn Relay.run(edit self, caller: Caller, command: Command) -> Text fails Refusal {
  claim if caller.role is not :operator {
    Tower.set_link never called
      and Tower.set_shares never called
      and Tower.note_realigned never called
      and Readings.page never called
  }

  // A packet is queued only in its sender's own seat, on its way to their partner. It's urgent
  // just if they rushed it.
  claim before Tower.accept(tower, place, lane, packet) {
    is_seat_of(tower.antennas, place, caller.name)
      and caller.role == :end(lane.to().other())
      and match lane {
        :ordinary(_) => command is :send(sent) and packet == sent
        :urgent(_) => command is :rush(rushed) and packet == rushed
      }
  }

  claim before Sessions.end(_, leaver) { leaver == caller }
  claim if command is :operate(_) { identical(@sessions, old @sessions) }
  claim before Readings.page(_, operator, _, number) {
    operator == caller.name and command is :operate(:report(asked)) and number == asked
  }

  match (caller.role, command) {
    (_, :hello) => {}
    (_, :leave) => @sessions.end(caller)
    (:end(side), :send(packet)) => {
      @forward(caller.name, :ordinary(side.other()), packet)
      return ""
    }
    (:end(side), :rush(packet)) => {
      @forward(caller.name, :urgent(side.other()), packet)
      return ""
    }
    (:operator, :operate(operation)) => return @operate(caller.name, operation)
    (:operator, :send(_) | :rush(_)) | (:end(_), :operate(_)) => fail :not_allowed
  }

  "ok\n"
}

fn Relay.operate(edit self, operator: Str, operation: Operation) -> Text fails Refusal {
  claim before Tower.set_link(tower, place, link) {
    operation is :link(customer, asked)
      and is_seat_of(tower.antennas, place, customer)
      and link == asked
  }

  claim before Tower.set_shares(tower, place, shares) {
    operation is :shares(customer, asked)
      and is_seat_of(tower.antennas, place, customer)
      and shares == asked
  }

  claim before Tower.note_realigned(tower, place) {
    operation is :realigned(customer) and is_seat_of(tower.antennas, place, customer)
  }

  // A refusal changes nothing on the tower.
  claim if fails { identical(@tower, old @tower) }

  match operation {
    :link(customer, link) => @tower.set_link(@place_of(customer), link)
    :shares(customer, shares) => @tower.set_shares(@place_of(customer), shares)
    :realigned(customer) => @tower.note_realigned(@place_of(customer))
    :report(page) => return @readings.page(operator, @tower, page) else fail :no_such_page
  }

  "ok\n"
}

// No airtime is spent on a packet that nobody is there to receive.
fn Relay.forward(edit self, customer: Str, lane: Lane, packet: [u8]) fails Refusal {
  partner = Caller { name: customer, role: :end(lane.to()) }
  if @sessions.address_of(partner, @now) is none { fail :no_partner }
  @tower.accept(@place_of(customer), lane, packet)
}

fn Relay.place_of(self, customer: Str) -> Place fails Refusal {
  @tower.place_of(customer) else fail :no_such_customer
}
