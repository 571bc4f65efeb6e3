// Answers each datagram. The relay's state has one owner, so nothing here is shared.
import codec
import net
import sockets { Datagrams }
import server/auth_throttle
import server/config
import ./protocol { Command, Refusal }
import ./sessions { Caller, Sessions }

const max_datagram_size = 65_536

pub type Relay { socket: net.Socket, tokens: config.Tokens, sessions: Sessions = Sessions() }

pub fn Relay.new(take socket: net.Socket, take tokens: config.Tokens) -> Relay {
  Relay { socket, tokens }
}

// Returns true if it was canceled, and false if the socket failed.
pub fn Relay.serve(edit self) -> Bool {
  var datagram = List<u8>()
  loop {
    datagram.clear()
    match Udp.receive(@socket, edit datagram, max_datagram_size) {
      :ok(_, sender) => @handle(sender, datagram)
      :refused | :timed_out => {}
      :canceled => return true
      :closed | :malformed => return false
    }
  }
}

fn Relay.handle(edit self, sender: net.Peer, datagram: [u8]) {
  request = protocol.parse(datagram) else return
  reply = {
    match request {
      :join(token) => @join(sender, token)
      :with_ticket(ticket, command) => {
        caller = @sessions.admit(ticket, sender, Clock.monotonic()) else fail Refusal.bad_ticket
        @run(caller, protocol.parse_command(command) else fail Refusal.bad_command)
      }
    }
  } catch refusal {
    // A sender's address can be forged, so a stranger never gets more bytes than they sent.
    if refusal.reply().size > datagram.size { return }
    refusal.reply()
  }

  _ = Udp.reply(@socket, sender, reply)
}

fn Relay.join(edit self, sender: net.Peer, token: Str) -> Text fails Refusal {
  connection = Datagrams.accept_sender(@socket, sender) else fail :try_later
  name = match auth_throttle.verify_token_text(connection, token, @tokens) {
    :valid(owner) => owner
    :invalid => fail :bad_token
    :try_later => fail :try_later
  }

  caller = Caller.from_name(name) else panic("main has checked each token's name")
  fresh = codec.hex(Random.bytes(protocol.ticket_bytes))
  "ticket {@sessions.offer(caller, sender, fresh, Clock.monotonic())}\n"
}

fn Relay.run(edit self, caller: Caller, command: Command) -> Text {
  match command {
    :hello => {}
    :leave => @sessions.end(caller)
  }

  "ok\n"
}
