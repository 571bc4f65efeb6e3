// Answers each datagram. The relay's state has one owner, so nothing here is shared.
import codec
import net
import sockets { Datagrams }
import server/auth_throttle
import server/config
import ./protocol { Refusal }

const max_datagram_size = 65_536

pub type Relay { socket: net.Socket, tokens: config.Tokens }

pub fn Relay.new(take socket: net.Socket, take tokens: config.Tokens) -> Relay {
  Relay { socket, tokens }
}

// Returns true if it was canceled, and false if the socket failed.
pub fn Relay.serve(edit self) -> Bool {
  var datagram = List<u8>()
  loop {
    datagram.clear()
    match Udp.receive(@socket, edit datagram, max_datagram_size) {
      :ok(_, sender) => @handle(sender, datagram)
      :refused | :timed_out => {}
      :canceled => return true
      :closed | :malformed => return false
    }
  }
}

fn Relay.handle(edit self, sender: net.Peer, datagram: [u8]) {
  :join(token) = protocol.parse(datagram) else return
  reply = @join(sender, token) catch refusal {
    // A sender's address can be forged, so a stranger never gets more bytes than they sent.
    if refusal.reply().size > datagram.size { return }
    refusal.reply()
  }

  _ = Udp.reply(@socket, sender, reply)
}

fn Relay.join(edit self, sender: net.Peer, token: Str) -> Text fails Refusal {
  connection = Datagrams.accept_sender(@socket, sender) else fail :try_later
  match auth_throttle.verify_token_text(connection, token, @tokens) {
    :valid(_) => "ticket {codec.hex(Random.bytes(protocol.ticket_bytes))}\n"
    :invalid => fail :bad_token
    :try_later => fail :try_later
  }
}
