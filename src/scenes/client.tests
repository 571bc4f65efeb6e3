// How a scene talks to the relay, as its callers would.
import tasks
import server/scenarios { udp_connect_to, write_bytes }
import ../main { server_port, token_of }

// Sends a datagram from the named socket, and returns the next one that arrives there, if any.
pub fn send(socket: Str, datagram: Str) -> Text {
  udp_connect_to(socket, server_port)
  write_bytes(socket, datagram, 100ms).bytes().utf8_lossy()
}

pub fn get_ticket(socket: Str, caller: Str) -> Text {
  reply = send(socket, "join {token_of(caller)}\n")
  (reply.strip_prefix("ticket ") else panic("no ticket in {reply}")).trim()
}

// A caller who has joined. `name` is their socket's, which is their own unless they share one.
pub data Client { name: Text, ticket: Text }

pub fn join(name: Str) -> Client { join_from(name, name) }

pub fn join_from(socket: Str, caller: Str) -> Client {
  client = Client { name: socket, ticket: get_ticket(socket, caller) }
  expect client.say("hello\n") == "ok\n"
  client
}

pub fn Client.say(self, command: Str) -> Text { send(@name, "{@ticket} {command}") }

// These reach the relay at one moment, and in this order. Returns the replies, joined together.
pub fn say_at_once(commands: [(Client, Text)]) -> Text {
  tasks.map(commands, ((client, command)) => client.say(command)).join("")
}

pub fn Client.receive(self, limit: Duration = 100ms) -> Text {
  write_bytes(@name, "", limit).bytes().utf8_lossy()
}

// Everything that arrives until there's a lull.
pub fn Client.receive_all(self) -> List<Text> {
  var heard = List<Text>()
  loop {
    datagram = @receive(1s)
    if datagram.is_empty() { return heard }
    heard.push(datagram)
  }
}
