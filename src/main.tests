// These tests run the real main on a simulated network and clock.
import server/scenarios { checkpoint, send_sigterm, udp_connect_to, write_bytes }

with scenarios

const server_port: net.Port = 8090
const callers: List<Text> = ["ann/home", "ann/network"]

fn token_of(caller: Str) -> Text { "the-secret-of-{caller}" }

fn with_server(scenario: fn()) {
  tokens = callers.map(caller => "{caller} 0 {token_of(caller)}\n").join("")
  scenarios.run(
    main,
    settings: ["--listen", "127.0.0.1:8090", "--tokens", "tokens"],
    files: [("tokens", tokens)],
    scenario,
  )
}

// Sends a datagram from the named socket, and returns the next one that arrives there, if any.
fn send(socket: Str, datagram: Str) -> Text {
  udp_connect_to(socket, server_port)
  write_bytes(socket, datagram, 100ms).bytes().utf8_lossy()
}

test "a token gets a ticket" {
  with_server(() => {
    expect send("a", "join {token_of("ann/home")}\n").starts_with("ticket ")
    expect send("b", "join {token_of("eve/home")}\n") == "error bad-token\n"
  })
}

test "a stranger gets no more bytes than they sent" {
  with_server(() => {
    expect send("eve", each("join x", "error bad-token\n", "GET / HTTP/1.1\r\n\r\n")) == ""
  })
}

test "a shutdown is prompt" {
  with_server(() => {
    since = checkpoint()
    send_sigterm()
    expect since.exit_codes() == [0] and checkpoint().at - since.at < 1000
  })
}
