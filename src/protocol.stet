// What callers and the relay say to each other. Each datagram is one message.

// A ticket is this many random bytes, written in hex.
pub const ticket_bytes = 16

pub type Request = join(token: Str)

pub table Refusal | code: Str {
  bad_token       | "bad-token"
  try_later       | "try-later"
}

// Returns none for a datagram that isn't of this protocol, as none of the relay's own are.
pub fn parse(datagram: [u8]) -> Request? {
  :join((try (try datagram.strip_prefix("join ")).utf8()).trim())
}

pub fn Refusal.reply(self) -> Text { "error {@code}\n" }

expect parse("join secret\n") == :join("secret")
expect parse("error bad-token\n") is none
