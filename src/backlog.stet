// The packets of one kind, urgent or ordinary, that wait to go one way over one customer's link.
//
// On the air they are a stream of bytes, which a bundle may cut anywhere. So a bundle can hold many
// small packets, and a large packet on a slow link spreads over several bundles.
import ./radio { Kbps, Time, longest_bundle }

// What the radio adds to each packet.
pub const packet_overhead = 40

// The relay gives up after this many bundles in a row have failed.
pub const max_attempts = 8

// A backlog is full at a tenth of a second of airtime, so that a slow link isn't also a laggy one.
const max_queued_ms = 100

// To save memory, a fast link's backlog stops at this size, unless its customer's turns need more.
const usual_queued_bytes = 256 * 1024

// Speech that's this old is of no use. It's in microseconds.
const urgent_lifetime = 200_000

// The most turns that a customer has for each turn of a neighbor's. They may come all in a row.
pub type Turns = Int where 1 <= it <= 100

// `taken` is when the relay took it.
pub data Packet { bytes: List<u8>, taken: Time }

pub type Backlog {
  packets: Deque<Packet> = Deque(),
  pub readonly unsent: Size = 0,  // in bytes on the air
  sent_of_first: Int = 0,
  pub readonly failures: Int where 0 <= it < max_attempts = 0,  // of bundles in a row
}
  // The count of unsent bytes is exact, so it's 0 only when no packet is left.
  claim @unsent + @sent_of_first
    == @packets.into_list().sum(packet => packet.bytes.size + packet_overhead)
  claim if @packets.first() is some(first) {
    0 <= @sent_of_first < first.bytes.size + packet_overhead
  } else {
    @sent_of_first == 0
  }

  claim every later, packet in @waiting() {
    every earlier in 0..later { @waiting()[earlier].taken <= packet.taken }
  }

// How many bytes make a backlog full. It has room for its customer's turns, and for the bundle on
// the air. With less they'd run out, and so give up airtime, just after losing packets.
pub fn limit_for(kbps: Kbps, turns: Turns) -> Int {
  for_turns = (turns + 1) * (kbps * longest_bundle / 8_000)
  min(kbps * max_queued_ms / 8, max(usual_queued_bytes, for_turns))
}

// Whether an urgent packet that was taken then is too old to send. An expired packet is dropped as
// late, and so are any younger ones that `drop_late` skips with it.
pub fn is_expired(taken: Time, now: Time) -> Bool {
  claim result == (now - taken >= 200_000)

  now - taken >= urgent_lifetime
}

pub fn Backlog.new() -> Backlog { Backlog {} }

// The packets that have neither arrived nor been dropped, oldest first.
pub spec fn Backlog.waiting(self) -> [Packet] { @packets.items() }

// Whether every packet has fewer unsent bytes than this ahead of it. The newest has the most.
pub spec fn Backlog.fits_in(self, limit: Int) -> Bool {
  if @packets.last() is some(newest) { @unsent - (newest.bytes.size + packet_overhead) < limit }
}

// Whether every packet had been taken by this time.
pub spec fn Backlog.is_taken_by(self, time: Int) -> Bool {
  every packet in @waiting() { packet.taken <= time }
}

fn size_on_air(packet: Packet) -> Size { packet.bytes.size + packet_overhead }

pub fn Backlog.is_empty(self) -> Bool {
  claim result == @packets.is_empty()

  @unsent == 0
}

// Returns false if the backlog is full. An empty one has room for a packet of any size.
pub fn Backlog.add(edit self, bytes: [u8], now: Time, kbps: Kbps, turns: Turns) -> Bool {
  proved require @is_taken_by(now)
  claim result == (old @unsent < limit_for(kbps, turns))
  claim if (old self).is_empty() { result }
  claim if result {
    @waiting() == (old self).waiting() + [Packet { bytes, taken: now }]
      and @unsent == old @unsent + bytes.size + packet_overhead
  } else {
    identical(self, old self)
  }

  claim @failures == old @failures

  if @unsent >= limit_for(kbps, turns) { return false }
  packet = Packet { bytes, taken: now }
  @unsent += size_on_air(packet)
  @packets.push_back(packet)
  true
}

// Drops the newest packets, until it holds only what `add` would accept. Returns how many went.
pub fn Backlog.trim(edit self, kbps: Kbps, turns: Turns) -> Size {
  claim result + @waiting().size == (old self).waiting().size
    and @waiting() == (old self).waiting()[..@waiting().size]
  claim @fits_in(limit_for(kbps, turns))
  claim if (old self).fits_in(limit_for(kbps, turns)) {
    result == 0 and identical(self, old self)
  } else {
    result > 0 and @unsent >= limit_for(kbps, turns)
  }

  claim @failures == old @failures

  limit = limit_for(kbps, turns)
  held = @packets.size
  while @packets.last() is some(newest) and @unsent - size_on_air(newest) >= limit {
    @unsent -= size_on_air(newest)
    @packets.pop_back()
  }

  held - @packets.size
}

// Records that the next `bytes` got through, and returns the packets that they complete.
pub fn Backlog.succeed(edit self, bytes: Size) -> List<Packet> {
  require bytes <= @unsent
  claim result + @waiting() == (old self).waiting()
  claim @unsent == old @unsent - bytes and @failures == 0

  @failures = 0
  @unsent -= bytes
  @sent_of_first += bytes
  var complete = List<Packet>()
  while @packets.first() is some(first) and size_on_air(first) <= @sent_of_first {
    @sent_of_first -= size_on_air(first)
    complete.push(@packets.remove(0))
  }

  complete
}

// Records that the next `bytes` didn't get through. They stay at the front for a retry, until the
// last attempt drops every packet that had a part in it. Returns how many were dropped.
pub fn Backlog.miss(edit self, bytes: Size) -> Size {
  require bytes <= @unsent
  claim result <= (old self).waiting().size and @waiting() == (old self).waiting()[result..]
  claim if old @failures + 1 < max_attempts {
    result == 0 and @failures == old @failures + 1 and @unsent == old @unsent
  } else {
    @failures == 0 and @unsent <= old @unsent - bytes
  }

  // A packet that had no part in the bundle isn't dropped with it.
  claim if result > 0 {
    old @unsent - @unsent - size_on_air((old self).waiting()[result - 1]) < bytes or bytes == 0
  }

  if @failures + 1 < max_attempts {
    @failures += 1
    return 0
  }

  dropped = @succeed(bytes).size
  if @sent_of_first == 0 { return dropped }
  @drop_oldest()
  dropped + 1
}

// Whether the oldest packet has expired with only a part of it across.
pub spec fn Backlog.is_cut_off(self, time: Int) -> Bool {
  @sent_of_first > 0 and @packets.first() is some(oldest) and time - oldest.taken >= 200_000
}

// Drops an urgent backlog's late packets, and returns how many went.
//
// Those are the expired ones, and sometimes younger ones too. If an expired packet was partly sent,
// those behind it are likely to be begun too late as well, and then none would ever arrive. So the
// backlog catches up, by keeping only what one bundle can carry.
pub fn Backlog.drop_late(edit self, now: Time, kbps: Kbps) -> Size {
  claim result <= (old self).waiting().size and @waiting() == (old self).waiting()[result..]
  claim every packet in @waiting() { not is_expired(packet.taken, now) }
  claim if (old self).is_cut_off(now) { @unsent <= radio.capacity(longest_bundle, kbps) }

  // No more go than that takes.
  claim if result > 0 {
    last = (old self).waiting()[result - 1]
    is_expired(last.taken, now)
      or ((old self).is_cut_off(now)
        and @unsent + size_on_air(last) > radio.capacity(longest_bundle, kbps))
  }

  claim if result == 0 { identical(self, old self) } else { @failures == 0 }
  claim @unsent <= old @unsent

  held = @packets.size
  was_partly_sent = @sent_of_first > 0
  while @packets.first() is some(oldest) and is_expired(oldest.taken, now) { @drop_oldest() }
  if was_partly_sent and @packets.size < held {
    while @unsent > radio.capacity(longest_bundle, kbps) { @drop_oldest() }
  }

  held - @packets.size
}

// Gives up on the oldest packet, however much of it has been sent.
fn Backlog.drop_oldest(edit self) {
  proved require not @packets.is_empty()
  claim @waiting() == (old self).waiting()[1..] and @failures == 0

  @unsent -= size_on_air(@packets.remove(0)) - @sent_of_first
  @sent_of_first = 0
  @failures = 0
}
