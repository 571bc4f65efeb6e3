// How long bytes take on the air. Every time here is in microseconds.

// A bundle's preamble, its acknowledgment and the gaps around them, whatever it carries.
pub const bundle_overhead = 100

// A bundle always has time for a byte, even at the lowest speed.
pub const shortest_slot = 200
pub const longest_bundle = 4_000

// The time that one bundle is allowed.
pub type Slot = Int where shortest_slot <= it <= longest_bundle

// A reading of the tower's clock, which has the range of a Duration.
pub type Time = Int where 0 <= it <= latest_time
pub const latest_time = 1 << 60

// The longest bundle holds a little less than this at the highest speed.
pub type BundleSize = Int where 0 <= it <= 5_000_000

pub type Kbps = Int where 100 <= it <= 10_000_000
pub type Percent = Int where 0 <= it <= 100

// A customer's radio link. `loss` is the chance that a bundle has to be sent again.
pub data Link { kbps: Kbps, loss: Percent = 0 }

// The time that a bundle of this size takes.
pub fn time_for(bytes: BundleSize, kbps: Kbps) -> Int {
  // The bits fit in what's left after the overhead, and wouldn't in a microsecond less.
  claim (result - 101) * kbps < bytes * 8 * 1_000 <= (result - 100) * kbps

  bundle_overhead + (bytes * 8_000).ceil_div(kbps)
}

// The size of the largest bundle that fits in a slot.
pub fn capacity(slot: Slot, kbps: Kbps) -> BundleSize {
  claim result >= 1
  claim time_for(result, kbps) <= slot < time_for(result + 1, kbps)

  (slot - bundle_overhead) * kbps / 8_000
}

expect time_for(1_000, 8_000) == 1_100
expect time_for(1_000, 80_000) == 200
expect time_for(1, 10_000_000) == 101
expect capacity(4_000, 8_000) == 3_900
expect capacity(shortest_slot, 100) == 1
