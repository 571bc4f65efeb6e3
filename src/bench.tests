// The rig for a test that runs a tower on its own clock. Times are in microseconds.
//
// Build a `Bench`, `send` packets or `flood` customers, and `run_until` a time. Then see what was
// `heard`, and the report's `figures`.
import ./antenna { Bundle, Delivery }
import ./customer { Lane, Side }
import ./pages
import ./plan { AntennaPlan, CustomerPlan, Plan }
import ./radio { Kbps, Link, Time }
import ./report { Readings }
import ./rota { Shares }
import ./tower { Place, Tower }

pub const second = 1_000_000
pub const download: Lane = :ordinary(:home)
pub const call: Lane = :urgent(:home)

// With its overhead, a packet of this size is 1,000 bytes on the air.
pub const kilobyte = 960

// For "c" and 3, these are c01, c02 and c03. They serve as names, and as packets' labels.
pub fn numbered(prefix: Str, count: Size) -> List<Text> {
  List.filled_by(count, index => "{prefix}{(index + 1).zero_pad(2)}")
}

// At 8,000 kbit/s, a byte takes a microsecond.
pub fn customers(names: [Text], kbps: Kbps = 8_000, shares: Shares = 1) -> List<CustomerPlan> {
  names.map(name => CustomerPlan { name, aligned_kbps: kbps, shares })
}

// A packet is its label, padded with spaces to its size.
pub data Arrival { label: Text, to: Side, size: Int, time: Int }

pub type Bench {
  pub tower: Tower,
  pub readonly arrivals: List<Arrival> = [],
  pub readonly bundles: List<Bundle> = [],  // of the first antenna
}

// Each antenna is a list of its customers, and `rivals` has the pairs of antennas that interfere.
pub fn Bench.new(antennas: [List<CustomerPlan>], rivals: [(Int, Int)] = []) -> Bench {
  plans = List.filled_by(antennas.size, index => AntennaPlan {
    name: "a{index}",
    interferes_with: rivals.filter(pair => pair.0 == index).map(pair => "a{pair.1}"),
    customers: antennas[index],
  })

  Bench { tower: Tower(Plan { antennas: plans }, 1) }
}

pub fn Bench.place(self, name: Str) -> Place { @tower.place_of(name) else panic("no {name} here") }

pub fn Bench.send(edit self, name: Str, lane: Lane, label: Str, size: Size = kilobyte) {
  @tower.accept(@place(name), lane, label.pad_end(size))
}

pub fn Bench.send_all(edit self, name: Str, lane: Lane, labels: [Text], size: Size = kilobyte) {
  for label in labels { @send(name, lane, label, size) }
}

pub fn Bench.link(edit self, name: Str, link: Link) { @tower.set_link(@place(name), link) }

pub fn Bench.set_shares(edit self, name: Str, shares: Shares) {
  @tower.set_shares(@place(name), shares)
}

pub fn Bench.realign(edit self, name: Str) { @tower.note_realigned(@place(name)) }

// The clock stops at the end of each bundle, so that every arrival has its exact time.
pub fn Bench.run_until(edit self, time: Time) {
  while @tower.now < time {
    if @tower.antennas[0].on_air is some(bundle) and @bundles.last() != bundle {
      @bundles.push(bundle)
    }

    for Delivery { to, packet, .. } in @tower.advance_to(min(@tower.next_event() else time, time)) {
      label = packet.bytes.utf8_lossy()
      @arrivals.push(Arrival { label: label.trim(), to, size: label.size, time: @tower.now })
    }
  }
}

pub fn Bench.run_for(edit self, time: Int) { @run_until(@tower.now + time) }

// Runs the clock, and sends each of these customers a burst of downloads at the start of every
// period. Those are labeled with the customer's name. The defaults make 40 Mbit/s for a second.
pub fn Bench.flood(
  edit self,
  names: [Text],
  time: Int = second,
  period: Int = 1_000,
  burst: Size = 5,
  size: Size = kilobyte,
) {
  for _ in 0..time / period {
    for name in names {
      for _ in 0..burst { @send(name, download, name, size) }
    }

    @run_for(period)
  }
}

// The packets that have arrived, of those whose label has this prefix.
pub fn Bench.heard(self, prefix: Str) -> List<Arrival> {
  @arrivals.filter(each => each.label.starts_with(prefix))
}

pub fn Bench.labels(self, prefix: Str) -> List<Text> { @heard(prefix).map(each => each.label) }

pub fn Bench.times(self, prefix: Str) -> List<Int> { @heard(prefix).map(each => each.time) }

// The customer's bill.
pub fn Bench.airtime(self, name: Str) -> Int {
  Place { antenna, seat } = @place(name)
  @tower.antennas[antenna].rota.seats[seat].airtime
}

// The customer's cells in a new reading, under these headings.
pub fn Bench.figures(self, name: Str, headings: Str) -> Text {
  var readings = Readings(), number = 1
  while readings.page("pat", @tower, number) is some(page) {
    if pages.listed_in(page).has(name) { return pages.figures(page, name, headings) }
    number += 1
  }

  panic("{name} isn't in the report")
}
