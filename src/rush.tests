// Urgent packets beside ordinary ones, with exact times on the tower's clock.
import ./antenna { Delivery }
import ./customer { Lane, Side }
import ./plan { AntennaPlan, CustomerPlan, Plan }
import ./radio { Kbps, Link, Time }
import ./report { Readings }
import ./tower { Place, Tower }

const second = 1_000_000
const download: Lane = :ordinary(:home)
const call: Lane = :urgent(:home)

// A packet is its label, padded with spaces.
data Arrival { label: Text, to: Side, size: Int, time: Int }

type Bench { tower: Tower, arrivals: List<Arrival> = [] }

// The customers share an antenna, which interferes with that of any rivals.
fn Bench.new(names: [Text], kbps: Kbps, rivals: [Text] = []) -> Bench {
  north = AntennaPlan {
    name: "north",
    customers: names.map(name => CustomerPlan { name, aligned_kbps: kbps }),
  }

  east = AntennaPlan {
    name: "east",
    interferes_with: ["north"],
    customers: rivals.map(name => CustomerPlan { name, aligned_kbps: kbps }),
  }

  Bench { tower: Tower(Plan { antennas: [north, east] }, 1) }
}

fn Bench.place(self, name: Str) -> Place { @tower.place_of(name) else panic("no {name} here") }

fn Bench.send(edit self, name: Str, lane: Lane, label: Str, size: Size) {
  @tower.accept(@place(name), lane, label.pad_end(size))
}

fn Bench.link(edit self, name: Str, link: Link) { @tower.set_link(@place(name), link) }

fn Bench.run_until(edit self, time: Time) {
  while @tower.now < time {
    for Delivery { to, packet, .. } in @tower.advance_to(min(@tower.next_event() else time, time)) {
      label = packet.utf8_lossy()
      @arrivals.push(Arrival { label: label.trim(), to, size: label.size, time: @tower.now })
    }
  }
}

fn Bench.heard(self, prefix: Str) -> List<Arrival> {
  @arrivals.filter(each => each.label.starts_with(prefix))
}

fn Bench.labels(self, prefix: Str) -> List<Text> { @heard(prefix).map(each => each.label) }

fn Bench.times(self, prefix: Str) -> List<Int> { @heard(prefix).map(each => each.time) }

fn numbered(prefix: Str, count: Size) -> List<Text> {
  List.filled_by(count, index => "{prefix}{(index + 1).zero_pad(2)}")
}

// The customer's cells in a new reading, under these headings.
fn Bench.figures(self, name: Str, headings: Str) -> Text {
  var readings = Readings(), page = 1
  while readings.page("pat", @tower, page) is some(text) {
    rows = text.lines().map(line => line.words().list())
    if rows.first_where(row => row[0] == name) is some(row) {
      return headings.words().map(heading => row[rows[1].find(heading) else never]).join(" ")
    }

    page += 1
  }

  panic("{name} isn't in the report")
}

test "an urgent packet passes a full download, in either direction" {
  to = each(Side.all)
  var bench = Bench(["bob"], 8_000)
  for label in numbered("d", 150) { bench.send("bob", download, label, 960) }

  bench.run_until(500)
  bench.send("bob", :urgent(to), "u", 160)
  bench.run_until(second)
  expect bench.heard("u") == [Arrival { label: "u", to, size: 160, time: 1_400 }]
  expect bench.times("d")[..3] == [1_100, 4_000, 4_000]
  expect bench.labels("d") == numbered("d", 100)
  expect bench.figures("bob", "bytes dropped") == "96160 50"
}

test "an urgent packet passes one that's partly sent, which then carries on" {
  var bench = Bench(["bob"], 8_000)
  bench.send("bob", download, "d", 9_960)
  bench.run_until(1_000)
  bench.send("bob", call, "u", 160)
  bench.run_until(second)
  expect bench.times("u") == [4_300]
  expect bench.heard("d") == [Arrival { label: "d", to: :home, size: 9_960, time: 10_600 }]
  expect bench.figures("bob", "airtime_s") == "0.010600"
}

test "a fade trims each kind separately" {
  var bench = Bench(["ann", "bob"], 40_000)
  for label in numbered("a", 10) { bench.send("ann", download, label, 960) }
  for label in numbered("d", 10) { bench.send("bob", download, label, 960) }
  for label in numbered("u", 10) { bench.send("bob", call, label, 960) }

  bench.run_until(100)
  bench.link("bob", Link { kbps: 200 })
  expect bench.figures("bob", "dropped") == "14"
  bench.run_until(150)
  bench.link("bob", Link { kbps: 40_000 })
  bench.run_until(second)
  expect bench.labels("u") == numbered("u", 3) and bench.times("u") == [2_900, 2_900, 2_900]
  expect bench.labels("d") == numbered("d", 3) and bench.times("d") == [3_600, 3_600, 3_600]
  expect bench.labels("a") == numbered("a", 10)
}
