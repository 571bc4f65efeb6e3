import ./plan { AntennaPlan, CustomerPlan, Plan }
import ./radio { Kbps, Link }
import ./tower { Place }

fn tower_with(customers: [(Str, Kbps)]) -> Tower {
  plans = customers.map(((name, aligned_kbps)) => CustomerPlan { name, aligned_kbps })
  Tower(Plan { antennas: [AntennaPlan { name: "north", customers: plans }] }, 1)
}

// Sends packets of 1,000 bytes on the air, each in its own bundle.
fn use(edit tower: Tower, seat: Size, link: Link, packets: Size) {
  tower.set_link(Place { antenna: 0, seat }, link)
  for _ in 0..packets {
    tower.accept(Place { antenna: 0, seat }, :ordinary(:home), "x".repeat(960))
    _ = tower.advance_to(tower.now + 100_000)
  }
}

// A page of a new reading.
fn page(tower: Tower, number: Int) -> Text? { page_of(ranked_rows(tower), number) }

fn headline(tower: Tower, number: Int = 1) -> Text? { (try page(tower, number)).cut('\n').0 }

test "the first dish is the one that would save the most, and not the slowest or the busiest" {
  var tower = tower_with([
    ("far", 2_500),
    ("tilted", 80_000),
    ("quiet", 80_000),
    ("noisy", 8_000),
    ("lucky", 8_000),
  ])
  use(edit tower, 0, Link { kbps: 2_500 }, 100)
  use(edit tower, 1, Link { kbps: 8_000 }, 20)
  use(edit tower, 2, Link { kbps: 4_000 }, 1)
  use(edit tower, 3, Link { kbps: 8_000, loss: 100 }, 1)  // Its 8 tries fill two turns.
  use(edit tower, 4, Link { kbps: 16_000 }, 1)
  expect page(tower, 1) == """
    report page 1 of 1: realign tilted first
    customer  antenna  saving_s  airtime_s  failed_s   kbps  aligned  loss  bytes  dropped  urgent  late  shares
    tilted    north    0.018000   0.022000  0.000000   8000    80000    0%  19200        0       0     0       1
    noisy     north    0.008000   0.008000  0.008000   8000     8000  100%      0        1       0     0       1
    quiet     north    0.001900   0.002100  0.000000   4000    80000    0%    960        0       0     0       1
    far       north    0.000000   0.330000  0.000000   2500     2500    0%  96000        0       0     0       1
    lucky     north    0.000000   0.000600  0.000000  16000     8000    0%    960        0       0     0       1

    """
}

test "a dish leaves the top once it's realigned, or after a quiet day, but its bill stays" {
  var tower = tower_with([("tilted", 80_000)])
  use(edit tower, 0, Link { kbps: 8_000 }, 1)
  expect headline(tower) == "report page 1 of 1: realign tilted first"
  if each(true, false) {
    tower.note_realigned(Place { antenna: 0, seat: 0 })
  } else {
    _ = tower.advance_to(24h.micros())
  }

  expect headline(tower) == "report page 1 of 1: no dish needs realigning"
  expect ranked_rows(tower)[0].airtime == 1_100
}

test "a dish that's realigned while a bundle is on the air starts again from 0" {
  var tower = tower_with([("tilted", 80_000)])
  place = Place { antenna: 0, seat: 0 }
  tower.set_link(place, each(Link { kbps: 200 }, Link { kbps: 80_000, loss: 100 }))
  tower.accept(place, :ordinary(:home), "x".repeat(960))
  tower.set_link(place, Link { kbps: 80_000 })
  tower.note_realigned(place)
  _ = tower.advance_to(100_000)
  expect headline(tower) == "report page 1 of 1: no dish needs realigning"
}

test "a packet that finds its backlog full counts as dropped" {
  var tower = tower_with([("slow", 100)])
  for _ in 0..5 {
    tower.accept(Place { antenna: 0, seat: 0 }, :ordinary(:home), "x".repeat(960))
  }

  expect ranked_rows(tower)[0].dropped_packets == 3
}

test "each customer is on one page" {
  (count, pages) = each((0, 1), (10, 1), (11, 2), (25, 3))
  names = List.filled_by(count, number => "c{number.zero_pad(2)}")
  tower = tower_with(names.map(name => (name[..], 8_000)))
  var listed = List<Text>()
  for number in 1..=pages {
    text = page(tower, number) else panic("page {number} is missing")
    for line in text.lines()[2..] { listed.push(line.cut(' ').0) }
  }

  expect listed == names
  expect page(tower, each(0, pages + 1, Int.max_value())) is none
}

test "a reading lasts five minutes from when it was taken, however often it's read" {
  names = List.filled_by(11, number => "c{number.zero_pad(2)}")
  var tower = tower_with(names.map(name => (name[..], 8_000))), readings = Readings()
  expect readings.page("pat", tower, each(1, 2)) is not none
  at_first = page(tower, 2)
  use(edit tower, 10, Link { kbps: 4_000 }, 1)
  for time in [1m.micros(), 5m.micros() - 1] {
    _ = tower.advance_to(time)
    expect readings.page("pat", tower, 2) == at_first
  }

  // A refusal takes no new reading, even when the old one has run out.
  _ = tower.advance_to(5m.micros())
  var at_once = copy readings
  expect at_once.page("pat", tower, 2) == page(tower, 2) and page(tower, 2) != at_first
  expect readings.page("pat", tower, each(0, 3)) is none
  use(edit tower, 9, Link { kbps: 2_000 }, 1)
  expect readings.page("pat", tower, 2) == page(tower, 2)
}
