import ./bench { Bench, customers, download, numbered }
import ./pages { listed_in }

// Sends packets of 1,000 bytes on the air, each in its own bundle.
fn use(edit bench: Bench, name: Str, link: Link, packets: Size) {
  bench.link(name, link)
  bench.flood([name], packets * 100_000, period: 100_000, burst: 1)
}

// A page of a new reading.
fn page(bench: Bench, number: Int) -> Text? { page_of(ranked_rows(bench.tower), number) }

fn headline(bench: Bench, number: Int = 1) -> Text? { (try page(bench, number)).cut('\n').0 }

test "the first dish is the one that would save the most, and not the slowest or the busiest" {
  var bench = Bench([
    customers(["far"], 2_500)
      + customers(["tilted", "quiet"], 80_000)
      + customers(["noisy", "lucky"]),
  ])
  use(edit bench, "far", Link { kbps: 2_500 }, 100)
  use(edit bench, "tilted", Link { kbps: 8_000 }, 20)
  use(edit bench, "quiet", Link { kbps: 4_000 }, 1)
  use(edit bench, "noisy", Link { kbps: 8_000, loss: 100 }, 1)  // Its 8 tries fill two turns.
  use(edit bench, "lucky", Link { kbps: 16_000 }, 1)
  expect page(bench, 1) == """
    report page 1 of 1: realign tilted first
    customer  antenna  saving_s  airtime_s  failed_s   kbps  aligned  loss  bytes  dropped  urgent  late  shares
    tilted    a0       0.018000   0.022000  0.000000   8000    80000    0%  19200        0       0     0       1
    noisy     a0       0.008000   0.008000  0.008000   8000     8000  100%      0        1       0     0       1
    quiet     a0       0.001900   0.002100  0.000000   4000    80000    0%    960        0       0     0       1
    far       a0       0.000000   0.330000  0.000000   2500     2500    0%  96000        0       0     0       1
    lucky     a0       0.000000   0.000600  0.000000  16000     8000    0%    960        0       0     0       1

    """
}

test "a dish leaves the top once it's realigned, or after a quiet day, but its bill stays" {
  var bench = Bench([customers(["tilted"], 80_000)])
  use(edit bench, "tilted", Link { kbps: 8_000 }, 1)
  expect headline(bench) == "report page 1 of 1: realign tilted first"
  if each(true, false) { bench.realign("tilted") } else { bench.run_until(24h.micros()) }

  expect headline(bench) == "report page 1 of 1: no dish needs realigning"
  expect bench.figures("tilted", "airtime_s") == "0.001100"
}

test "a dish that's realigned while a bundle is on the air starts again from 0" {
  var bench = Bench([customers(["tilted"], 80_000)])
  bench.link("tilted", each(Link { kbps: 200 }, Link { kbps: 80_000, loss: 100 }))
  bench.send("tilted", download, "d")
  bench.link("tilted", Link { kbps: 80_000 })
  bench.realign("tilted")
  bench.run_until(100_000)
  expect headline(bench) == "report page 1 of 1: no dish needs realigning"
}

test "a packet that finds its backlog full counts as dropped" {
  var bench = Bench([customers(["slow"], 100)])
  bench.send_all("slow", download, numbered("d", 5))
  expect bench.figures("slow", "dropped") == "3"
}

test "each customer is on one page" {
  (count, pages) = each((0, 1), (10, 1), (11, 2), (25, 3))
  names = numbered("c", count)
  bench = Bench([customers(names)])
  var listed = List<Text>()
  for number in 1..=pages {
    text = page(bench, number) else panic("page {number} is missing")
    listed.append(listed_in(text))
  }

  expect listed == names
  expect page(bench, each(0, pages + 1, Int.max_value())) is none
}

test "a reading lasts five minutes from when it was taken, however often it's read" {
  var bench = Bench([customers(numbered("c", 11))]), readings = Readings()
  expect readings.page("pat", bench.tower, each(1, 2)) is not none
  at_first = page(bench, 2)
  use(edit bench, "c11", Link { kbps: 4_000 }, 1)
  for time in [1m.micros(), 5m.micros() - 1] {
    bench.run_until(time)
    expect readings.page("pat", bench.tower, 2) == at_first
  }

  // A refusal takes no new reading, even when the old one has run out.
  bench.run_until(5m.micros())
  var at_once = copy readings
  expect at_once.page("pat", bench.tower, 2) == page(bench, 2) and page(bench, 2) != at_first
  expect readings.page("pat", bench.tower, each(0, 3)) is none
  use(edit bench, "c10", Link { kbps: 2_000 }, 1)
  expect readings.page("pat", bench.tower, 2) == page(bench, 2)
}
