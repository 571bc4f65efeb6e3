// Ranks the customers by the airtime that realigning their dish would save.
//
// That isn't the slowest link, or the heaviest user. A distant dish may already be doing its best,
// and a badly aimed one that's hardly used costs the village nothing.
import unicode { Align }
import ./radio { Kbps, Link, Time }
import ./rota { Shares }
import ./totals { Total }
import ./tower { Tower }

// With names of a usual length, a page fits in one Ethernet frame.
const rows_per_page = 10

const headings: List<Text> = [
  "customer", "antenna", "saving_s", "airtime_s", "failed_s", "kbps", "aligned", "loss",
  "bytes", "dropped", "urgent", "late", "shares",
]

// How long a reading is kept for, in microseconds.
const reading_lifetime = 5m.micros()

// A row owns its figures, so they stay as they were while the tower moves on.
data Row {
  customer: Text,
  antenna: Text,
  saving: Total,
  airtime: Int,
  failed_airtime: Total,
  link: Link,
  aligned_kbps: Kbps,
  delivered_bytes: Total,
  dropped_packets: Total,
  delivered_urgent: Total,
  late_packets: Total,
  shares: Shares,
}

// The whole tower at one moment.
data Reading { rows: List<Row>, taken: Time }

// Each operator's latest reading, by their name. So the tokens file bounds how many there are.
pub type Readings { latest: Map<Text, Reading> = Map() }

pub fn Readings.new() -> Readings { Readings {} }

fn ranked_rows(tower: Tower) -> List<Row> {
  claim every later, row in result {
    every earlier in 0..later { result[earlier].saving >= row.saving }
  }

  // Each customer has a row, with their own bill, saving and shares.
  claim result.size == tower.antennas.sum(antenna => antenna.customers.size)
  claim every antenna in tower.antennas {
    every seat, customer in antenna.customers {
      any row in result {
        row.customer == customer.name
          and row.airtime == antenna.rota.seats[seat].airtime
          and row.saving == customer.saving.at(tower.now)
          and row.shares == customer.shares
      }
    }
  }

  var rows = List<Row>()
  for antenna in tower.antennas {
    for seat, customer in antenna.customers {
      rows.push(Row {
        customer: customer.name,
        antenna: antenna.name,
        saving: customer.saving.at(tower.now),
        airtime: antenna.rota.seats[seat].airtime,
        failed_airtime: customer.failed_airtime,
        link: customer.link,
        aligned_kbps: customer.aligned_kbps,
        delivered_bytes: customer.delivered_bytes,
        dropped_packets: customer.dropped_packets,
        delivered_urgent: customer.delivered_urgent,
        late_packets: customer.late_packets,
        shares: customer.shares,
      })
    }
  }

  rows.sort_by(row => (-row.saving, row.customer[..]))
  rows
}

fn seconds(micros: Int) -> Text { "{micros / 1_000_000}.{(micros % 1_000_000).zero_pad(6)}" }

fn Row.cells(self) -> List<Text> {
  [
    @customer,
    @antenna,
    seconds(@saving),
    seconds(@airtime),
    seconds(@failed_airtime),
    "{@link.kbps}",
    "{@aligned_kbps}",
    "{@link.loss}%",
    "{@delivered_bytes}",
    "{@dropped_packets}",
    "{@delivered_urgent}",
    "{@late_packets}",
    "{@shares}",
  ]
}

fn advice(rows: [Row]) -> Text {
  if rows.first() is some(worst) and worst.saving > 0 {
    "realign {worst.customer} first"
  } else {
    "no dish needs realigning"
  }
}

fn page_count(rows: [Row]) -> Int { max(rows.size.ceil_div(rows_per_page), 1) }

// Pages are numbered from 1. Returns none if there's no such page.
fn rows_on(rows: [Row], number: Int) -> [Row]? {
  // Each row is on just one page, in its place in the order.
  claim (result is not none) == (number == 1 or 0 <= (number - 1) * 10 < rows.size)
  claim if result is some(shown) {
    shown == rows[(number - 1) * 10..min(number * 10, rows.size)]
  }

  if not 1 <= number <= page_count(rows) { return none }
  rows[(number - 1) * rows_per_page..].first_items(rows_per_page)
}

fn page_of(rows: [Row], number: Int) -> Text? {
  shown = try rows_on(rows, number)
  alignments = List.filled_by(headings.size, at => if at < 2 { Align.left } else { Align.right })
  lines = unicode.format_table([headings] + shown.map(row => row.cells()), alignments)
  "report page {number} of {page_count(rows)}: {advice(rows)}\n{lines}"
}

// The first page takes a new reading, and so does any other if the operator has no fresh one.
// Returns none if there's no such page.
pub fn Readings.page(edit self, operator: Str, tower: Tower, number: Int) -> Text? {
  spec had = (old @latest).get(operator)
  claim if number != 1 and had is some(held) and tower.now - held.taken < 300_000_000 {
    result == page_of(held.rows, number) and identical(self, old self)
  } else {
    result == page_of(ranked_rows(tower), number)
      and if result is none {
        identical(self, old self)
      } else {
        @latest.get(operator) == Reading { rows: ranked_rows(tower), taken: tower.now }
      }
  }

  // Nobody else's reading changes.
  claim every other: Text {
    other == operator or @latest.get(other) == (old @latest).get(other)
  }

  if number != 1 and @latest.get(operator) is some(reading) {
    if tower.now - reading.taken < reading_lifetime { return page_of(reading.rows, number) }
  }

  rows = ranked_rows(tower)
  text = try page_of(rows, number)
  @latest[operator] = Reading { rows, taken: tower.now }
  text
}
