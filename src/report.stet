// Ranks the customers by the airtime that realigning their dish would save.
//
// That isn't the slowest link, or the heaviest user. A distant dish may already be doing its best,
// and a badly aimed one that's hardly used costs the village nothing.
import unicode { Align }
import ./customer { Customer }
import ./totals { Total }
import ./tower { Tower }

// With names of a usual length, a page fits in one Ethernet frame.
const rows_per_page = 10

const headings: List<Text> = [
  "customer", "antenna", "saving_s", "airtime_s", "failed_s", "kbps", "aligned", "loss",
  "bytes", "dropped",
]

data Row { customer: read Customer, antenna: Str, saving: Total, airtime: Int }

fn ranked_rows(tower: Tower) -> List<Row> {
  claim every later, row in result {
    every earlier in 0..later { result[earlier].saving >= row.saving }
  }

  // Each customer has a row, with their own bill and saving.
  claim result.size == tower.antennas.sum(antenna => antenna.customers.size)
  claim every antenna in tower.antennas {
    every seat, customer in antenna.customers {
      any row in result {
        row.customer.name == customer.name
          and row.airtime == antenna.rota.seats[seat].airtime
          and row.saving == customer.saving.at(tower.now)
      }
    }
  }

  var rows = List<Row>()
  for antenna in tower.antennas {
    for seat, customer in antenna.customers {
      saving = customer.saving.at(tower.now)
      airtime = antenna.rota.seats[seat].airtime
      rows.push(Row { customer, antenna: antenna.name, saving, airtime })
    }
  }

  rows.sort_by(row => (-row.saving, row.customer.name[..]))
  rows
}

fn seconds(micros: Int) -> Text { "{micros / 1_000_000}.{(micros % 1_000_000).zero_pad(6)}" }

fn Row.cells(self) -> List<Text> {
  [
    @customer.name,
    @antenna,
    seconds(@saving),
    seconds(@airtime),
    seconds(@customer.failed_airtime),
    "{@customer.link.kbps}",
    "{@customer.aligned_kbps}",
    "{@customer.link.loss}%",
    "{@customer.delivered_bytes}",
    "{@customer.dropped_packets}",
  ]
}

fn advice(rows: [Row]) -> Text {
  if rows.first() is some(worst) and worst.saving > 0 {
    "realign {worst.customer.name} first"
  } else {
    "no dish needs realigning"
  }
}

// Pages are numbered from 1. Returns none if there's no such page.
pub fn page(tower: Tower, number: Int) -> Text? {
  rows = ranked_rows(tower)
  page_count = max(rows.size.ceil_div(rows_per_page), 1)
  if not 1 <= number <= page_count { return none }

  shown = rows[(number - 1) * rows_per_page..].first_items(rows_per_page)
  alignments = List.filled_by(headings.size, at => if at < 2 { Align.left } else { Align.right })
  lines = unicode.format_table([headings] + shown.map(row => row.cells()), alignments)
  "report page {number} of {page_count}: {advice(rows)}\n{lines}"
}
