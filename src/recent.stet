// A total over the last day, which forgets an hour at a time. Times are in microseconds.
import ./radio { Time }
import ./totals { Total }

const hour = 3_600_000_000
const hours_kept = 24

data HourTotal { hour: Time, total: Total }

pub type RecentTotal { hours: Deque<HourTotal> = Deque() }

pub fn RecentTotal.new() -> RecentTotal { RecentTotal {} }

pub fn RecentTotal.add(edit self, amount: Total, now: Time) {
  if edit @hours.last() is some(latest) and latest.hour == now / hour {
    latest.total = totals.add(latest.total, amount)
    return
  }

  if @hours.size == hours_kept { @hours.pop_front() }
  @hours.push_back(HourTotal { hour: now / hour, total: amount })
}

// Covers this hour and the 23 before it.
pub fn RecentTotal.at(self, now: Time) -> Total {
  var total: Total = 0
  for each in @hours {
    if now / hour - each.hour < hours_kept { total = totals.add(total, each.total) }
  }

  total
}

test "an amount counts for a day" {
  var recent = RecentTotal()
  for half_hours in 0..100 { recent.add(1, half_hours * hour / 2) }

  expect recent.at(50 * hour - 1) == 48
  expect recent.at(50 * hour) == 46
  expect recent.at(73 * hour - 1) == 2
  expect recent.at(73 * hour) == 0
}
