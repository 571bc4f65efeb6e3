// The steps of the proofs that busy equals stay within a bundle, and that airtime follows shares.
part of rota

proof fn gap_follows_lead(history: [Rota], end: Int, a: Int, b: Int) {
  require 0 <= end < history.size
  require every step in 1..history.size { is_fair_step(history[step - 1], history[step]) }
  require every rota in history { rota.are_busy_equals(a, b) }
  claim history[end].gap(a, b) - history[0].gap(a, b)
    == history[end].lead(a, b) - history[0].lead(a, b)

  if end > 0 { gap_follows_lead(history, end - 1, a, b) }
}

proof fn airtime_follows_ticks(history: [Rota], end: Int, seat: Int, shares: Shares) {
  require 0 <= end < history.size
  require every step in 1..history.size { is_paid_step(history[step - 1], history[step]) }
  require every rota in history { rota.is_busy_with(seat, shares) }

  spec got = history[end].seats[seat].airtime - history[0].seats[seat].airtime
  claim got * stride_for(shares) == history[end].paid_up_to(seat) - history[0].paid_up_to(seat)
  claim got >= 0

  if end > 0 { airtime_follows_ticks(history, end - 1, seat, shares) }
}

proof fn airtime_is_paid_for(history: [Rota], end: Int, seat: Int, shares: Shares) {
  require 0 <= end < history.size
  require every step in 1..history.size { is_paid_step(history[step - 1], history[step]) }
  require every rota in history { rota.has_shares(seat, shares) }

  spec got = history[end].seats[seat].airtime - history[0].seats[seat].airtime
  claim got * stride_for(shares) <= history[end].spent_up_to(seat) - history[0].spent_up_to(seat)

  if end > 0 { airtime_is_paid_for(history, end - 1, seat, shares) }
}

proof fn strides_follow_shares(a_time: Int, b_time: Int, a_shares: Shares, b_shares: Shares) {
  require b_time >= 0 and a_time * stride_for(a_shares) <= b_time * stride_for(b_shares)
  claim a_time * b_shares * 999 <= b_time * a_shares * 1_000
}
