// Running totals, which only grow.

pub type Total = Int where it >= 0

// The fastest of them count bytes at 10 Gbit/s, or a rota's ticks at a thousand a microsecond.
pub fn add(total: Total, amount: Total) -> Total {
  claim result == total + amount

  total.checked_add(amount) else panic("a total takes over 200 years to overflow")
}
