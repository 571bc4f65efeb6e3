// The operator's description of the tower, which is read from a JSON file.
import json { Json }
import ./radio { Kbps }
import ./rota { Shares }

const name_bytes = ascii_set_where(c => c is 'a'..='z' | 'A'..='Z' | '0'..='9' | '-' | '_' | '.')

// A name is a word in a command and a cell in the report, which has to fit in a datagram.
pub type Name = Text
  where 1 <= it.size <= 32 and it.bytes.all(byte => name_bytes.has(byte)),
    "must be 1 to 32 letters, digits, dots, dashes or underscores"

pub data CustomerPlan {
  name: Name,
  aligned_kbps: Kbps,  // what their link would do with a well-aimed dish
  shares: Shares = 1,
}

// It's enough for either antenna of a pair to name the other.
pub data AntennaPlan { name: Name, interferes_with: List<Name> = [], customers: List<CustomerPlan> }

pub data Plan { antennas: List<AntennaPlan> }
pub Plan is Json

// No two seats of the tower have one name.
spec fn names_differ(antennas: [AntennaPlan]) -> Bool {
  every a, first in antennas {
    every b, second in antennas {
      every i, one in first.customers {
        every j, other in second.customers {
          if one.name == other.name { a == b and i == j }
        }
      }
    }
  }
}

// Says what's wrong with the plan's names, if anything is.
pub fn Plan.problem(self) -> LogLine? {
  claim if result is none { names_differ(@antennas) }

  var antennas = Set<Text>(), seats = Map<Text, (Int, Int)>()
  for index, antenna in @antennas {
    if not antennas.add(antenna.name) { return "two antennas are named {antenna.name}" }
    for seat, customer in antenna.customers {
      invariant every a in 0..index {
        every i, one in @antennas[a].customers { seats.get(one.name) == (a, i) }
      }

      invariant every i in 0..seat { seats.get(antenna.customers[i].name) == (index, i) }

      if seats.has(customer.name) { return "two customers are named {customer.name}" }
      seats[customer.name] = (index, seat)
    }
  }

  for antenna in @antennas {
    for rival in antenna.interferes_with {
      if rival == antenna.name or not antennas.has(rival) {
        return "{antenna.name} interferes with {rival}, which isn't another antenna"
      }
    }
  }

  none
}
