// The operator's description of the tower, which is read from a JSON file.
import json { Json }
import ./radio { Kbps }
import ./rota { Shares }

const name_bytes = ascii_set_where(c => c is 'a'..='z' | 'A'..='Z' | '0'..='9' | '-' | '_' | '.')

// A name is a word in a command and a cell in the report, which has to fit in a datagram.
pub type Name = Text
  where 1 <= it.size <= 32 and it.bytes.all(byte => name_bytes.has(byte)),
    "must be 1 to 32 letters, digits, dots, dashes or underscores"

pub data CustomerPlan {
  name: Name,
  aligned_kbps: Kbps,  // what their link would do with a well-aimed dish
  shares: Shares = 1,
}

// It's enough for either antenna of a pair to name the other.
pub data AntennaPlan { name: Name, interferes_with: List<Name> = [], customers: List<CustomerPlan> }

pub data Plan { antennas: List<AntennaPlan> }
pub Plan is Json

// Says what's wrong with the plan's names, if anything is.
pub fn Plan.problem(self) -> LogLine? {
  var antennas = Set<Text>(), customers = Set<Text>()
  for antenna in @antennas {
    if not antennas.add(antenna.name) { return "two antennas are named {antenna.name}" }
    for customer in antenna.customers {
      if not customers.add(customer.name) { return "two customers are named {customer.name}" }
    }
  }

  for antenna in @antennas {
    for rival in antenna.interferes_with {
      if rival == antenna.name or not antennas.has(rival) {
        return "{antenna.name} interferes with {rival}, which isn't another antenna"
      }
    }
  }

  none
}
