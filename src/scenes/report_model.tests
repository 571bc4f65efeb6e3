// Plays two operators who read any page at any time, while the tower keeps changing. A plain copy
// of the books for each of them says what every page has to show.
import random
import server/scenarios { wait }
import ../bench { numbered }
import ../main { with_antennas }
import ../pages { figure, listed_in }
import ./client { join }
import ./report { cross_link }

with scenarios

data Entry { name: Text, saving: Int = 0, airtime: Int = 0, kbps: Int = 8_000, bytes: Int = 0 }

// `pauses` counts those since the copy was made. Each is two minutes, so the third is fatal.
data BooksCopy { entries: List<Entry>, pauses: Int = 0 }

fn expect_page(text: Str, books: [Entry], number: Int) {
  ranked = books.sorted_by(entry => (-entry.saving, entry.name[..]))
  advice = if ranked[0].saving > 0 {
    "realign {ranked[0].name} first"
  } else {
    "no dish needs realigning"
  }

  expect text.lines()[0] == "report page {number} of {books.size.ceil_div(10)}: {advice}"

  shown = listed_in(text).map(name => Entry {
    name,
    saving: figure(text, name, "saving_s"),
    airtime: figure(text, name, "airtime_s"),
    kbps: figure(text, name, "kbps"),
    bytes: figure(text, name, "bytes"),
  })

  expect shown == ranked[(number - 1) * 10..].first_items(10)
}

test "each page shows the tower as it was at that operator's reading" (seed: u32) {
  var rng = random.new(seed)
  names = numbered("c", rng.between(11, 35))
  with_antennas([copy names[..5], copy names[5..]], 8_000, () => {
    var books = names.map(name => Entry { name }), copies = Map<Text, BooksCopy>()
    for _ in 0..40 {
      // An operator who joins again is still the same operator.
      operator = join(if rng.chance(0.5) { "pat/operator" } else { "sam/operator" })
      if rng.chance(0.2) {
        wait(2m)
        for _, edit each in copies { each.pauses += 1 }

        copies.retain((_, each) => each.pauses < 3)
      } else if rng.chance(0.4) {
        edit entry = books[rng.below(books.size)]
        entry.kbps = 1_000 << rng.below(4)
        cross_link(operator, entry.name, entry.kbps)
        entry.airtime += 100 + 800_000 / entry.kbps
        entry.saving += 800_000 / entry.kbps - 100
        entry.bytes += 60
      } else {
        number = rng.between(0, 4)
        reply = operator.say("report {number}")
        if 1 <= number <= names.size.ceil_div(10) {
          if number == 1 or not copies.has(operator.name) {
            copies[operator.name] = BooksCopy { entries: books }
          }

          expect_page(reply, copies[operator.name].entries, number)
        } else {
          expect reply == "error no-such-page\n"
        }
      }
    }
  })
}
