// The report, and the readings that its pages come from.
import server/scenarios { wait }
import ../bench { numbered }
import ../main { with_antennas, with_server }
import ../pages { figure, figures, listed_in }
import ./client { Client, join }

with scenarios

// A packet of 60 bytes, which is 100 on the air, crosses the customer's link at this speed.
pub fn cross_link(operator: Client, customer: Str, kbps: Int) {
  expect operator.say("link {customer} {kbps} 0") == "ok\n"
  home = join("{customer}/home")
  expect join("{customer}/network").say("send {"x".repeat(60)}") == ""
  expect home.receive() == "packet {"x".repeat(60)}"
}

// Pat reads the first page of twelve customers, and then the last of them moves to the top.
fn after_a_change_of_order(scenario: fn(Client)) {
  with_antennas([numbered("c", 12)], 8_000, () => {
    pat = join("pat/operator")
    first = pat.say("report")
    expect first.starts_with("report page 1 of 2: no dish needs realigning\n")
    expect listed_in(first) == numbered("c", 10)
    cross_link(pat, "c12", 1_000)
    scenario(pat)
  })
}

test "the report names a dish until it has been realigned" {
  with_server(() => {
    pat = join("pat/operator")
    _ = join("bob/home")
    expect pat.say("link bob 4000 0") == "ok\n"
    expect join("bob/network").say("send {"x".repeat(960)}") == ""
    expect pat.say("report\n") == """
      report page 1 of 1: realign bob first
      customer  antenna  saving_s  airtime_s  failed_s   kbps  aligned  loss  bytes  dropped  urgent  late  shares
      bob       north    0.001800   0.002100  0.000000   4000    40000    0%    960        0       0     0       1
      ann       north    0.000000   0.000000  0.000000  50000    50000    0%      0        0       0     0       1
      cy        east     0.000000   0.000000  0.000000   5000     5000    0%      0        0       0     0       2

      """
    expect pat.say("realigned bob") == "ok\n"
    expect pat.say("report 1").starts_with("report page 1 of 1: no dish needs realigning\n")
  })
}

test "an operator's pages come from one reading, until they ask for the first again" {
  after_a_change_of_order(pat => {
    second = pat.say("report 2")
    expect second == """
      report page 2 of 2: no dish needs realigning
      customer  antenna  saving_s  airtime_s  failed_s  kbps  aligned  loss  bytes  dropped  urgent  late  shares
      c11       a0       0.000000   0.000000  0.000000  8000     8000    0%      0        0       0     0       1
      c12       a0       0.000000   0.000000  0.000000  8000     8000    0%      0        0       0     0       1

      """
    expect pat.say("report 3") == "error no-such-page\n"
    expect pat.say("report 2") == second

    fresh = pat.say(each("report", "report 1"))
    expect fresh.lines()[0] == "report page 1 of 2: realign c12 first"
    expect listed_in(fresh)[0] == "c12"
      and figures(fresh, "c12", "antenna saving_s") == "a0 0.000700"
  })
}

test "a reading is one operator's, and lasts five minutes" {
  after_a_change_of_order(pat => {
    sam = join("sam/operator")
    second = sam.say("report 2")
    expect second.starts_with("report page 2 of 2: realign c12 first\n")
    expect listed_in(second) == ["c10", "c11"]
    expect sam.say("report").starts_with("report page 1 of 2: realign c12 first\n")
    expect listed_in(pat.say("report 2")) == ["c11", "c12"]

    // The steps so far have taken under two seconds.
    wait(298s)
    expect pat.say("hello") == "ok\n"
    expect listed_in(pat.say("report 2")) == ["c11", "c12"]
    wait(2s)
    expect listed_in(pat.say("report 2")) == ["c10", "c11"]
  })
}

test "a reading keeps the shares that it was taken with" {
  with_antennas([numbered("c", 11)], 8_000, () => {
    pat = join("pat/operator")
    _ = pat.say("report")
    expect pat.say("shares c11 7") == "ok\n"
    expect figure(pat.say("report 2"), "c11", "shares") == 1
    _ = pat.say("report")
    expect figure(pat.say("report 2"), "c11", "shares") == 7
  })
}
