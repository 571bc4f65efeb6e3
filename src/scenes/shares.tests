// An operator changes a customer's shares.
import server/scenarios { send_sigterm, start, wait }
import ../main { with_antennas }
import ../pages { figure }
import ./client { Client, join, say_at_once }

with scenarios

test "only an operator's well-formed command changes a customer's shares" {
  with_antennas([["bob"]], 8_000, () => {
    pat = join("pat/operator")
    before = pat.say("report")
    for words in ["bob 0", "bob 101", "bob 1.5", "bob", "bob 2 3", "zed 0", "bob -1", ""] {
      expect pat.say("shares {words}") == "error bad-command\n"
    }

    expect pat.say("shares zed 2") == "error no-such-customer\n"
    for end in [join("bob/home"), join("bob/network")] {
      expect end.say("shares bob 2") == "error not-allowed\n"
      expect end.say("shares zed 2") == "error not-allowed\n"
      expect end.say("shares bob 0") == "error bad-command\n"
    }

    expect pat.say("report") == before and figure(before, "bob", "shares") == 1
  })
}

test "new shares outlast a new link and a realigned dish, but not a restart" {
  with_antennas([["bob"]], 8_000, () => {
    pat = join("pat/operator")
    for command in ["shares bob 100", "link bob 200 0", "realigned bob"] {
      expect pat.say(command) == "ok\n"
      expect figure(pat.say("report"), "bob", "shares") == 100
    }

    send_sigterm()
    start([])
    expect figure(join("pat/operator").say("report"), "bob", "shares") == 1
  })
}

test "a change of shares cuts off nobody, and their packet costs what it would have" {
  with_antennas([["bob"]], 8_000, () => {
    (pat, home, network) = (join("pat/operator"), join("bob/home"), join("bob/network"))
    packet = "x".repeat(9_960)
    expect say_at_once([(network, "send {packet}"), (pat, "shares bob 5")]) == "ok\n"
    expect home.receive_all() == ["packet {packet}"]
    for end in [home, network] { expect end.say("hello") == "ok\n" }

    report = pat.say("report")
    expect figure(report, "bob", "airtime_s") == 10_300 and figure(report, "bob", "shares") == 5
  })
}

test "two operators change shares at once, while packets wait, and the air follows" {
  with_antennas([["ann", "bob"]], 100, () => {
    (pat, sam) = (join("pat/operator"), join("sam/operator"))
    for name in ["ann/home", "bob/home"] { _ = join(name) }

    // Each of these needs over 5 s of air.
    sends = ["ann", "bob"].map(name => (join("{name}/network"), "send {"x".repeat(65_000)}"))
    changes: List<(Client, Text)> = [
      (pat, "shares bob 9"),
      (sam, "shares ann 2"),
      (sam, "shares bob 6"),
    ]
    expect say_at_once(sends + changes) == "ok\n".repeat(3)
    wait(2s)
    report = pat.say("report")
    expect (figure(report, "ann", "shares"), figure(report, "bob", "shares")) == (2, 6)
    (ann, bob) = (figure(report, "ann", "airtime_s"), figure(report, "bob", "airtime_s"))
    expect ann >= 500_000 and (bob - 3 * ann).abs() <= 16_000
  })
}
