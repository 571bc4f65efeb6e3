// Tokens, tickets and addresses, and who may say what.
import tasks
import server/scenarios { wait }
import ../main { token_of, tokens_for, with_antennas, with_server, with_tokens }
import ../pages { figure }
import ./client { Client, get_ticket, join, join_from, say_at_once, send }

with scenarios

test "a token gets a ticket" {
  with_server(() => {
    expect join("ann/home").say("dance") == "error bad-command\n"
    expect send("eve", "join {token_of("eve/home")}\n") == "error bad-token\n"
  })
}

test "a ticket is good only from the address that it was sent to" {
  with_server(() => {
    ann = join("ann/home")
    expect send("eve", "{ann.ticket} leave") == "error bad-ticket\n"
    expect send(ann.name, "{"0".repeat(32)} leave") == "error bad-ticket\n"
    expect ann.say("hello") == "ok\n"
  })
}

test "a repeated join gets the same ticket, and one from elsewhere replaces it" {
  with_server(() => {
    first = get_ticket("a", "ann/home")
    expect get_ticket("a", "ann/home") == first
    expect get_ticket("b", "ann/home") != first
    expect send("a", "{first} hello") == "error bad-ticket\n"
  })
}

test "a session ends when its caller leaves, moves or is silent for five minutes" {
  with_server(() => {
    ann = join("ann/home")
    wait(299s)
    expect ann.say("hello") == "ok\n"
    match each("leaves", "moves", "is silent") {
      "leaves" => expect ann.say("leave") == "ok\n"
      "moves" => expect send("b", "{get_ticket("b", ann.name)} hello") == "ok\n"
      else => wait(300s)
    }

    expect ann.say("hello") == "error bad-ticket\n"
    _ = join("ann/home")
  })
}

test "a caller who only listens is cut off after five minutes, and isn't told" {
  with_antennas([["bob"]], 8_000, () => {
    (network, home) = (join("bob/network"), join("bob/home"))
    greeted = Clock.monotonic()
    for (time, reply, heard) in [
      (150s, "", "packet hi"),
      (298s, "", "packet hi"),
      (302s, "error no-partner\n", ""),
    ] {
      wait(greeted + time - Clock.monotonic())
      expect network.say("send hi") == reply and home.receive() == heard
    }
  })
}

test "a customer who inherits another's address gets only their own packets" {
  with_antennas([["ann", "bob"]], 8_000, () => {
    gone = join_from("router", "ann/home")
    (ann, bob) = (join("ann/network"), join("bob/network"))
    heir = join_from("router", "bob/home")
    expect ann.say("send for ann") == "error no-partner\n"
    expect bob.say("send for bob") == ""
    expect heir.receive_all() == ["packet for bob"]
    expect figure(join("pat/operator").say("report"), "ann", "airtime_s") == 0
    expect gone.say("hello") == "error bad-ticket\n"

    moved = join("ann/home")
    expect say_at_once([(ann, "send for ann"), (bob, "send for bob")]) == ""
    expect moved.receive_all() == ["packet for ann"] and heir.receive_all() == ["packet for bob"]
  })
}

test "an address changes hands at a ticket's first use, even with a packet on the air" {
  with_antennas([["ann", "bob"]], 8_000, () => {
    (home, network) = (join_from("router", "ann/home"), join("ann/network"))
    heir = Client { name: "router", ticket: get_ticket("router", "bob/home") }
    expect send("router", "{"0".repeat(32)} hello") == "error bad-ticket\n"
    expect network.say("send for ann") == "" and home.receive_all() == ["packet for ann"]

    pat = join("pat/operator")
    before = figure(pat.say("report"), "ann", "airtime_s")
    replies = tasks.all(
      () => network.say("send {"x".repeat(9_960)}"),
      () => {
        wait(1ms)
        heir.say("hello")
      },
    )

    expect replies == ("", "ok\n")
    for client in [heir, network, pat] { expect client.receive_all().is_empty() }

    expect figure(pat.say("report"), "ann", "airtime_s") == before + 10_300
  })
}

test "a refused command takes an address over, and an unused ticket takes it back" {
  with_antennas([["ann", "bob"]], 8_000, () => {
    (_, network) = (join_from("router", "ann/home"), join("ann/network"))
    spare = Client { name: "router", ticket: get_ticket("router", "ann/home") }
    bob = Client { name: "router", ticket: get_ticket("router", "bob/home") }
    expect bob.say("dance") == "error bad-command\n"
    expect network.say("send hi") == "error no-partner\n"

    expect spare.say("hello") == "ok\n"
    expect bob.say("hello") == "error bad-ticket\n"
    expect network.say("send hi") == "" and spare.receive_all() == ["packet hi"]
  })
}

test "a ticket that's first used to leave still ends another customer's session there" {
  with_antennas([["ann", "bob"]], 8_000, () => {
    ann = join_from("router", "ann/home")
    bob = Client { name: "router", ticket: get_ticket("router", "bob/home") }
    expect bob.say("leave") == "ok\n"
    for home in [ann, bob] { expect home.say("hello") == "error bad-ticket\n" }
  })
}

test "one customer's two ends may share an address, and an operator may share with anyone" {
  // An operator may have a customer's name, and is still no customer.
  operator: Text = each("pat/operator", "ann/operator", "bob/operator")
  var names: List<Text> = ["bob/home", "bob/network"]
  if each(true, false) { names.reverse() }
  names.insert(each(0..3), operator)
  with_tokens(tokens_for(names + ["ann/home"]), () => {
    clients = names.map(name => join_from("router", name))
    for client in clients { expect client.say("hello") == "ok\n" }

    _ = join_from("router", "ann/home")
    for index, client in clients {
      expect client.say("hello")
        == if names[index] == operator { "ok\n" } else { "error bad-ticket\n" }
    }
  })
}

test "an operator's name may have a slash in it" {
  name: Text = each("office/pat/operator", "ann/home/operator")
  with_tokens(tokens_for([name]), () => {
    operator = join(name)
    expect operator.say("realigned bob") == "ok\n"
    expect operator.say("send hi") == "error not-allowed\n"
  })
}

test "each command is checked against its caller's role, and its numbers against their ranges" {
  with_server(() => {
    (caller, command, refusal) = each(
      ("ann/home", "link ann 100000 0", "not-allowed"),
      ("ann/network", "link bob 100 100", "not-allowed"),
      ("ann/home", "report", "not-allowed"),
      ("ann/home", "realigned ann", "not-allowed"),
      ("pat/operator", "realigned eve", "no-such-customer"),
      ("pat/operator", "report 2", "no-such-page"),
      ("pat/operator", "send hi", "not-allowed"),
      ("pat/operator", "rush hello", "not-allowed"),
      ("bob/network", "rush", "bad-command"),
      ("bob/network", "rush\n", "bad-command"),
      ("pat/operator", "link eve 1000 0", "no-such-customer"),
      ("pat/operator", "link ann 99 0", "bad-command"),
      ("pat/operator", "link ann 10000001 0", "bad-command"),
      ("pat/operator", "link ann 99999999999999999999 0", "bad-command"),
      ("pat/operator", "link ann 1000 101", "bad-command"),
    )
    expect join(caller).say(command) == "error {refusal}\n"
  })
}

test "a stranger gets no more bytes than they sent" {
  with_server(() => {
    expect send("eve", each("join x", "error bad-token\n", "GET / HTTP/1.1\r\n\r\n")) == ""
  })
}
