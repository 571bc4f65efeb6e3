# Fair Shares of Airtime

At a small wireless provider, a distant customer's packets can take ten times as long to send as a
neighbor's. This UDP relay shares a tower by time on the air, so that one weak signal can't slow the
whole village.

Each customer has two callers, `home` and `network`. What one sends, the other receives, once it has
had its airtime. An operator feeds in radio speeds as they change, and reads a report of whose dish
is most worth realigning.

## Try it
Run this in bash, from the project's folder. It starts the relay, slows Bob's link, carries a packet
to his home and reads the report.

```bash
stet build
for name in bob/home bob/network pat/operator; do
  echo "$name 0 $(od -An -N16 -tx1 /dev/urandom | tr -d ' ')"
done > tmp/tokens
tmp/main --listen 127.0.0.1:9000 --tower tower.example.json --tokens tmp/tokens &
sleep 1

exec 3<>/dev/udp/127.0.0.1/9000
ask() { echo "$*" >&3; dd bs=64k count=1 status=none <&3; }
ticket() { ask join "$(grep "^$1 " tmp/tokens | cut -d' ' -f3)" | cut -d' ' -f2; }
home=$(ticket bob/home) network=$(ticket bob/network) pat=$(ticket pat/operator)

ask $home hello
ask $pat link bob 200 0
ask $network send good morning
ask $pat report
kill $!
```
After the build, it prints:
```
listening on 127.0.0.1:9000
ok
ok
packet good morning
report page 1 of 1: realign bob first
customer   antenna  saving_s  airtime_s  failed_s   kbps  aligned  loss  bytes  dropped  urgent  late  shares
bob        north    0.002109   0.002220  0.000000    200    40000    0%     13        0       0     0       1
ann        north    0.000000   0.000000  0.000000  50000    50000    0%      0        0       0     0       1
hill-farm  south    0.000000   0.000000  0.000000   5000     5000    0%      0        0       0     0       1
school     east     0.000000   0.000000  0.000000  50000    50000    0%      0        0       0     0       3
```

The relay reads two files as it starts. A mistake in either stops it, with exit code 2.
- **`--tower`** lists the antennas, which others each `interferes_with`, and their customers, as in
  [tower.example.json](tower.example.json). `aligned_kbps` is a link's speed with a well-aimed dish.
  `shares` is the customer's entitlement, from 1 to 100, and is 1 if it's left out.
- **`--tokens`** has a line `NAME 0 TOKEN` for each caller. NAME is `CUSTOMER/home`,
  `CUSTOMER/network` or `ANYTHING/operator`. Make each token from 16 random bytes.

## The report
The rows are ranked by `saving_s`, the airtime that a well-aimed dish would have saved in the last
24 hours, and ties go by name. `kbps`, `loss` and `shares` are as they are now, and `aligned` is
from the file. The rest are totals since the relay started:
- `airtime_s` is the customer's bill, and `failed_s` is the part that went on failed transmissions.
- `bytes` counts the bytes that crossed the air, and `urgent` the rushed packets that did.
- `dropped` counts the packets that were dropped, and `late` those of them that were late.

`report` or `report 1` takes a new reading of the whole tower. For five minutes, that operator's
other pages come from it. If they have none that fresh, any page that exists takes a new one.

## The protocol
Each datagram is one message.

| Who | Sends | And gets |
|-|-|-|
| anyone | `join TOKEN` | `ticket TICKET`, which is good only from the same address and port |
| any caller | `TICKET hello` | `ok`. Packets start to come once a ticket has been used, and stop after five silent minutes |
| any caller | `TICKET leave` | `ok` |
| home, network | `TICKET send BYTES` | nothing, and the partner gets `packet BYTES` |
| home, network | `TICKET rush BYTES` | the same, for an urgent packet. Order is kept within each kind and direction |
| operator | `TICKET link CUSTOMER KBPS LOSS` | `ok`. KBPS is 100 to 10000000, and LOSS is the percentage of bundles that fail |
| operator | `TICKET shares CUSTOMER N` | `ok`, and they have N shares, from 1 to 100, until the next restart |
| operator | `TICKET report [PAGE]` | a page of ten customers |
| operator | `TICKET realigned CUSTOMER` | `ok`, and their `saving_s` starts again from 0 |

A refusal is `error` and one of `bad-token`, `try-later`, `bad-ticket` (join again), `bad-command`,
`not-allowed`, `no-partner`, `no-such-customer` and `no-such-page`. Nothing is encrypted, so run the
relay on a network where callers can't read each other's datagrams.

**A caller who only listens has to say `hello`** more often than every five minutes to keep their
session. Receiving packets doesn't keep it, and they aren't told when it ends.

An address and port serve one customer at a time. When a home's or a network's ticket is first used,
any session that another customer has there ends, just as if it had said `leave`. One customer's
home and network may share them, and an operator may share with anyone. But **whoever inherits an
address without joining as a customer can still get its packets,** until the old session runs out.

## How the air is shared
Each customer has four **backlogs** of waiting packets: urgent and ordinary, in each direction. A
**bundle** is one transmission from one backlog, and lasts up to 4 ms. An antenna's busy customers
take **turns** of 4 ms, and someone with three shares has three times as many turns in each
**round**. Antennas that interfere take turns too, in **frames** of 8 ms.

Have both ends of a phone call `rush` its packets, and `send` everything else. An urgent packet
passes its own household's ordinary ones, but it waits for that customer's turn and is charged like
any other. It's dropped as **late** when it's 200 ms old. If only a part of it is across by then,
its backlog keeps just the newest packets that fit in one bundle, and the others are late too. So a
call that needs more than its share loses roughly what doesn't fit, and goes on being heard.

More shares shorten the wait for a turn. If you have N, and your K neighbors have always had one
each, at most K/N of their turns, rounded up, plus two, pass before yours. K counts idle neighbors
too. Among 60 busy ones, the wait is up to 240 ms with one share, 88 ms with 3 and 12 ms with 100.
Neighbors with more shares make it longer, and any time that rival antennas have the air comes on
top.

[NOTES.md](NOTES.md) has the finer rules.

## Limits
**Waiting**
- A call loses packets where its customer's turns are over 200 ms apart. That happens with more than
  50 busy customers of equal shares on an antenna, or 25 beside a busy rival antenna. It also
  happens beside one busy neighbor who has over 50 times your shares.
- Even a lone packet can wait a whole round. A backlog is full at 100 ms of its customer's airtime,
  which is seconds of waiting on a crowded antenna: about five, among 50 busy customers.
- An urgent packet arrives or is dropped within 204 ms, but those are on the tower's own clock. A
  relay that's held up delivers stale packets as it catches up, and doesn't count them as late.

**Fairness**
- The radio is simulated. The relay holds each packet for as long as the air would, and draws failed
  bundles at the loss rate that the operator reports.
- "One bundle" in a promise of fairness is 4 ms, the longest that a bundle may be.
- Rival antennas take turns however many customers each has. They're promised equal time only if
  they're **alike**, which means that they interfere with each other, and otherwise with just the
  same antennas. On one irregular tower of twelve, an antenna with a single rival got a tenth.
- A backlog's 100 ms limit holds whatever a customer's shares. So someone with over 24 times a
  neighbor's shares can lose packets while under their share.

**Running it**
- Nothing outlives a restart. Bills are then 0, each link is at its aligned speed with no loss,
  shares are the file's, readings are gone and callers have to join again. So edit the tower's file
  to make new shares last. It takes a restart to add a customer or to withdraw a token.
- A bundle's packets are passed on together, so a receiver needs room for 4 ms of its link's speed.
  At 1 Gbit/s that's 500 kB, which is more than a Linux socket usually has.
- On one core, the relay kept up with 200,000 to 300,000 packets a second for 1,200 customers. But
  many calls on many antennas overload it well below that. At 120,000 a second of two-way calls, it
  lost 0.9% on 24 antennas, and a third on 100.
- Many antennas cost more than many customers. A hundred busy ones took a third of a core, or over
  half if they all interfere, and 200 were too many.
- When the relay is overloaded, even by a stranger's flood, the system drops datagrams, commands
  included. The report counts none of those, nor a packet that's lost after the system has sent it.
- A customer whose ordinary backlogs are both full holds about 0.6 MB, or 2 MB for each Gbit/s of
  their link if that's more. With more shares than a neighbor, it can be up to 25 MB for each
  Gbit/s. Full urgent backlogs double those figures.

## What's proved
`stet prove` proves these rules for every input. Their times are on the tower's clock, and they rely
on the first group under [What's only tested](#whats-only-tested).

**The air**
- While two neighbors with equal shares both have packets waiting, the airtime that they're charged
  differs by at most 4 ms.
- While two neighbors stay busy and keep their shares, they get the same airtime for each share,
  give or take a bundle each and a thousandth. Nobody gets more than that beside a busy neighbor by
  rushing, or by going idle and coming back.
- Antennas that interfere are never on the air together.
- An antenna with packets is silent only while a rival sends, or in a frame's last 0.4 ms. It gets
  on the air within 8 ms for each antenna of the tower, unless all its packets are late first.
- While two alike antennas both have packets waiting, the airtime that they're charged differs by at
  most 32 ms.
- Each bundle is charged by its exact length to the one customer whose bytes it carries, even if it
  fails. Nothing else changes a bill.

**Packets**
- No packet vanishes. Each waits in order until it crosses the air whole, or is counted as dropped.
  It's dropped only if its backlog is full, eight bundles fail in a row, its link slows, it's late,
  or the system won't send it on.
- A backlog is full only when it holds at least two turns' worth. When a link slows, each of its
  backlogs keeps the oldest packets that it has room for, and no neighbor loses any.
- The tower delivers as many packets as cross the air. Each that it delivers is sent once, unchanged
  and in order, to its receiver's address, unless they have gone.
- Within 204 ms, each urgent packet has crossed the air or been counted as dropped. Packets are late
  only by the rule above.
- Urgent bytes go first, except near a turn's end. While an ordinary packet waits, no urgent bundle
  starts that would run into the turn's last millisecond.

**Callers**
- A ticket is given only to the owner of a token, and is accepted only from the address that asked
  for it. A packet is queued only for the customer whose ticket came with it.
- No address and port gets the packets of two customers at once. Taking over an address is the only
  way to end another caller's session.
- Only an operator can change a link or shares, mark a dish realigned or get the report. A change of
  shares itself drops no packet, ends no session and alters no bill.
- A reading has one row for each customer, with their own bill, saving and shares, in order of
  saving. Each row is on exactly one page. For five minutes, an operator's later pages come from
  their own reading.

**Staying up**
- Once the relay is listening, no datagram can make it panic. That assumes three things, which are
  checked as it runs: the system's monotonic clock never goes back, every token's name passed the
  check at the start, and no total overflows, which takes over 200 years.

## What's only tested
`stet test --scripts` runs random towers against a plain account of every packet, the whole relay on
a simulated network, and the built program on real sockets with 1,200 customers.

**The proofs rely on these**
- A token is looked up correctly. A valid command is read correctly and carried out, and its reply
  goes only to whoever asked. Each use of a ticket keeps its session for five more minutes.
- The tower's clock follows the real one, and bundles fail only as often as the link's loss says.
- The tower keeps packets unchanged and in order as it collects them from its antennas, and none
  arrives too soon.
- The relay holds on to each reading of the report between requests.

**Other promises**
- More shares shorten the wait for a turn, by the bound above.
- A call that sends every 20 ms is never silent for half a second, so long as its link loses no
  bundles and each packet could cross within 100 ms alone.
- A steady sender gets their share. A bundle carries all that it may, the two directions alternate,
  and an antenna keeps its frame to the end unless it gives way to one that's alike.
- New shares give a backlog no more room than the file's would, and setting the same number changes
  nothing.
- The report works out each saving, fills in its other columns, breaks ties and prints its pages
  correctly.

Nothing proves that the relay keeps serving, since the proof doesn't cover running out of memory or
the system's own calls. Tickets are random, but it isn't proved that they can't be guessed.
