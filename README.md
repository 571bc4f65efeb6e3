# Fair Shares of Airtime

A UDP relay that shares a wireless tower by transmission time, so that one customer with a weak
signal can't slow the whole village. Each customer has two callers, `home` and `network`. What one
sends, the other receives, once it has had its time on the air. An operator feeds in radio speeds as
they change, and reads a report of whose dish is most worth realigning.

## Try it
Build it with `stet build`, and then, in bash:

```bash
mkdir -p tmp
for name in bob/home bob/network pat/operator; do
  echo "$name 0 $(od -An -N16 -tx1 /dev/urandom | tr -d ' ')"
done > tmp/tokens
tmp/main --listen 127.0.0.1:9000 --tower tower.example.json --tokens tmp/tokens &
sleep 1

exec 3<>/dev/udp/127.0.0.1/9000
hear() { dd bs=64k count=1 status=none <&3; }
ask() { echo "$*" >&3; hear; }
ticket() { ask join "$(grep "^$1 " tmp/tokens | cut -d' ' -f3)" | cut -d' ' -f2; }
home=$(ticket bob/home) network=$(ticket bob/network) pat=$(ticket pat/operator)

ask $home hello                   # ok
ask $pat link bob 200 0           # ok: the wind has turned Bob's dish
ask $network send good morning    # packet good morning
ask $pat report
kill %1
```
```
report page 1 of 1: realign bob first
customer   antenna  saving_s  airtime_s  failed_s   kbps  aligned  loss  bytes  dropped  urgent  late  shares
bob        north    0.002109   0.002220  0.000000    200    40000    0%     13        0       0     0       1
ann        north    0.000000   0.000000  0.000000  50000    50000    0%      0        0       0     0       1
hill-farm  south    0.000000   0.000000  0.000000   5000     5000    0%      0        0       0     0       1
school     east     0.000000   0.000000  0.000000  50000    50000    0%      0        0       0     0       3
```
`saving_s`, which ranks the rows, is the airtime that a well-aimed dish would have saved in the last
24 hours: failed bundles, and time lost to running below the `aligned` speed. `kbps` and `loss` are
the link as it is now, and `shares` is the customer's entitlement. The rest are totals since the
relay started: the airtime charged, the part of it that went on failed bundles, the bytes that
crossed the air and the packets dropped. Two show whose calls are suffering. `urgent` is the urgent
packets that crossed the air, and `late` is those dropped as late, which `dropped` includes. A
packet that crosses the air, and that the system then refuses to send on, isn't tried again. It adds
one to `dropped`, and still counts in `airtime_s`, `bytes` and `urgent`.

`report` or `report 1` takes a new reading of the whole tower, for that operator. For five minutes,
their other pages come from that reading. If they have none that fresh, any page that exists takes a
new one.

## Carrying a call
Have both ends of a phone call `rush` its packets, and `send` everything else. Before the `kill`
above, try:

```bash
echo "$network send $(printf '%02000d' 0)" >&3   # a download, which takes 84 ms on Bob's link
ask $network rush can you hear me                # packet can you hear me
hear | wc -c                                     # 2008: the download comes after it
```
An urgent packet passes its own household's ordinary ones, but it still waits for that customer's
turn, and is charged like any other. If it hasn't arrived in 200 ms, it's dropped as late. So **a
call loses packets where its customer's turns are over 200 ms apart,** as they are with more than 50
busy customers of equal shares on an antenna, or 25 beside a busy rival antenna.

**More shares shorten the wait.** Take a customer of N shares, whose K neighbors have always had one
each. At most K/N of their turns, rounded up, plus two, pass before the customer's own, and a turn
is 4 ms. Among 60 busy neighbors, one share means a wait of up to 240 ms. With 3 shares it's at most
88 ms, and with 100 it's 12 ms. Any time that rival antennas have the air comes on top. K counts
idle neighbors too. They take no turns, so expect a wait near that for the busy ones alone, but it
isn't promised. Neighbors with more shares make it longer.

A call that needs more than its share falls behind, and then skips ahead by one rule. **When a
packet is late with only a part of it across, its backlog keeps just the newest packets that fit in
one bundle,** which may be none. The others count as late too. So a call that sends every 20 ms
loses roughly what doesn't fit. It's never silent for half a second, so long as its link loses no
bundles and each packet could cross within 100 ms alone.

## Changing a customer's shares
When Bob moves to a bigger plan, say:

```bash
ask $pat shares bob 3   # ok
```
From that moment he has three shares, as if the tower's file had said so. A turn that's under way
finishes as it would have, and no packet, session or bill is lost. The relay doesn't write to the
file, so **a restart goes back to the file's numbers.** To make a change last, edit the file too.

## The two files
- **`--tower`** lists the antennas, which others each `interferes_with`, and their customers, as in
  [tower.example.json](tower.example.json). `aligned_kbps` is the speed that a customer's link would
  have with a well-aimed dish. `shares` (1 to 100, or 1 if left out) is their entitlement.
- **`--tokens`** has a line `NAME 0 TOKEN` for each caller. NAME is `CUSTOMER/home`,
  `CUSTOMER/network` or `ANYTHING/operator`. Make each token from 16 random bytes.

A mistake in either stops the start, with exit code 2.

## The protocol
Each datagram is one message.

| Who | Sends | And gets |
|-|-|-|
| anyone | `join TOKEN` | `ticket TICKET`, which is good only from the same address and port |
| any caller | `TICKET hello` | `ok`. Packets start to come once a ticket has been used, and stop after five silent minutes |
| any caller | `TICKET leave` | `ok` |
| home, network | `TICKET send BYTES` | nothing, and the partner gets `packet BYTES` |
| home, network | `TICKET rush BYTES` | the same, for an urgent packet. Order is kept within each kind and direction |
| operator | `TICKET link CUSTOMER KBPS LOSS` | `ok`. KBPS is 100 to 10000000, and LOSS is the percentage of bundles that fail |
| operator | `TICKET shares CUSTOMER N` | `ok`, and they have N shares, from 1 to 100, until the next restart |
| operator | `TICKET report [PAGE]` | a page of ten customers |
| operator | `TICKET realigned CUSTOMER` | `ok`, and their `saving_s` starts again from 0 |

A refusal is `error` and one of `bad-token`, `try-later`, `bad-ticket` (join again), `bad-command`,
`not-allowed`, `no-partner`, `no-such-customer` and `no-such-page`. Nothing is encrypted, so run the
relay on a network where callers can't read each other's datagrams.

An address and port serve one customer at a time. When a home's or a network's ticket is first used,
any session that another customer has there ends, just as if it had said `leave`. One customer's
home and network may share them, and an operator may share with anyone. But **whoever inherits an
address without joining as a customer can still get its packets,** until the old session runs out.

## How the air is shared
- **Bundles** (src/radio.stet, src/backlog.stet, src/customer.stet). A bundle costs 100 µs, plus its
  bytes at the customer's speed, with 40 more for each packet. It holds as much as is waiting in one
  backlog, up to 4 ms, and cuts a packet in two if it must. A failed bundle's bytes are sent, and
  charged, again.
- **Backlogs** (src/backlog.stet). A customer has four: urgent and ordinary, in each direction.
  Each is full at 100 ms of its customer's airtime.
  When a speed falls, a packet stays if the unsent bytes ahead of it don't make a full backlog. The
  rest are counted as dropped, and aren't charged.
- **Turns** (src/rota.stet, src/antenna.stet). An antenna's busy customers take turns of exactly
  4 ms, which cover both directions. Someone with three shares has three times as many turns.
  Each customer has a fixed place in the round, so neighbors' turns are spread between those.
  Urgent bytes go first, but leave the last millisecond to any ordinary packet that's waiting.
- **Frames** (src/tower.stet). Every 8 ms, the air goes to the antenna that has waited longest,
  and to each other one that interferes with none already chosen. Others fill any silence.
- **Alike antennas** (src/alike.stet) interfere with each other, and otherwise with just the same
  antennas. One that's more than 8 ms ahead of another gives way to it. Neither banks idle time.

## Limits
- **The radio is simulated.** The relay holds each packet for as long as the air would, and draws
  failed bundles at the loss rate that the operator reports.
- **"One bundle" is 4 ms,** the longest that a bundle may be.
- **Rivals take turns however many customers each has,** and those that aren't alike aren't promised
  equal time. On an irregular tower, an antenna with a single rival can get far less than half. On
  one tower of twelve antennas, it got a tenth.
- **A backlog's 100 ms limit holds whatever a customer's shares.** So someone with over 24 times a
  neighbor's shares can lose packets while under their share.
- **Nothing outlives a restart.** Bills are then 0, each link is at its aligned speed with no loss,
  shares are the file's, readings are gone and callers have to join again. The two files are read
  only at the start, so it takes a restart to add a customer or to withdraw a token.

## What's proved
The rules below are proved. But they rely on four things that are only tested:
- A valid command is read correctly and carried out, and its reply goes only to whoever asked.
- The tower's own clock, which gives every time below, follows the real one.
- Bundles fail only as often as the link's loss says.
- Each use of a ticket keeps its session alive for five more minutes.

**Sharing the air**
- Over any stretch in which two customers on one antenna have equal shares and both have packets
  waiting, the airtime that they're charged differs by at most 4 ms, the longest bundle.
- Two busy neighbors get the same airtime for each share, give or take a bundle each and a
  thousandth, whoever else comes and goes. If either's shares change, that holds from that moment.
  Nobody gets more than that beside a busy neighbor by rushing, or by going idle and coming back.
- A packet is turned away only when at least two turns' worth is waiting in its own backlog. For
  someone with N times a neighbor's shares it's N + 1 turns' worth, up to 25. That a steady sender
  then gets their share is only tested.
- Two antennas that the tower's file says interfere are never on the air together, and no bundle
  leaves the air before its time is up.
- An antenna that has packets is silent only while a rival sends, or in the last 0.4 ms of a frame
  that another antenna is still using. It gets on the air within 8 ms for each antenna of the tower,
  unless all its packets are late first. That it then keeps its frame to the end, unless it gives
  way to one that's alike, is only tested.
- Over any stretch in which two alike antennas both have packets waiting, the airtime that they're
  charged differs by at most 32 ms, whatever other antennas send and however long either was idle.
  A bundle is charged as it starts, so on the air that's at most 40 ms.

**Who pays, and who may do what**
- An antenna charges each bundle, whether or not it gets through, to the one customer whose bytes it
  carries, by exactly its length. Nothing else changes a bill.
- A ticket is given only to the owner of a token, and never passes to another caller. It's accepted
  from the address that asked for it until its session ends, and from no other. Looking a token up
  in the file is only tested. Tickets are random, but it isn't proved that they can't be guessed.
- A packet can be queued only in the seat of the customer whose ticket came with it, on its way to
  their partner.
- No address and port gets the packets of two customers at once. The first use of a home's or a
  network's ticket ends the sessions that another customer has there. A caller can't end another's
  session in any other way.
- A caller who isn't an operator can't change a link or anyone's shares, mark a dish realigned or
  get the report.

**Packets**
- No packet vanishes. Each waits until it crosses the air, whole and in order, or is counted as
  dropped. It's dropped only if its backlog is full, eight bundles fail in a row, its link slows,
  it's urgent and late, or the system won't send it on.
- The tower delivers exactly as many packets as cross the air. That it keeps them unchanged and in
  order as it collects them from the antennas, and that none arrives too soon, is only tested.
- When a link slows, each of its backlogs keeps just the oldest packets that it has room for, at
  once or as its bundle on the air ends. No neighbor loses any. A rise or a new loss drops nothing.
- Each packet that the tower delivers is sent once, unchanged and in order, to the address where its
  receiver has used a ticket. It's left out only if its own receiver has gone.
- If the system refuses to send a packet, that adds one to its own customer's `dropped`, and changes
  none of their other figures. Like any datagram, a packet can still be lost once the system has
  taken it, and the relay doesn't count that.

**Urgent packets**
- Rushed packets, and no others, are queued as urgent. Within 204 ms, each has crossed the air or
  been counted as dropped. That a call which needs more than its share goes on being heard is only
  tested.
- An urgent packet is dropped as late when it's 200 ms old. If a bundle of its backlog is on the air
  then, that ends first. If it was partly sent, its backlog keeps just the newest packets that fit
  in one bundle. Each that goes is counted as late and as dropped. No other packet is late.
- Whether a backlog takes a packet, and what it keeps in a fade, depends on none of the other three.
- Urgent bytes go first, unless an ordinary packet is waiting and under 200 µs of the turn's first
  3 ms are left. While an ordinary packet waits, no urgent bundle starts that would run into the
  turn's last millisecond, and the turn doesn't end early. That the directions alternate, and that a
  bundle carries all that it may, are only tested.

**Changing shares**
- The customer who is named gets the new number, and their turns go by it from then on. Nothing else
  changes anyone's shares, and a refusal changes nothing on the tower. That setting the same number
  changes nothing is only tested.
- The change drops no packet, ends no session and alters no bill, and leaves the bundle on the air
  and the turn under way as they were. If it leaves a backlog too full, even a neighbor's, that
  keeps its packets until its link next slows. Then even a slight fall drops those that don't fit.
- Every backlog on the antenna has room for the turns in a row that the new shares give, up to 24.
  That it gets no more room than the same numbers in the file would give is only tested.

**The report**
- A reading has one row for each customer, with their own bill, saving and shares, in order of
  saving. Each row is on exactly one page. Working out the saving, filling in the other columns,
  breaking ties and printing the page are only tested.
- For five minutes, an operator's pages after the first come from their own latest reading. Neither
  a refusal nor another operator's request changes it. That the relay holds on to the readings
  between requests is only tested.

**Staying up**
- Once the relay is listening, no datagram can make it panic, and running the tower's clock always
  ends. Every index and sum is proved safe, apart from three assumptions that are checked at run
  time and would stop the relay: the monotonic clock never goes back, every token's name passed the
  check at the start, and no running total overflows, which takes over 200 years.
- It isn't proved that the relay keeps serving. The proof doesn't cover running out of memory, or
  the system's own calls. And a flood, even a stranger's, can cost anyone packets, uncounted.

## How the rest is tested
- src/rules.tests watches random towers of up to 24 antennas from outside. A plain account for each
  customer (src/accounts.tests) says which backlog goes next, which packets must arrive or be
  dropped, and what every cell of the report must be, through days of changing speeds and losses.
- It also changes shares at any moment, on busy antennas and on fast links with full backlogs.
- The same watcher times every pair of alike antennas, on towers that are drawn to have them.
- src/tower.tests draws steady senders of any speed among slow neighbors, and counts what arrives.
- src/rota.tests draws up to 256 neighbors who come and go, and counts the turns that pass while a
  customer waits. That more shares shorten the wait is only tested.
- src/rush.tests times urgent packets to the microsecond, and runs a call on a flooded antenna. It
  also draws calls that need more than their share, and listens for silence.
- src/main.tests runs the real main on a simulated network. Callers join, move and try each other's
  tickets at random, and each socket has to hear exactly what a plain list of tickets says.
  Receivers leave while packets wait, the system refuses sends, and two operators read pages while
  the ranking changes.
- test/run.stet tries the built relay on real sockets, with 1,200 customers and the largest packet.

On one core it kept up with 200,000 to 300,000 packets a second for 1,200 customers. Beyond that, the
system drops datagrams, commands included, before the relay can tell whose they are. Many antennas
cost more than many customers: 100 busy ones took a third of a core, or over half if they all
interfere, and 200 were too many.

A customer whose ordinary backlogs are both full holds about 0.6 MB, or 2 MB for each Gbit/s of
their link if that's more. With more shares than a neighbor, it can be up to 25 MB for each Gbit/s.
Full urgent backlogs double those figures.
