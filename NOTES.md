# Notes

## Open questions about the spec
There are none.

## Rules that must always hold
1. While my neighbor and I both have packets waiting, we get the same airtime for each share, give
   or take a bundle each and a thousandth. If our shares are equal, neither gets more than one
   bundle ahead. If either's shares change, all that holds from that moment. Neither rushing nor a
   shorter wait for a turn gets me more.
2. More shares shorten my wait for a turn. If I have N, and my K neighbors have always had one each,
   at most K/N of their turns, rounded up, plus two, pass before mine while I have a packet waiting.
   K counts idle neighbors too.
3. Two antennas that interfere are never on the air at the same moment.
4. My antenna doesn't sit silent for no reason, and its rivals can't keep it off the air for more
   than one frame (8 ms) for each antenna of the tower.
5. Two alike antennas that stay busy get the same airtime, to within 40 ms in any second.
6. Every microsecond on the air, retries included, is charged to the one customer that it was for.
   Nobody else can spend my airtime.
7. My packets reach only my partner: whole, in order within each kind and direction, at most once,
   and no sooner than the air could carry them. Each one arrives or is counted as dropped, unless my
   partner has gone. No address and port gets the packets of two customers at once.
8. For an urgent packet, that happens within 204 ms of the relay taking it. It's late before it's
   200 ms old only when another in its backlog reaches that age.
9. If my call needs more than my share, it loses some packets and doesn't go silent. One that sends
   every 20 ms is heard at least every half second, if my link loses no bundles and each packet
   could cross within 100 ms alone.
10. However fast my link is, my packet is turned away only when enough is waiting to fill my next
    turn. If I have N times a neighbor's shares, that's my next N turns, up to 24.
11. Neither kind of my packets can take the other's room. If ordinary ones wait throughout my turn,
    they get at least its last millisecond.
12. When my link slows, I keep the oldest packets that my backlog now has room for, and each of the
    others is counted as dropped. No neighbor loses any.
13. A change of shares, mine or a neighbor's, itself drops no waiting packet, ends no session and
    alters no bill.
14. Only an operator can change a speed or anyone's shares, or read the report.
15. The pages of one reading show every customer exactly once, as of one moment.
16. No datagram can stop the relay.

## Other rules that a user would notice
**Bundles**
- A bundle costs 100 µs, plus its bytes at the customer's speed, with 40 more for each packet. It
  holds as much as is waiting, cuts a packet in two if it must, and is never interrupted. A new
  speed or loss applies from the next one.
- A bundle that would leave under 200 µs of a turn is padded to the turn's end, and the customer is
  charged for that. A bundle is charged in full as it starts.
- A failed bundle's bytes are sent again. After eight failures in a row of one backlog, the packets
  in the last bundle are dropped.

**Backlogs**
- A backlog is full before its 100 ms if it has 256 KiB, and also a turn's worth more than the
  customer's turns in a row. Those are their shares divided by the fewest on their antenna, rounded
  up, as both are now.
- A packet that finds its backlog full is dropped with no reply. An empty backlog takes a packet of
  any size.
- When a speed falls, a packet stays if the unsent bytes ahead of it don't make a full backlog. The
  rest aren't charged. A rise or a new loss drops nothing.
- If a bundle of that backlog is on the air, it's trimmed as that bundle ends, whether or not it got
  through, by the speed at that moment. If shares have changed since the latest fall, it's by those
  that gave it the most room.
- A change of shares can leave a backlog with more than it has room for, even a neighbor's. It keeps
  all of that, and takes no more until it has room. Any later fall in its speed trims it.

**Turns**
- A turn covers both directions. Within each kind, they go first in alternate turns.
- A customer who runs out of packets gives up the rest of their turn, and banks nothing while idle.
- Each customer has a fixed place in the round. The first of an antenna in the file has the first
  place, and the last the last. Those between aren't in the order of the file.
- A customer who has let a turn go by waits for that place. They go next only if nobody else with
  the same shares is busy, or has had a turn within the time between two of theirs.
- A turn that's under way outlasts a change of shares. What's left of the customer's wait changes in
  proportion, so one who was halfway through the old wait is halfway through the new one.

**Urgent packets**
- Urgent bytes pass even an ordinary packet that's partly sent or awaits a retry.
- While an ordinary packet waits, an urgent bundle starts only if 200 µs of the turn's first 3 ms
  are left, and isn't padded. Those are 3 ms of airtime, so a turn that's put on hold for a rival
  antenna loses none of them.
- A packet that turns 200 ms old is dropped before any bundle starts at that moment, and its
  backlog's count of failures starts again.
- The one bundle's worth that stays behind a partly sent packet is 4 ms at the link's speed then,
  whatever the customer's shares. It may be no packets at all.
- If a bundle of that backlog is on the air, lateness waits for its end. Then the bundle arrives or
  fails, the late packets are dropped, and the backlog is trimmed, in that order. So an old packet
  that's lost at an eighth failure isn't counted as late.

**Antennas**
- Each frame goes to the antenna that has waited longest, and to each other one that interferes with
  none already chosen. That's greedy, so on an irregular tower it isn't always the largest such set.
  Others fill any silence.
- An antenna that's more than 8 ms ahead of one that's alike gives way to it, but still sends the
  first bundle of its own frame.
- An antenna that was idle starts at most one bundle behind any that's alike, and keeps any lead.

**Callers**
- A caller has one session, however many tokens. A ticket's first use ends the session of the one
  before it.
- A good ticket is used even if its command is refused, so that too takes over an address. An unused
  ticket outlasts a takeover, and its first use takes the address back.
- A datagram that isn't of the protocol gets no reply, and nor does one that's shorter than its
  refusal would be.
- A packet whose receiver leaves while it's waiting is still sent and charged, and then discarded.
- If the system refuses to send a packet on, or the send times out, it isn't tried again. It adds
  one to `dropped`, and still counts in `airtime_s`, `bytes` and `urgent`.

**The report**
- `saving_s` covers the relay's current hour and the 23 before it. It counts a failed bundle whole,
  and for one that got through, the extra time that its bytes took below the aligned speed. A
  bundle that's on the air when its dish is realigned doesn't count.
- A reading belongs to an operator's name, so it's still theirs if they leave and join again. At
  exactly five minutes old, it has run out. A refused request takes no new one.
