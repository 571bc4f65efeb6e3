# Reviews
Cases 1, 8 and 10, and the refused sends in case 11, have since been fixed.

## 2027-01-09, at 5bfd1de
**No bug found.** Nothing that I saw breaks SPEC.md, NOTES.md or the ticket. But the cases below
could hurt a user, and the first is serious.

I drove the built relay on real sockets, with:
- odd numbers, spacing and bytes in commands, from operators and others, and 20,000 junk datagrams
- empty packets, the largest ones on IPv4 and IPv6, and packets that look like commands
- both files cut short, misspelled, with repeated names, and replaced while in use
- two operators changing shares every millisecond under a flood. Each packet came once and in order,
  or was counted as dropped.
- a restart while busy, 100,000 customers (0.2 s to start, 22 ms for a reading) and 200 busy
  antennas (replies took up to 0.1 s)

### For the owner to decide, worst first
Each follows the rules as they're written, or is a gap that README.md or NOTES.md names.

1. **A call that needs a little more than its share goes wholly silent, and is still charged.** Bob
   shares an antenna with two busy neighbors, all with one share. After `link bob 200 0`, his network
   rushes 172 bytes every 20 ms for 10 s. The first 29 packets arrived, and **all 471 after them were
   late**, though his turns were 12 ms apart and he was charged 3.4 s of air. By `send`, the same
   airtime carried 393 of the 500, right to the end. At 250 kbit/s, 379 rushed packets arrived, and
   at 270 all did. So `rush` is far worse than `send` for just the weak-signal customer whom the relay
   is for. Should such a call lose only the fifth of its packets that doesn't fit?
2. **One neighbor's big plan breaks a call.** Ann and Bob share an antenna at 8,000 kbit/s. After
   `shares bob 100`, Bob's network floods, and Ann's rushes 60 bytes every 20 ms. Of her 500 packets,
   251 were late, and she used 0.3% of the air, of a due 1%. With equal shares, none was late. On the
   tower's clock, none was late with Bob at 50 shares, and 82 were at 60. Should her turns be allowed
   to fall over 200 ms apart, with just two customers on the antenna?
3. **An antenna with a single rival can get far less than the quarter that README.md gave.** Antenna
   a interferes only with b, and b also with c. Antenna c and nine others all interfere with each
   other. With all twelve busy for 4 s, a got 0.41 s and b got 3.60 s, though an even split would
   have cost the other ten nothing. With four others in place of nine, a got 20%. Unequal time is
   settled, but is it meant to be this unequal?
4. **A stranger can make everyone lose packets, uncounted.** One process with no token sent about
   700,000 bad `join`s a second. Of 500 tiny packets that Bob rushed meanwhile, 273 arrived, and the
   report gave `dropped` 0. Should the report show what the system dropped?
5. **After a change of shares, the slightest fall in speed can drop half a backlog.** Bob has 24
   shares at 50,000 kbit/s, his neighbor has 1, and he's sent 60 packets of 9,960 bytes at once.
   After `shares bob 1` alone, or `link bob 49999 0` alone, all 60 arrive. After both, 32 are dropped.
   So are 32 if the neighbor is raised to 24 in place of Bob's cut. Where speeds are fed in all the
   time, a change of shares can thus cost packets a moment later. Is that within the ticket's "drops
   no waiting packet"?
6. **A fast link loses packets at a receiver with Linux's usual buffer, 208 KiB.** At 1,000,000
   kbit/s beside a busy neighbor, Bob was sent 30 packets of 1,400 bytes every millisecond. His
   receiver, a Python loop, got 27,996 of 30,000, and the report counted them all as carried. Only
   NOTES.md says how much room a receiver needs.
7. **If the relay is held up, urgent packets arrive stale.** With the process paused for a second,
   one came after 1,006 ms, and `late` stayed 0. The 204 ms are on the tower's clock.

I also saw these limits, which are settled or noted, behave as they're described. With 100 shares
among 60 busy neighbors, a customer who needed about half of the air lost 77 of 4,000 packets. A
packet whose receiver has left is charged. A restart wipes the bills and undoes changes of shares,
and a token that's taken out of the file works until then.

## 2027-01-09, a second look, at 8f87060
**No bug found.** I looked where the review above didn't, and have six more cases for the owner.

On the built relay and real sockets, these behaved as they should:
- five real minutes, with sessions, an unused ticket and a reading at 298 s and at 302 s
- bursts of up to 5,000 packets, datagrams that the system hands over in one batch, and a receiver
  whose socket has closed
- 200,000 joins from as many addresses, after which memory hadn't grown
- a second relay on the same port, and reads and writes that the system fails for a moment
- files that are links, pipes, folders, missing or swapped, or have CRLF or a byte order mark;
  hashed, commented-out and repeated tokens; and odd JSON numbers
- hundreds of calls at once on 6 to 100 antennas, and at 50% and 100% loss

On the tower's clock, I also ran a fast, steady sender on 800 random towers, which led to case 9.

### For the owner to decide, worst first
The numbers go on from those above. Each case follows the rules as they're written, or is a named gap.

8. **Whoever inherits a caller's address gets their packets.** Ann's home closed its socket without
   `leave`. Bob's home then joined from the same address and port, as it might behind a shared NAT.
   It got `packet for ann` and `packet for bob`, with nothing to tell whose each was. Ann was
   charged, and her network got no `no-partner`. That can last until her session's five minutes are
   up. README.md's demo shares one socket on purpose, and nothing is encrypted, so I didn't call it
   a breach of rule 5. Should two customers be able to hold one address at once?
9. **One phone call on another antenna can cost a steady sender up to a tenth of their packets.**
   Take the three antennas of tower.example.json, with north flooded. Bob is alone on east at 50,000
   kbit/s, and is sent 1,400-byte packets at 45% of that for 5 s. All 9,766 arrived. Then a customer
   on south was rushed 172 bytes every 20 ms, which takes 1.6% of the air. In four runs, Bob lost
   307 to 865, and at worst had 2.1 s of air to north's 3.0 s. On the tower's clock he lost 1,045.
   Unequal time for antennas that aren't alike is settled, but this is the simplest such tower.
   A fast link also loses a few where all three interfere, and so are alike. At 300,000 kbit/s and
   45%, Bob lost 277 to 507 of 58,594, though a flood carried 61,969. Each loss was counted.
10. **A big plan does next to nothing for a call on a crowded antenna.** Bob has 60 busy neighbors
    with one share each, all at 8,000 kbit/s, and is rushed 172 bytes every 20 ms. With one share,
    85 of 500 packets were late. With 100 shares, 77 were, though he used 1% of the air, of a due
    62%. An operator who sees `late` and sells him more shares won't have mended his calls.
11. **Calls can overload the relay well below README.md's 200,000 packets a second, uncounted.** With
    1,200 customers all on two-way calls, that's 120,000 a second. On a ring of 24 antennas, the
    system dropped 0.9% over 40 s. On a ring of 100 it dropped a third. `dropped` stayed 0. These
    figures depend on the machine. Likewise, when I made four of ten sends fail with "network is
    unreachable", the report counted all ten as carried, and nothing was logged.
12. **"100 ms" of backlog is seconds of waiting on a crowded antenna.** With 50 busy customers at
    2,000 kbit/s, an ordinary packet typically took 5.3 s. The limit is in airtime, as README.md
    says, but it doesn't give the delay that follows.
13. **Two things run out with no sign.** A home that only listens was cut off after five minutes,
    while packets were still flowing to it, and only its network was told. And `report 2` gave the
    old reading at 298 s and a new one at 302 s, under the same kind of heading, so someone who
    copies bills slowly can't tell that their pages are of different moments.
