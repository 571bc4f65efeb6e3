# Notes

## Open questions about the spec
- **There is no real radio here.** The relay plays one: it holds each packet for as long as the air
  would, and draws failed bundles at the loss rate that the operator reports. Should retries come
  from a real radio's counters instead?
- **How long is "one bundle"?** Taken as the longest that a bundle may be, 4 ms.
- **How do antennas that interfere share the air?** The spec doesn't say. They take turns, however
  many customers each has.

## Rules that must always hold
1. While my neighbor and I are on one antenna, have the same shares and both have packets waiting,
   neither of us gets more than one bundle of airtime ahead of the other.
2. Two antennas that interfere are never on the air at the same moment.
3. Every microsecond on the air, retries included, is charged to the one customer that it was for.
4. My antenna doesn't sit silent for no reason, and its rivals can't keep it off the air.
5. My packets reach only my partner: whole, in order, at most once, and no sooner than the air
   could carry them.
6. Nobody else can spend my airtime, and only an operator can change a speed or read the report.
