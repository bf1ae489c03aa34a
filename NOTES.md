# Notes

## Open questions about the spec
None.

## Rules that must always hold
README.md says what a path is, and when clocks are steady, a time is old or a time is distant. With a wander limit of 0, a path is a line.

These hold for any mix of exchanges and one-way messages. What they say of an exchange goes for a one-way message too, except that rules 2 and 3 needn't count a distant one in full at other distant times.

1. While both clocks run steadily, I'm never told that one jumped, and the true local time, offset and drift are inside the ranges that I'm given, whatever the delays, the order and the history are.
2. As soon as no path fits the exchanges, a new epoch begins, and nothing from before it affects my answers. An exchange that's already old when I add it need only be compared with those that aren't old, and may then be ignored.
3. Whatever the history, my outcomes and ranges are those that I'd get if every exchange of the epoch had been kept, apart from those that were ignored. An answer about an old time may be wider, but no wider than the exchanges that aren't old would give alone. A rate whose fraction is too long may be rounded outward. With a wander limit of 0, the history changes nothing at all.
4. Only points that limit the possible paths are kept, except that with a wander limit, any point may be kept until it's old.
5. On randomly delayed exchanges, neither memory nor the time for a call grows in proportion to the epoch's length, however seldom I poll. The one exception is that the corners of the distant one-way messages' hull may keep growing in number, as they do if a crystal ages.
6. No timestamp that a peer sends can crash my program or overflow a comparison, whatever the options, and an exchange that's refused changes nothing.

## Other rules
- A path may touch a point, so a delay of exactly zero isn't a jump.
- An exchange that no path could fit even by itself counts as a jump, and isn't refused. A clock may have been set in the middle of it, and then the old epoch's answers would be wrong.
- A request that reveals a jump is kept if some path joins it to its reply. If a clock jumped again during that exchange, the ranges can miss the truth until the next epoch, and with no `max_drift_ppm`, by any amount.
- One exchange or one-way message adds at most 1 to `epoch`, which starts at 0.
- In an epoch with no request, one-way messages reveal no jump.
- Whether an exchange is old is judged before its own request is counted. One-way messages never make a time old.
- An old exchange that begins no epoch changes nothing, so its request doesn't count toward the history. Nor does a request that a new epoch left out.
- Nothing is ignored for being distant, and exchanges lose nothing by it. But an exchange from a distant time may be compared with only some of the one-way messages around it.
- One-way messages are counted in groups of 1,000 as they're added, whether or not exchanges come between them. A group only makes the times before its earliest message distant.
- A request's point stands a tick after its arrival timestamp, and is old once that time is. So a remote tick that spans many polls keeps a point for each of them, which rule 3 needs.
- With a wander limit, `rates` are in their lowest terms. One that doesn't fit in two Ints is rounded outward to the nearest fraction that does, which changes it by less than 1 part in 10^18. At the extremes, a `low` under 1 / (2^63 - 1) becomes 0, and a `high` over 2^63 - 1 becomes none. The other answers are worked out from the exact rates.
