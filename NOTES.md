# Notes

## Open questions about the spec
None.

## Rules that must always hold
A path is a way in which local time can run against remote time. Its rate is never negative, and keeps to any drift limit. Its fastest rate in the epoch is at most its slowest times (1 + the wander limit / 1,000,000,000), so with a wander limit of 0 it's a line. Clocks that follow a path are steady.

These hold for any mix of exchanges and one-way messages. What they say of an exchange goes for a one-way message too, except that rules 3, 4 and 7 needn't count a distant one in full at other distant times.

1. While both clocks run steadily, the true local time, offset and drift are inside the ranges that I'm given, whatever the delays, the order and the history are.
2. While both clocks run steadily, I'm never told that one jumped.
3. As soon as no path fits the exchanges, a new epoch begins, and nothing from before it affects my answers. An exchange that's already old when I add it need only be compared with those that aren't old, and may then be ignored.
4. My ranges are as narrow as if every exchange of the epoch had been kept, apart from those that were ignored. An answer about an old time may be wider, but no wider than the exchanges that aren't old would give alone. A rate whose fraction is too long may be rounded outward.
5. Only points that limit the possible paths are kept, except that with a wander limit, any point may be kept until it's old.
6. No timestamp that a peer sends can crash my program or overflow a comparison, whatever the options, and an exchange that's refused changes nothing.
7. If no exchange was old when I added it, the history changes no outcome, drift or answer about a time that isn't old. With a wander limit of 0, it changes nothing at all.
8. On randomly delayed exchanges, neither memory nor the time for a call grows in proportion to the epoch's length, however seldom I poll. The one exception is that the corners of the distant one-way messages' hull may keep growing in number, as they do if a crystal ages.
9. If I add no one-way message, I pay nothing for them in answers, points or speed.

## Other rules
- A reading `t` stands for any time from `t` to `t + tick`. The tick is 1 by default, and 0 means exact. Two readings needn't be rounded alike, so one that goes back by up to a tick isn't a jump.
- A new epoch begins with the first message that doesn't fit: the whole exchange if that's the request, and otherwise just the reply.
- A small jump looks like a longer delay. So rule 1 holds from the start, and again from the exchange that begins a new epoch, apart from the next two cases.
- A request that reveals a jump is kept if some path joins it to its reply. If a clock jumped again during that exchange, the ranges can miss the truth until the next epoch, and with no `max_drift_ppm`, by any amount.
- The caller drops the exchanges that were in flight at a jump. One that's added anyway can begin an epoch on the old clocks' path, and the ranges are then out by the whole jump.
- By default, any rate that isn't negative is possible. The caller can give a limit.
- An offset is local minus remote, so it's what to add to a remote time. NTP uses the opposite sign.
- A path may touch a point, so a delay of exactly zero isn't a jump.
- An exchange that no path could fit even by itself counts as a jump, and isn't refused. A clock may have been set in the middle of it, and then the old epoch's answers would be wrong.
- A one-way message is a reply with no request. If it doesn't fit, the new epoch begins with it alone. The caller drops those that were in flight at a jump, too.
- One exchange or one-way message adds at most 1 to `epoch`, which starts at 0.
- A remote time is old once at least `history` of the epoch's requests have a later arrival timestamp, and an exchange is old if either of its remote timestamps is. That's judged before the exchange's own request is counted.
- An old exchange that begins no epoch changes nothing, so its request doesn't count toward the history. Nor does a request that a new epoch left out.
- A one-way message is old if its remote timestamp is, and is then treated as an old exchange is. It never makes a time old.
- With a wander limit, a remote time may be distant once 1,000 × `history` one-way messages with later timestamps have been added in the epoch, whether or not exchanges came between them. Distant one-way messages still count in full at the times that aren't, for answers and against the messages from those times. An answer about a distant time may have a higher `high` than it needs, and a request that arrived at one may be compared with only some of them. Nothing is ignored for being distant, and exchanges lose nothing by it.
- A request's point stands a tick after its arrival timestamp, and is old once that time is. So a remote tick that spans many polls keeps a point for each of them, which rule 4 needs.
- A tick can be up to 10^17, `max_drift_ppm` up to 1,000,000, and the wander limit up to 1,000,000,000. None can be negative, and the history is at least 1. A value outside those ranges is the caller's bug, and panics.
