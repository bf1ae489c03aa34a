# Notes

## Open questions about the spec
- **How exact is a timestamp?** A clock's reading is rounded down, so on a fast link a message can seem to take less than no time. Taken literally, that would be a jump. So a reading `t` stands for any time from `t` to `t + 1` by default. The caller can set that tick for each clock, and 0 means exact. Two readings needn't be rounded alike, so one that goes back by up to a tick isn't a jump.
- **Does the exchange that reveals a jump belong to the new epoch?** The jump may have come in the middle of it, and then its request is an old one. So the new epoch begins with the first message that doesn't fit: the whole exchange if that's the request, and otherwise just the reply.
- **When are the clocks steady again after a jump?** A small jump looks like a longer delay, so no method can keep the truth in range until it's noticed. Rule 1 is taken to hold from the start, and again from the exchange that begins a new epoch, apart from the next two cases.
- **What if a clock jumps again during the exchange that reveals an earlier jump?** Say that a peer restarts, and then sets its clock while it holds the next request. That request is kept if some line joins it to the reply, and the ranges can then miss the truth until the next epoch. With no `max_drift_ppm`, they can miss by any amount. Always leaving the request out would prevent that, but after each jump that a request reveals, answers would take one more exchange.
- **Who drops the exchanges that were in flight at a jump?** The caller does, because their timestamps don't say which side of the jump they're from. One that's added anyway can begin an epoch on the old clocks' line, and the ranges are then out by the whole jump. `add` could take the epoch in which the request was sent, and ignore an old one, but that would change its signature.
- **How far can a steady clock drift?** The spec gives no limit, so by default any rate that isn't negative is possible. The caller can give a limit.
- **Which way round is an offset?** It's local minus remote, so it's what to add to a remote time. NTP uses the opposite sign.

## Rules that must always hold
1. While both clocks run steadily, the true local time, offset and drift are inside the ranges that I'm given, whatever the delays are.
2. While both clocks run steadily, I'm never told that one jumped.
3. As soon as no line fits the exchanges, a new epoch begins, and nothing from before it affects my answers.
4. My ranges are as narrow as if every exchange of the epoch had been kept.
5. Only points that limit the possible lines are kept.
6. No timestamp that a peer sends can crash my program or overflow a comparison, and an exchange that's refused changes nothing.

## Other rules
- A line may touch a point, so a delay of exactly zero isn't a jump.
- An exchange that no line could fit even by itself counts as a jump, and isn't refused. A clock may have been set in the middle of it, and then the old epoch's answers would be wrong.
- One exchange adds at most 1 to `epoch`, which starts at 0.
- A tick can be up to 10^17, and `max_drift_ppm` up to 1,000,000. A value outside those ranges is the caller's bug, and panics.
