# clock_drift

A Stet package that estimates the offset and drift between two clocks. Give it the four timestamps of each round trip, and the two of any one-way message from the peer, and it converts a remote time into an interval of local time, and tells you when a clock jumps. It assumes nothing about delays except that they're never negative, and it uses no floats, ports or clocks of its own.

Add it to your project with `stet add PATH_TO_THIS_FOLDER time/clock_drift`.

```stet
import time/clock_drift { Estimator, Exchange, OneWay }

fn main() {
  var estimator = Estimator.new()
  for exchange in [
    Exchange { local_sent: 5000, remote_received: 10, remote_sent: 12, local_received: 5020 },
    Exchange { local_sent: 6001, remote_received: 1008, remote_sent: 1010, local_received: 6015 },
  ] {
    if estimator.add(exchange) == :new_epoch { Console.print("a clock jumped") }
  }

  if estimator.to_local(500) is some(local) {
    Console.print("remote 500 was from {local.low} to {local.high}")  // From 5490 to 5509.
  }

  // A message that the peer sent by itself. This one narrows that interval to 5490 to 5501.
  message = OneWay { remote_sent: 600, local_received: 5597 }
  if estimator.add_one_way(message) == :new_epoch { Console.print("a clock jumped") }
}
```

demo/main.stet polls a simulated sensor whose clock drifts and then jumps. Build it with `stet build demo/main.stet -o tmp/demo`, and run `tmp/demo`.

## Calls
| Call | What it gives |
|-|-|
| `Estimator.new(options)` | An estimator with no exchanges. The options can be left out. |
| `add(exchange)` | `:same_epoch`, or `:new_epoch` if no line or path fits any longer. An epoch's exchanges may come in any order. |
| `add_one_way(message)` | The same, for a one-way message from the peer. It may come in any order among the epoch's exchanges and other messages. |
| `to_local(remote)` | The local times at which the remote clock can have shown that reading. |
| `offset_at(remote)` | What local minus remote time can be at that remote time. |
| `drift_ppb()` | How much faster the local clock can be running, in parts per billion. |
| `rates()` | The least and greatest local time per unit of remote time, as fractions. They're exact, unless a wander limit makes one too long. |
| `epoch`, `point_count()` | How many jumps were noticed, and how many points are kept. |

An `Interval` includes both `low` and `high`, which are rounded outward. It's none until the epoch's exchanges limit both ends to numbers that fit in an Int. That usually takes two whole exchanges, or one if you set `max_drift_ppm`.

Timestamps are integers in any unit. The two clocks may use different ones, but then only `to_local` and `rates` are meaningful. A timestamp further from 0 than 4.5 × 10^18 (the year 2112, in nanoseconds since 1970) fails with `OutOfRange`.

| Option | Default | Meaning |
|-|-|-|
| `local_tick`, `remote_tick` | 1 | A reading `t` means a true time from `t` to `t + tick`. For nanoseconds from a clock that steps every millisecond, use 1,000,000. Use 0 for exact times. |
| `max_drift_ppm` | none | The most that the local clock can gain or lose against the remote one. Set it if you know it, since early intervals are then much narrower and early jumps get noticed. Leave it out if the clocks use different units, or steady ones will seem to jump. |
| `max_wander_ppb` | 0 | How much more the fastest rate in an epoch can be than the slowest, in parts per billion, up to 1,000,000,000. With 0, the rate is fixed. |
| `history` | 64 | How many requests have to arrive after a remote time for it to be old, from 1 up. It also sets when a time is distant. It only matters with a wander limit. |

## One-way messages
A `OneWay` has the remote time when the peer sent it, and the local time when you received it. It limits the lines or paths just as an exchange's reply does, with the same ticks, so times, offsets, the drift and the rates all take it into account. If nothing fits any longer, a new epoch begins with that message alone.

**One-way messages alone give no interval.** They show how late the local time can be, but not how early, so `to_local` and `offset_at` are none until the epoch has a request. Poll when you start, and again whenever an epoch begins. Between polls, an interval's low end falls further and further behind, however many messages come.

**They can't reveal a jump that makes messages look later.** That's the remote clock going back, as when the peer restarts, or the local clock going forward. The same goes for a remote clock that slows down or stops, or a local one that speeds up. A restarted peer's message just looks very late, so you get `:same_epoch`, and intervals that miss the truth, until an exchange shows the jump. If you seldom poll, do so whenever the peer's timestamps go back.

They reveal a jump the other way once a message seems to arrive before the earliest time at which it can have been sent. So the longer it is since a poll, the larger the jump has to be, and in an epoch with no request they reveal none.

## A rate that wanders
A crystal's rate changes with its temperature, so over hours no straight line fits. With a wander limit, local time may follow any unbroken *path* against remote time whose fastest rate in the epoch is at most its slowest times (1 + `max_wander_ppb` / 10^9). The rate may change gradually or at once. It's never negative, and always keeps to `max_drift_ppm`. Since the limit is a ratio, it also suits clocks with different units.

Times and offsets then cover every path that fits, and the drift and the rates cover every moment of every such path. So however long you poll, the drift's range doesn't get much narrower than the limit, unless `max_drift_ppm` makes it.

The rates are in their lowest terms. If one doesn't fit in two Ints, it's rounded outward to the nearest fraction that does, which changes it by less than 1 part in 10^18. At the extremes, a `low` under 1 / (2^63 - 1) becomes 0, and a `high` over 2^63 - 1 becomes none. The other answers are worked out from the exact rates.

A remote time is *old* once at least `history` of the epoch's requests have a later arrival timestamp, and an exchange is old if either of its remote timestamps is.
- Exchanges that grow old still count in full toward noticing jumps, the drift, the rates, and answers about times that aren't old.
- An answer about an old time still covers every path. It may be wider than necessary, but no wider than the exchanges that aren't old would give alone.
- An exchange that's already old when you add it begins a new epoch if no path fits it together with those that aren't old, as when the peer restarts, and never if it fits the whole epoch. If it begins none, it's ignored.
- All of that goes for a one-way message too, which is old if its remote timestamp is. It never makes a time old.

So that memory doesn't keep growing however seldom you poll, a remote time may become *distant* once 1,000 × `history` one-way messages with later timestamps have been added in the epoch, whether or not exchanges came between them. By default, that takes 107 minutes at ten a second.
- One-way messages that grow distant still count in full at the times that aren't: toward answers about those times, and toward the drift, the rates and the jumps that messages from those times show.
- An answer about a distant time still covers every path, but its `high` may be greater than necessary. If you add an exchange from a distant time, it counts, but may be compared with only some of the one-way messages around it.
- The corners of the distant messages' convex boundary are kept until they're old, so that later answers stay exact. If a crystal ages, they keep growing in number, at the pace that's given under Cost.

### Choosing the wander limit
For each clock, take from its data sheet the whole span that its frequency can move through during an epoch. Add the two clocks' spans, multiply ppm by 1,000, and round up generously.
- **Frequency stability** over your range of temperatures counts twice, since ±0.5 ppm is a span of 1 ppm. So do the figures for supply voltage and load.
- **Aging** counts for as long as an epoch may last, which can be as long as your service runs.
- **Frequency tolerance** at 25 °C is a fixed error, so leave it out. It belongs in `max_drift_ppm`, along with all of the above.
- If something such as NTP steers either clock, add the span of its corrections.

For example, two oscillators that are stable to ±0.5 ppm and age by 1 ppm a year need 2 × (1 + 1) = 4 ppm for a year's run, so use 5,000.

A limit that's too small brings false jumps, and intervals that miss the truth. One that's too large only widens the intervals, and lets larger jumps go unnoticed. Each 1,000 adds up to about a microsecond to each end for every second between a reading and the nearest quick exchange.

### Choosing the history
Take the longest time from when the remote clock makes a reading until you convert it, or from when a request arrives until you add its exchange, if that's longer. The history should be more than the number of requests that you send in that time. If you poll once a second, the default suits readings that are up to a minute late, and those that are five minutes late need over 300. However often you poll, it should also be more than a thousandth of the one-way messages that come in that time, so at ten a second, readings that are converted a day late need over 864. While the clocks are steady, a history that's too short never makes an answer wrong, but it may be wider, or none.

A longer history costs memory in proportion, for the exchanges and for up to 1,000 times as many one-way messages. Every call's time grows in proportion to the exchanges that it holds, but only with the logarithm of the one-way messages.

## Jumps
A new epoch begins with the first message that doesn't fit. If that's a reply, its request may be from before the jump, and is left out. The same goes for an exchange in which a clock's readings go back by more than its tick. If you have other exchanges or one-way messages in flight when an epoch begins, drop them for the same reason, since one from before the jump can bring back the old clocks' line.

No method can see a jump that a longer delay or another rate would explain. Until one is noticed, the intervals can miss the true time. A rate that wanders by more than `max_wander_ppb` also begins a new epoch once nothing fits.

## Cost
Each request is a point that the line from remote to local time is on or over, and each reply is a point that it's on or under. With no wander limit, only the corners of those two hulls that a feasible line can rest on are kept, which was at most 7 points over a million randomly delayed exchanges. In bench/main.stet, adding one of those takes about 80 ns, and a conversion about 30 ns.

At worst, delays that follow a smooth curve keep every point. Calls then take logarithmic time (amortized for `add`), except that adding an exchange out of order takes linear time.

With a wander limit, it keeps up to `history` arrival timestamps, the points that aren't old, and the few old ones that still limit a newer time. That's about two points for each exchange in the history, and was at most 153 over a million randomly delayed exchanges with the default. Adding one of those takes about 20 µs, and a conversion about 7 µs. Both grow in proportion to the number of points. A request's point stands a tick after its arrival, so it's kept for that much longer, and delays that follow a smooth curve can keep any number of old points.

### The cost of one-way messages
Adding one takes about 70 ns with no wander limit. The rest of this section is about having one, and its figures are for ten messages a second.

**Time.** With the default history, or few polls, adding a message takes 1 to 10 µs on average, and a conversion 2 to 13 µs. In any order and with any delays, those only grow with the logarithm of the messages that are kept. The exchanges in the history add to them in proportion, so with 1,000 of those, a message takes about 30 µs and a conversion about 40 µs.

Messages are sorted out in batches, so a few calls take up to a millisecond or two. A call that makes many messages old or distant at once, as when polling resumes, also takes about 40 ns for each of them, or 1.5 µs for each that's a corner of their convex boundary. For a day of them on a steady link, that's 30 ms.

**Memory.** Most messages that limit no path are dropped without waiting until they're old or distant. With the default history, delays that vary by 10 ms and a wander limit of 2,000, at most about 330 points were kept, whether the polls came each minute or only at the start. With a history of 1,000 and a limit of 5,000, they leveled off at about 5,400, with a poll each day. A steadier link or a larger limit keeps more, up to every message that's neither old nor distant. That's about 1,000 × (`history` + 1) of them, at some 25 bytes each with their index.

Messages that are out of order can keep more than that. They're counted in groups of 1,000 as they're added, and a group only makes the times before its earliest message distant. So while a sensor uploads stored readings beside live ones, the live ones don't grow distant.

**The corners of the distant messages' convex boundary are the exception to a level memory.** With a fixed rate there are only a few. But if the local clock keeps speeding up against the remote one, as when a crystal ages, they grow with the epoch until polls make them old. With aging of 1 ppm a year, that's about 22 points a day if the delays vary by 10 ms, 100 a day if they vary by 0.1 ms, and 3,000 a day if they don't vary at all. At worst, on a smooth curve, every message is a corner. Each takes about 70 bytes.

## What's proved
**No timestamp can overflow the arithmetic or cause a panic,** whatever the options. One that's out of range is refused, and changes nothing. That goes for exchanges and one-way messages alike.

**The truth is in every range,** with or without a wander limit. "The truth" is the true local time and offset, and the true rate and drift at every moment. Clocks are "steady" if they keep to the ticks, the drift limit and the wander limit that you gave. This covers any mix of exchanges and one-way messages, any delays, any order and any history, and old and distant times too.
- If both clocks run steadily from the start, no jump is reported, and every range holds the truth.
- After a jump, clocks that run steadily again begin at most one more epoch. Once they have, every range holds the truth again.
- That's also so if the jump came during the exchange that reveals it, provided that the clocks were steady until then, and the epoch still allowed their true line or path.

Nothing is promised from a jump until a new epoch begins, and that may never happen: a small jump looks like a delay, and one-way messages can't reveal a restart. Nor is anything promised if you add a message from before the jump once the new epoch has begun.

The promises about a whole run are in proved.stet and proved_wander.stet, and the rest are in clock_drift.stet. They cover a line with any rational rate and offset, and a path with any rational local time at each whole remote time.

### Only with no wander limit
With a wander limit, it's only tested that you get an answer, that it's narrow, and that jumps are noticed. With none, those are proved too. A line *fits* if it keeps to any drift limit, and gives none of the epoch's messages a negative delay.

**You get an answer.** Here, a one-way message will do for a reply. Count only this epoch's exchanges and messages for which you got `:same_epoch`.
- A time, an offset or a drift is none exactly when some line that fits takes it beyond an Int.
- A reading from between one request's arrival and a reply's departure, with a tick to spare at each end, has an offset. It converts to a time between that request's departure and a tick after that reply's arrival.
- A request and a later reply give a drift, unless they'd allow a rate of over 9 billion.
- With `max_drift_ppm`, one whole exchange gives a drift, and converts any reading within 10^18 of it.

**The ranges are as narrow as they can be.**
- Dropping points loses nothing. An exchange or a one-way message rules out exactly the lines that contradict it.
- Neither end of a time, an offset or a drift could be moved in by 1. Each end of `rates` is the rate of a line that fits, and `high` is only none if some line is steeper than any Int.
- Each point that's kept rules out a line that the rates and all the other points would allow.

**Jumps are noticed.**
- A new epoch begins exactly when no line fits, or when a clock's readings go back by more than its tick within an exchange.
- Nothing older limits the new epoch's lines. It starts with the one-way message that began it, or with that exchange's reply.
- It keeps the exchange's request too, exactly when that fitted no old line and the exchange fits some line by itself.

## What's checked at run time
An option outside its range panics. So would a count of epochs that didn't fit in an Int, or a count of points over 2^56.

## What's only tested
- The costs. test/large_hulls.stet keeps two million points, and limits the CPU time of a million queries, a million adds in order, and one add out of order. Calls that became linear, or quadratic for the last, would be far over the limit. It wouldn't notice a small slowdown, and the times in nanoseconds above are only measured.
- `point_count` is the number of points that are kept. With no wander limit, that's compared, along with every other answer, with a model that keeps every message.
- With a wander limit: that a new epoch begins when no path fits, and just when it keeps its request; that answers are as narrow as they can be, and only none if they have to be; the rules for old times and old exchanges; and that old points which limit nothing are dropped. tests/wander_model.tests compares those with a model that keeps every message, on small numbers.
- That the history changes no outcome, rate, drift or answer about a time that isn't old, if no exchange was old when it was added. Besides the model, tests/history.tests compares short histories with an endless one, on large numbers too.
- With a wander limit, that a one-way message narrows the answers as a reply does, and the rules for distant times. The model covers short runs, and tests/streams.tests compares long ones with an estimator that keeps every message as a reply.
- The costs of one-way messages. test/one_way_days.stet takes ten a second, for a month with no wander limit and up to a day with one, and limits the points and the CPU time. tests/streams.tests limits the points with any spacing of the polls. test/one_way_timed_cases.stet and test/one_way_scaling.stet compare the time for a call in short runs and long ones, in four orders, on steady, noisy and aging links, and when polling resumes. They'd notice a time that grew in proportion to the points or the epoch, but the figures above are only measured. slow/long_history.stet does the same for a history of 800, and is run by hand with `stet run`.
- That a rate is rounded only if it has to be, and by how little. That it's rounded outward is proved.
- The costs with a wander limit. test/wandering_days.stet polls once a second for three days, and limits the points, the CPU time and the median width.
- The options' defaults and ranges, the size of the limit on timestamps, and that `OutOfRange` names the timestamp at fault.
