# clock_drift

This Stet package tells you what time it was on your clock when another device's clock showed a certain reading. Use it to put a sensor's or a peer's timestamps on your own time line, without setting either clock.

You poll the peer now and then, and give the package the four timestamps of each round trip, which is called an *exchange*. A message can't arrive before it's sent, so each exchange limits how the two clocks can be related. The package assumes nothing else about delays, and answers with an interval that holds the true time. When a message contradicts the earlier ones, it tells you that a clock has jumped, and begins a new *epoch* without them. It uses no floats, and never reads a clock or the network itself.

**Real crystals need a wander limit, so set `max_wander_ppb`.** By default, the package takes the clocks' rates to be fixed, but a crystal's rate changes with its temperature. Without a limit, 12% of the intervals missed the truth on a simulated local network, over a day in which the rate swung by 0.5 ppm either way each hour. [Choosing the options](#choosing-the-options) says what to set it to.

## Converting a timestamp
Add the package to your project with `stet add PATH_TO_THIS_FOLDER time/clock_drift`. In this program, both clocks count milliseconds.

```stet
import time/clock_drift { Estimator, Exchange, OneWay, Options }

fn main() {
  var estimator = Estimator.new(Options { max_drift_ppm: 200, max_wander_ppb: 5000 })
  for exchange in [
    Exchange { local_sent: 5000, remote_received: 10, remote_sent: 12, local_received: 5020 },
    Exchange { local_sent: 6001, remote_received: 1008, remote_sent: 1010, local_received: 6015 },
  ] {
    if estimator.add(exchange) == :new_epoch { Console.print("a clock jumped") }
  }

  if estimator.to_local(500) is some(local) {
    Console.print("remote 500 was from {local.low} to {local.high}")
  }

  // A message that the peer sends unasked can narrow the interval too.
  message = OneWay { remote_sent: 600, local_received: 5597 }
  if estimator.add_one_way(message) == :new_epoch { Console.print("a clock jumped") }
  if estimator.to_local(500) is some(local) {
    Console.print("now it's from {local.low} to {local.high}")
  }
}
```

It prints:

```
remote 500 was from 5491 to 5508
now it's from 5491 to 5500
```

Poll when you start, at intervals after that, and at once whenever you get `:new_epoch`. Within an epoch, you can add exchanges and one-way messages in any order. For a longer example, run `stet build demo/main.stet -o tmp/demo` and then `tmp/demo`, which polls a simulated sensor whose clock drifts and then jumps.

## What's proved, and what's only tested
**No timestamp can overflow the arithmetic or cause a panic,** whatever the options. One that's out of range is refused, and changes nothing.

**If the clocks are steady from the start, the truth is in every range,** and no jump is reported. Clocks are *steady* if they keep to the ticks, the drift limit and the wander limit that you gave. This covers times, offsets, rates and the drift, with any mix of messages, any delays, any order and any history.

**After a jump, clocks that are steady again begin at most one more epoch.** Once they have, every range holds the truth again. That's so even if the jump came during the exchange that reveals it, provided that the clocks were steady until then, and the epoch still allowed their true relation. But nothing is promised until the new epoch begins, which may never happen, or if you then add a message from before the jump.

**With no wander limit, more is proved.** Local time then follows a straight line against remote time, and a line *fits* if it keeps to any drift limit and gives none of the epoch's messages a negative delay.
- You get an answer unless some line that fits takes it beyond an Int. Among the epoch's messages that got `:same_epoch`, a request and a later reply are enough to convert any reading between them, with a tick to spare at each end. With a drift limit, one such exchange converts any reading within 10^18 of it.
- Every range is as narrow as it can be, and every point that's kept is needed.
- A new epoch begins exactly when no line fits, or a clock's readings go back by more than its tick within an exchange. Nothing older limits the new epoch.

The promises about a whole run are in proved.stet and proved_wander.stet, and the rest are in clock_drift.stet.

**The rest is only tested.**
- With a wander limit, it's only tested that you get an answer, that it's narrow, that jumps are noticed, and that the rules below for old and distant times hold. The tests in tests/ compare the package with models that keep every message.
- Tests also cover `point_count`, the options' defaults and ranges, the size of the limit on timestamps, the timestamp that `OutOfRange` names, and how little a rate is rounded.
- The scripts in test/ would notice memory or time that grew out of proportion, as would slow/long_history.stet, which you run by hand with `stet run`. The figures on this page are only measured.

An option outside its range panics at run time. So would a count of epochs that didn't fit in an Int, or a count of points over 2^56.

## Calls
| Call | What it gives |
|-|-|
| `Estimator.new(options)` | An estimator with no messages. The options can be left out. |
| `add(exchange)`, `add_one_way(message)` | `:same_epoch`, or `:new_epoch` if a clock has jumped. A one-way message counts just as a reply does. |
| `to_local(remote)` | The local times at which the remote clock can have shown that reading. |
| `offset_at(remote)` | What local minus remote time can be at that remote time. |
| `drift_ppb()` | How much faster the local clock can be running, in parts per billion. |
| `rates()` | The least and greatest local time per unit of remote time, as fractions. They're exact, or rounded outward if they don't fit in two Ints. |
| `epoch`, `point_count()` | How many jumps were noticed, and how many points are kept. A point is one request, reply or one-way message. |

An `Interval` includes both of its ends, which are rounded outward. You get none until the epoch limits both ends to numbers that fit in an Int. That usually takes two exchanges, or one with a drift limit.

Timestamps are integers in any unit. The two clocks may use different ones, but then only `to_local` and `rates` are meaningful. A timestamp further from 0 than 4.5 × 10^18 (the year 2112, in nanoseconds since 1970) fails with `OutOfRange`.

## Choosing the options
| Option | Default | Range | Meaning |
|-|-|-|-|
| `local_tick`, `remote_tick` | 1 | 0 to 10^17 | A reading `t` means a true time from `t` to `t + tick`. For nanoseconds from a clock that steps every millisecond, use 1,000,000. Use 0 for exact times. |
| `max_drift_ppm` | none | 0 to 10^6 | The most that the local clock can gain or lose against the remote one. It narrows early intervals, and shows early jumps. Leave it out if the clocks use different units. |
| `max_wander_ppb` | 0 | 0 to 10^9 | How much more the fastest rate in an epoch can be than the slowest. |
| `history` | 64 | 1 or more | How many of the latest exchanges are kept in full. It only matters with a wander limit. |

**For the wander limit,** add up the whole span that each clock's frequency can move through in an epoch. Count its stability over temperature, voltage and load, its aging, and the corrections of anything such as NTP that steers it. Its fixed tolerance belongs only in `max_drift_ppm`, along with all of those. For example, two oscillators that are stable to ±0.5 ppm and age by 1 ppm a year need 2 × (1 + 1) = 4 ppm for a year's run, so use 5,000.

Round up generously. A limit that's too small brings false jumps and wrong intervals, while one that's too large only widens the intervals and hides larger jumps. Each 1,000 adds up to about a microsecond to each end, for every second between a reading and the nearest quick exchange.

**For the history,** take the longest that you wait to convert a reading or to add an exchange. The history should be more than the polls in that time, and more than a thousandth of the one-way messages. So if you poll once a second, the default suits readings that are up to a minute late. A history that's too short never makes steady clocks' answers wrong, but they may be wider, or none.

## Limits
These can make an answer wrong, or leave you without one.

| Limit | What to do |
|-|-|
| A jump goes unnoticed if a longer delay or another rate would explain it, and the intervals can then miss the truth. | Poll often, and keep the drift and wander limits no larger than they need to be. |
| One-way messages only show how late the local time can be. Alone they give no interval, and between polls its low end falls further behind. | Poll in every epoch, and keep polling if you can. |
| One-way messages can't reveal a restart of the peer, or any change that makes them look later. The intervals are wrong until the next poll. | If you seldom poll, do so whenever the peer's timestamps go back. |
| One corrupt message can begin an epoch, and you then get no answers until the next poll. | Check messages before you add them, and poll after each `:new_epoch`. |
| A message that was in flight at a jump can bring back the old clocks, with wrong intervals until the next poll. | After `:new_epoch`, drop the messages that are in flight. |
| Two jumps during one exchange can give a narrow, wrong interval until the next poll. | After `:new_epoch`, poll until you get `:same_epoch` before you trust an answer. |
| An exchange from a distant time can contradict a one-way message unnoticed, and give a wrong interval there. | Add exchanges promptly, or use a longer history. |

These only cost memory and time, and need a wander limit to arise.

| Limit | What to do |
|-|-|
| On a link of 300 ms with an aging crystal, exchanges alone level off at about 860 points after some months, and not at two for each exchange in the history. Adding one then takes 100 to 160 µs. | Allow for that, or replace the estimator now and then. |
| While a sensor uploads stored messages beside live ones, the live ones don't grow distant. That kept 4,600 more points each day, until the upload ended. | Convert the stored messages' timestamps, but don't add them. They're too late to narrow anything. |
| If polling stops and a crystal ages by 1 ppm a year, one-way messages add about 22 points a day when delays vary by 10 ms, and 3,000 when they don't vary. Each takes about 70 bytes. | Keep polling, since they can be dropped once they're old. |

## The finer rules
**Paths.** With a wander limit, local time may follow any unbroken *path* against remote time whose fastest rate in the epoch is at most its slowest times (1 + `max_wander_ppb` / 10^9). The rate may change gradually or at once, is never negative, and keeps to any drift limit. Answers cover every moment of every path that fits, so the drift's range doesn't get much narrower than the wander limit, unless the drift limit makes it.

**Epochs.** A new epoch begins with the first message that fits no line or path. If that's a reply, its request may be from before the jump, and is left out. The same goes for an exchange in which a clock's readings go back by more than its tick.

**Old times.** With a wander limit, a remote time is *old* once `history` of the epoch's requests have a later arrival timestamp, and an exchange or a one-way message is old if any of its remote timestamps is. What grows old still counts in full, except that an answer about an old time may be wider than necessary. What's already old when you add it is ignored, unless it shows a jump.

**Distant times.** With a wander limit, a remote time may also become *distant*, once 1,000 × `history` one-way messages with later timestamps have been added in the epoch. By default, that takes 107 minutes at ten a second. Distant messages still count in full at other times, but an answer about a distant time may have a greater `high` than necessary.

NOTES.md has the details of these rules.

## Costs
These figures are for random delays and the default history. bench/main.stet measures most of them.

| | No wander limit | With one |
|-|-|-|
| Adding an exchange | 80 ns | 20 µs |
| Adding a one-way message | 70 ns | 1 to 10 µs |
| A conversion | 30 ns | 2 to 13 µs |
| Points kept | up to 7 | about 150, or 330 with ten one-way messages a second |

With no wander limit, only the corners of the messages' convex boundary are kept. At worst, delays that follow a smooth curve make every message a corner. Calls then take logarithmic time on average, except that adding an exchange out of order takes linear time.

With a wander limit, the package usually keeps about two points for each exchange in the history, and each call's time grows in proportion to those. Here too, a smooth curve can keep any number. On a steady link, it also keeps up to about 1,000 × (`history` + 1) one-way messages, at some 25 bytes each, but the time only grows with their logarithm, whatever their order. They're sorted out in batches, so a few calls take a millisecond or two, and the poll that makes a day of them old takes about 30 ms.
