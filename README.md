# clock_drift

A Stet package that estimates the offset and drift between two clocks. Give it the four timestamps of each round trip, and it converts a remote time into an interval of local time, and tells you when a clock jumps. It assumes nothing about delays except that they're never negative, and it uses no floats, ports or clocks of its own.

Add it to your project with `stet add PATH_TO_THIS_FOLDER time/clock_drift`.

```stet
import time/clock_drift { Estimator, Exchange }

fn main() {
  var estimator = Estimator.new()
  for exchange in [
    Exchange { local_sent: 5000, remote_received: 10, remote_sent: 12, local_received: 5020 },
    Exchange { local_sent: 6001, remote_received: 1008, remote_sent: 1010, local_received: 6015 },
  ] {
    if estimator.add(exchange) == :new_epoch { Console.print("a clock jumped") }
  }

  if estimator.to_local(500) is some(local) {
    Console.print("remote 500 was from {local.low} to {local.high}")  // From 5490 to 5509.
  }
}
```

demo/main.stet polls a simulated sensor whose clock drifts and then jumps. Build it with `stet build demo/main.stet -o tmp/demo`, and run `tmp/demo`.

## Calls
| Call | What it gives |
|-|-|
| `Estimator.new(options)` | An estimator with no exchanges. The options can be left out. |
| `add(exchange)` | `:same_epoch`, or `:new_epoch` if no line fits any longer. An epoch's exchanges may come in any order. |
| `to_local(remote)` | The local times at which the remote clock can have shown that reading. |
| `offset_at(remote)` | What local minus remote time can be at that remote time. |
| `drift_ppb()` | How much faster the local clock can be running, in parts per billion. |
| `rates()` | The least and greatest local time per unit of remote time, as exact fractions. |
| `epoch`, `point_count()` | How many jumps were noticed, and how many points are kept. |

An `Interval` includes both `low` and `high`, which are rounded outward. It's none until the epoch's exchanges limit both ends to numbers that fit in an Int. That usually takes two whole exchanges, or one if you set `max_drift_ppm`.

Timestamps are integers in any unit. The two clocks may use different ones, but then only `to_local` and `rates` are meaningful. A timestamp further from 0 than 4.5 × 10^18 (the year 2112, in nanoseconds since 1970) fails with `OutOfRange`.

| Option | Default | Meaning |
|-|-|-|
| `local_tick`, `remote_tick` | 1 | A reading `t` means a true time from `t` to `t + tick`. For nanoseconds from a clock that steps every millisecond, use 1,000,000. Use 0 for exact times. |
| `max_drift_ppm` | none | The most that the local clock can gain or lose against the remote one. Set it if you know it, since early intervals are then much narrower and early jumps get noticed. Leave it out if the clocks use different units, or steady ones will seem to jump. |

## Jumps
A new epoch begins with the first message that doesn't fit. If that's a reply, its request may be from before the jump, and is left out. The same goes for an exchange in which a clock's readings go back by more than its tick. If you have other exchanges in flight when an epoch begins, drop them for the same reason, since one from before the jump can bring back the old clocks' line.

No method can see a jump that a longer delay or another rate would explain. Until one is noticed, the intervals can miss the true time. A rate that wanders, as a crystal's does with temperature, also begins a new epoch once no straight line fits.

## Cost
Each request is a point that the line from remote to local time is on or over, and each reply is a point that it's on or under. Only the corners of those two hulls that a feasible line can rest on are kept, which was at most 7 points over a million randomly delayed exchanges. In bench/main.stet, adding one of those takes about 80 ns, and a conversion about 30 ns.

At worst, delays that follow a smooth curve keep every point. Calls then take logarithmic time (amortized for `add`), except that adding an exchange out of order takes linear time.

## What's proved
A line here has any rational rate and offset, and fits an exchange if it gives neither message a negative delay. The promises about a whole run are in proved.stet, and the rest are in clock_drift.stet.

**The truth is in every range.** "Steady" means within the options that you gave, and "the truth" is the true local time, offset, rate and drift.
- If both clocks run steadily from the start, no jump is reported, and every range holds the truth.
- Whatever came before, exchanges from steady clocks begin at most one more epoch. Once they have, every range holds the truth again. That's also so if the jump came during the exchange that reveals it, provided that the clocks were steady before and the epoch still allowed their line.
- Nothing is promised between a jump and the exchange that reveals it, or if you add an exchange from before the jump after that one.

**You get an answer.** The exchanges that are named here are ones of the current epoch for which `add` returned `:same_epoch`.
- A time, an offset or a drift is none exactly when some line that fits takes it beyond an Int.
- A reading from between one request's arrival and a reply's departure, with a tick to spare at each end, has an offset. It converts to a time between that request's departure and a tick after that reply's arrival.
- A request and a later reply give a drift, unless they'd allow a rate of over 9 billion.
- With `max_drift_ppm`, one whole exchange gives a drift, and converts any reading within 10^18 of it.

**The ranges are as narrow as they can be.**
- Dropping points loses nothing. An exchange rules out exactly the lines that contradict it.
- Neither end of a time, an offset or a drift could be moved in by 1. Each end of `rates` is the rate of a line that fits, and `high` is only none if some line is steeper than any Int.
- Each point that's kept rules out a line that the rates and all the other points would allow.

**Epochs.** A new one begins exactly when no line is left, or a clock's readings go back by more than its tick within the exchange. Its lines are then limited by that exchange's reply, and by nothing older. They're also limited by its request, exactly when that fitted no old line and the exchange fits some line by itself.

**No timestamp can overflow the arithmetic or cause a panic.** One that's out of range is refused, and changes nothing.

## What's checked at run time
An option outside its range panics. So would a count of epochs that didn't fit in an Int.

## What's only tested
- The costs. test/large_hulls.stet keeps two million points, and limits the CPU time of a million queries, a million adds in order, and one add out of order. Calls that became linear, or quadratic for the last, would be far over the limit. It wouldn't notice a small slowdown, and the times in nanoseconds above are only measured.
- `point_count` is the number of points that are kept. That's compared, along with every other answer, with a model that keeps every message.
- The options' defaults and ranges, the size of the limit on timestamps, and that `OutOfRange` names the timestamp at fault.
