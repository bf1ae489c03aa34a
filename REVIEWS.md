# Reviews

## 2027-01-07, at 13e4b81
I found two bugs, both in the cost of one-way messages with a wander limit, and no wrong answer. An exchange is written (local sent, remote received, remote sent, local received), and a one-way message [remote sent, local received].

### What I tried
- I compared outcomes, times, offsets, rates and drift with a model of my own in exact fractions, which keeps every message. It agreed on about 10,000 short runs and 450 long ones, of up to 2,600 messages. They mixed every option, ties, jumps, the largest timestamps, shuffled and reversed orders, and old and distant times. A run ended early if an old exchange began an epoch, or an exchange came from a distant time.
- I simulated up to 40 days at ten readings a second, varying the polls, the jitter, the history and the crystal's aging. No jump was reported, and no interval that I sampled missed the truth.
- I tried the gaps that README.md and NOTES.md name, and read the claims behind what README.md calls proved.

### Bug 1: one `add` can take minutes when polling resumes
**Input.** The times are in nanoseconds, with `max_drift_ppm: 200`, `max_wander_ppb: 2000` and `history: 1000`. README.md asks for a history of over 864 if a seldom polled sensor's readings are converted a day late.
1. Add (-1000000, 0, 0, 1000000).
2. Add a day of readings: [x, x + 10^6] for x = i × 10^8, with i from 1 to 864,000.
3. Poll once a second: (x - 10^6, x, x, x + 10^6) for x = 864 × 10^11 + j × 10^9, with j from 1 to 1,000.

**Right answer.** Each `add` takes well under a second. README.md says that adding an exchange makes "a quick pass" over the kept messages, and that its time grows in proportion to the number of points.

**What it did.** All the calls before the last exchange took 6 s together. With that last one, the run took 330 s. Random delays do the same: with 1 ms plus an exponential delay of mean 10 µs, a wander limit of 500,000 and a drift limit of 1,000, that one call took 251 s. It took 19 s with a history of 250 and 200,000 readings, and 1.5 s with the default history and 63,000.

### Bug 2: memory and time grow with the epoch if the crystal ages and polling has stopped
**Input.** The times are in nanoseconds, with `max_drift_ppm: 1000`, `max_wander_ppb: 5000` and the default history. The local clock gains 40 ppm, and that rises evenly by 1 ppm a year, which is the aging that README.md chooses 5,000 for. Poll at 0, 1 and 2 minutes, and never again. Add ten readings a second, in order. Each delay is 1 ms plus an exponential one of mean 10 ms.

**Right answer.** The points and the time for a call level off. These clocks are steady and the delays are random, so rule 8 in NOTES.md applies. README.md says that distant times keep memory from growing when you stop polling, and that a call looks at a few hundred points. The ticket has such units run for months.

**What it did.** It kept about 22 more points each day, with no sign of stopping, and `add_one_way` slowed with them. The times are means over the ten days before, on a busy machine.

| Day | 10 | 20 | 30 | 40 |
|-|-|-|-|-|
| `point_count()` | 610 | 808 | 1,031 | 1,263 |
| µs for a message | 8 | 17 | 35 | 52 |
| `point_count()` with no aging | 419 | 418 | 407 | |
| `point_count()` with aging, and a poll each minute | 468 | 434 | | |

With a mean delay of 0.1 ms in place of 10, it kept about 90 more points each day, and a message went from 12 µs to 107 µs in 18 days.

### For the owner to decide
These are all documented, but could hurt a user. Unless it says otherwise, each has ticks of 0 and starts with (0, 10, 10, 20) and (1000, 1010, 1010, 1020).
1. **A restart goes unnoticed until the next poll.** The restarted peer's [5, 2000] and [105, 2100] are in the same epoch, and 105 converts to 95..115, where the truth is about 2100. A unit that's polled only at the start stays wrong for good, unless the caller watches its timestamps.
2. **One bad reading ends all answers until the next poll.** With a drift limit of 100, [1000000000, 2000] begins an epoch. After the good reading [2100, 2110], 2100 converts to none. A unit that's polled only at the start never gets an interval again.
3. **An exchange that was in flight at a jump brings back the old clocks.** With a drift limit of 100, (2000, 7010, 7010, 2020) begins an epoch, and the late (1900, 1910, 1910, 2030) begins another. Then 7020 converts to 7009..7141, where the truth is about 2020.
4. **Two jumps in one exchange give a narrow, wrong interval.** After (2000, 100, 5000, 2020) begins an epoch, 5500 converts to 2000..2023, where the truth is about 2510.
5. **An exchange from a distant time can contradict a reading unnoticed.** Start afresh with a wander limit of 100,000,000 and a history of 1. Add (0, 0, 0, 0), and [1000 i, 1000 i + 10] for i from 1 to 2,999, leaving out the 10 in the first and last. Then (500500, 500000, 500000, 500600) is in the same epoch, and 500000 converts to 500500..500600, though a reading sent then arrived at 500010.
6. **Readings that are far out of order are slow.** Start afresh, in nanoseconds, with one exchange, a drift limit of 200 and a wander limit of 5,000. With 10 µs of jitter, 60,000 readings took 0.3 s in order, and 48 s shuffled. They took 12 s when the two halves were interleaved, as when a sensor sends its stored readings beside its live ones.
