# Reviews

## 2027-01-07, at 13e4b81
I found two bugs, both in the cost of one-way messages with a wander limit, and no wrong answer. An exchange is written (local sent, remote received, remote sent, local received), and a one-way message [remote sent, local received].

### What I tried
- I compared outcomes, times, offsets, rates and drift with a model of my own in exact fractions, which keeps every message. It agreed on about 10,000 short runs and 450 long ones, of up to 2,600 messages. They mixed every option, ties, jumps, the largest timestamps, shuffled and reversed orders, and old and distant times. A run ended early if an old exchange began an epoch, or an exchange came from a distant time.
- I simulated up to 40 days at ten readings a second, varying the polls, the jitter, the history and the crystal's aging. No jump was reported, and no interval that I sampled missed the truth.
- I tried the gaps that README.md and NOTES.md name, and read the claims behind what README.md calls proved.

### Bug 1: one `add` can take minutes when polling resumes
**Input.** The times are in nanoseconds, with `max_drift_ppm: 200`, `max_wander_ppb: 2000` and `history: 1000`. README.md asks for a history of over 864 if a seldom polled sensor's readings are converted a day late.
1. Add (-1000000, 0, 0, 1000000).
2. Add a day of readings: [x, x + 10^6] for x = i × 10^8, with i from 1 to 864,000.
3. Poll once a second: (x - 10^6, x, x, x + 10^6) for x = 864 × 10^11 + j × 10^9, with j from 1 to 1,000.

**Right answer.** Each `add` takes well under a second. README.md says that adding an exchange makes "a quick pass" over the kept messages, and that its time grows in proportion to the number of points.

**What it did.** All the calls before the last exchange took 6 s together. With that last one, the run took 330 s. Random delays do the same: with 1 ms plus an exponential delay of mean 10 µs, a wander limit of 500,000 and a drift limit of 1,000, that one call took 251 s. It took 19 s with a history of 250 and 200,000 readings, and 1.5 s with the default history and 63,000.

### Bug 2: memory and time grow with the epoch if the crystal ages and polling has stopped
**Input.** The times are in nanoseconds, with `max_drift_ppm: 1000`, `max_wander_ppb: 5000` and the default history. The local clock gains 40 ppm, and that rises evenly by 1 ppm a year, which is the aging that README.md chooses 5,000 for. Poll at 0, 1 and 2 minutes, and never again. Add ten readings a second, in order. Each delay is 1 ms plus an exponential one of mean 10 ms.

**Right answer.** The points and the time for a call level off. These clocks are steady and the delays are random, so rule 8 in NOTES.md applies. README.md says that distant times keep memory from growing when you stop polling, and that a call looks at a few hundred points. The ticket has such units run for months.

**What it did.** It kept about 22 more points each day, with no sign of stopping, and `add_one_way` slowed with them. The times are means over the ten days before, on a busy machine.

| Day | 10 | 20 | 30 | 40 |
|-|-|-|-|-|
| `point_count()` | 610 | 808 | 1,031 | 1,263 |
| µs for a message | 8 | 17 | 35 | 52 |
| `point_count()` with no aging | 419 | 418 | 407 | |
| `point_count()` with aging, and a poll each minute | 468 | 434 | | |

With a mean delay of 0.1 ms in place of 10, it kept about 90 more points each day, and a message went from 12 µs to 107 µs in 18 days.

### For the owner to decide
These are all documented, but could hurt a user. Unless it says otherwise, each has ticks of 0 and starts with (0, 10, 10, 20) and (1000, 1010, 1010, 1020).
1. **A restart goes unnoticed until the next poll.** The restarted peer's [5, 2000] and [105, 2100] are in the same epoch, and 105 converts to 95..115, where the truth is about 2100. A unit that's polled only at the start stays wrong for good, unless the caller watches its timestamps.
2. **One bad reading ends all answers until the next poll.** With a drift limit of 100, [1000000000, 2000] begins an epoch. After the good reading [2100, 2110], 2100 converts to none. A unit that's polled only at the start never gets an interval again.
3. **An exchange that was in flight at a jump brings back the old clocks.** With a drift limit of 100, (2000, 7010, 7010, 2020) begins an epoch, and the late (1900, 1910, 1910, 2030) begins another. Then 7020 converts to 7009..7141, where the truth is about 2020.
4. **Two jumps in one exchange give a narrow, wrong interval.** After (2000, 100, 5000, 2020) begins an epoch, 5500 converts to 2000..2023, where the truth is about 2510.
5. **An exchange from a distant time can contradict a reading unnoticed.** Start afresh with a wander limit of 100,000,000 and a history of 1. Add (0, 0, 0, 0), and [1000 i, 1000 i + 10] for i from 1 to 2,999, leaving out the 10 in the first and last. Then (500500, 500000, 500000, 500600) is in the same epoch, and 500000 converts to 500500..500600, though a reading sent then arrived at 500010.
6. **Readings that are far out of order are slow.** Start afresh, in nanoseconds, with one exchange, a drift limit of 200 and a wander limit of 5,000. With 10 µs of jitter, 60,000 readings took 0.3 s in order, and 48 s shuffled. They took 12 s when the two halves were interleaved, as when a sensor sends its stored readings beside its live ones.

## 2027-01-07, second review, at d20bb2a
I found two more bugs, again in the cost of one-way messages with a wander limit, and no wrong answer. Both are milder than bugs 1 and 2. The code hasn't changed since those were found, so they're still open. The numbering goes on from the review above.

### What I tried
- I went on where the first review's runs ended. My own exact model keeps every message, and where the rules allow several answers, it checks both the narrowest and the widest. Outcomes, times, offsets and the drift kept to it on about 4,700 short runs and 1,000 long ones, all with a wander limit. In those, an old exchange began an epoch about 750 times, and about 240 exchanges came from a time that was distant but not old.
- I simulated polls from a second to a day apart, histories up to 7,000, long links, a daily swing in the rate, and up to 180 days. No jump was reported, and no interval that I sampled missed the truth. I also timed single calls, with readings in order, newest first, and mixed with stored ones.
- I added the package to a new project as README.md says, and ran its example and the demo. A history of 0 panics, as it should, and `stet release` passes in a fresh clone.

In the inputs below, the times are in nanoseconds, with `max_drift_ppm: 200` and `max_wander_ppb: 5000`.

### Bug 3: memory grows for years if a unit is polled daily, with the history that README.md asks for
**Input.** Use `history: 1000`, since README.md asks for over 864 if readings are converted a day late. The local clock gains a fixed 40 ppm. Add ten readings a second, in order, and poll once a day. Each delay is 1 ms plus an exponential one of mean 10 ms.

**Right answer.** The points level off, by rule 8 in NOTES.md, and the ticket's sensor runs for months. README.md says that a longer history costs memory "in proportion". So 1,000 should keep about a quarter more than 800 does, as it does if the daily polls are left out.

**What it did.** It kept 4,600 more points each day, and had 184,025 on day 40, when I stopped it.

| `point_count()` on day | 5 | 10 | 15 | 20 |
|-|-|-|-|-|
| History of 1,000, polled daily | 23,212 | 46,051 | 69,198 | 92,060 |
| History of 800, polled daily | 4,353 | 4,313 | 4,378 | 4,356 |
| History of 1,000, polled only at the start | 5,425 | 5,453 | 5,504 | 5,390 |

With a mean delay of 10 µs in place of 10 ms, it had 2.9 million points on day 20, and the process took 79 MB. No time is old until day 1,000, so at that pace it would pass 1 GB within a year.

The default history has the same step. On that steadier link, a poll every two hours kept about 11,000 points. A poll every hour kept 377,000, once it had leveled off after 64 hours.

Rule 4 asks that these readings count in full, since they're neither old nor distant. So the owner may have to choose between rules 4 and 8, as in the open question in NOTES.md.

### Bug 4: once times are distant, every 64th `add_one_way` takes time in proportion to all the points
**Input.** Use `history: 1000`. Add (-1000000, 0, 0, 1000000), and then [x, x + 10^6] for x = i × 10^8, with i from 1 to 1,400,000. That's 39 hours of readings.

**Right answer.** Each call goes on taking 3 to 10 µs. README.md says that even when every message is kept, "a call only looks at a few hundred of those". It makes exceptions for a smooth curve, readings far out of order, and adding an exchange, and none of those applies.

**What it did.** The last 200,000 calls up to the millionth took 5 µs each. From then on, one call in 64 took over 2 ms, and up to 22 ms, so the mean was about 140 µs. With a history of 7,000, for readings that are converted a week late, the mean went from 6 µs to 650 µs after seven million readings, and the slowest calls took 119 ms. Random delays do the same: with 1 ms plus an exponential delay of mean 1 µs, and a history of 1,000, the mean went from 5 µs to 70 µs. With the default history, it stayed under 10 µs on the first input.

### For the owner to decide
In both of these, the points level off or fall in the end, but go far past the figures in README.md.

7. **Exchanges alone can add points for months, on a long link with an aging crystal.** Let the rate rise by 1 ppm a year, and poll every 10 s, with the default history. Each delay is 300 ms, as over a satellite, plus an exponential one of mean 1 ms. It kept 341 points on day 20, 547 on day 40, and about 850 from day 80 on, when an `add` took 100 to 160 µs. With no aging, it stayed near 160 points and 20 µs. With a poll each second and delays of 25 ms plus a mean of 0.1 ms, it reached about 1,080 points in 20 days. README.md only warns of this for delays that follow a smooth curve.
8. **A slow upload of stored readings keeps the live ones in memory.** Poll once, with the default history and bug 3's delays. After a day's outage, the sensor sends one of that day's stored readings, oldest first, after every ten live ones. Those arrive a day late or more, and limit nothing. Yet the points rose by 4,600 a day, to 46,424 on day 10, and only fell to about 400 once the upload had ended. Without the upload, they stayed near 400.
