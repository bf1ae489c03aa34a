// A simulated local clock and link. Both clocks count nanoseconds.
import clock_drift { Interval }
import math { tau }
import random

const hour = 3600e9

// It gains 40 ppm on the remote clock, and as its temperature changes, `swing` more or less than
// that each hour. It's been set forward by `setting`.
pub data Crystal { swing: F64 = 0.5e-6, setting: Int = 0 }

fn Crystal.gain(self, remote: Int) -> F64 {
  40e-6 * F64(remote) + @swing * hour / tau * (1.0 - (tau * F64(remote) / hour).cos())
}

// What the local clock reads at a remote time.
pub fn Crystal.read(self, remote: Int) -> Int { remote + whole(@gain(remote)) + @setting }

// Whether the true local time at a remote time is in the interval.
pub fn Crystal.is_within(self, local: Interval, remote: Int) -> Bool {
  F64(local.low - remote) <= @gain(remote) + F64(@setting) <= F64(local.high - remote)
}

// A delay of at least `least`, and of `jitter` more on average.
pub fn random_delay(edit rng: random.Rng, least: Int, jitter: Int) -> Int {
  least + whole(-F64(jitter) * (1.0 - rng.float()).ln())
}

fn whole(nanoseconds: F64) -> Int { nanoseconds.floor().to_int() else panic("it's under a day") }
