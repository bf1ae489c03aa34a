// Short ways to write inputs and answers, for the tests, the scripts and the benchmark.
import clock_drift { Estimator, Exchange, Interval, OneWay, Options, Rate }

pub const exact = Options { local_tick: 0, remote_tick: 0 }

// The rate may wander by a tenth, which is enough to show in small numbers.
pub const tenth = Options { ..exact, max_wander_ppb: 100_000_000 }

pub fn exchange(t1: Int, t2: Int, t3: Int, t4: Int) -> Exchange {
  Exchange { local_sent: t1, remote_received: t2, remote_sent: t3, local_received: t4 }
}

// An exchange that the peer answers at once, while the local clock is ahead by the offset. `out`
// and `back` are the delays of its request and its reply.
pub fn poll(remote: Int, offset: Int = 0, out: Int = 0, back: Int = 0) -> Exchange {
  exchange(remote + offset - out, remote, remote, remote + offset + back)
}

pub fn one_way(remote_sent: Int, local_received: Int) -> OneWay {
  OneWay { remote_sent, local_received }
}

pub fn span(low: Int, high: Int) -> Interval { Interval { low, high } }
pub fn rate(local: Int, remote: Int) -> Rate { Rate { local, remote } }

pub fn one_epoch(options: Options, exchanges: [Exchange]) -> Estimator {
  var estimator = Estimator.new(options)
  for next in exchanges {
    if estimator.add(next) == :new_epoch { panic("{next} began a new epoch") }
  }

  estimator
}

// Many cases start from these exchanges, between clocks that agree.
pub fn polled_twice(options: Options = exact) -> Estimator {
  one_epoch(options, [exchange(0, 10, 10, 20), exchange(1000, 1010, 1010, 1020)])
}
