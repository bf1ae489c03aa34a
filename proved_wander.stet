// The same promises for a rate that wanders. They hold for any history, and any order of inputs.

part of proved

// Two clocks that follow a path.
pub spec data WanderingClocks { path: Path, parts: Int }

// The true times on both clocks when something happened. As in Clocks, they're counted in parts
// that can be as fine as you like, and the local time is also multiplied by the path's run.
pub spec data Event { remote: Int, local: Int }

// A one-way message has only the last two of these events.
pub spec data Journey { sent: Event, received: Event, answered: Event, returned: Event }

// If the rate wanders within the limit from the start, no jump is reported, and every range holds
// the truth.
pub fn wandering_from_the_start(
  options: Options,
  inputs: [Input],
  remote: Int,
  clocks: ProofOnly<WanderingClocks>,
  journeys: ProofOnly<List<Journey>>,
) -> Answers {
  proved require clocks.recorded_all(journeys, inputs, options)
  claim succeeds == (are_in_range(inputs) and clock_drift.is_in_range(remote))
  claim if succeeds {
    result.epoch == 0 and clocks.are_within(result, remote, options)
  }

  // No delay is negative, so the true path fits every input, and is never ruled out.
  proof journeys_fit(clocks, journeys, inputs, options)
  var estimator = Estimator.new(options)
  add_all_along(edit estimator, inputs, clocks)
  ask_along(estimator, remote, clocks)
}

// Whatever an estimator has seen before, such clocks begin at most one more epoch. Once they have,
// every range holds the truth again.
pub fn wandering_again(
  before: Estimator,
  inputs: [Input],
  remote: Int,
  clocks: ProofOnly<WanderingClocks>,
  journeys: ProofOnly<List<Journey>>,
) -> Answers {
  proved require clocks.recorded_all(journeys, inputs, before.options)
  claim succeeds == (are_in_range(inputs) and clock_drift.is_in_range(remote))
  claim if succeeds {
    result.epoch == before.epoch
      or (result.epoch == before.epoch + 1 and clocks.are_within(result, remote, before.options))
  }

  var estimator = copy before
  add_all_along(edit estimator, inputs, clocks)
  ask_along(estimator, remote, clocks)
}

// The same goes after a jump that came during the exchange that reveals it. Returns none if that
// exchange reveals nothing, which leaves it to wandering_again.
pub fn wandering_after_a_split_exchange(
  before: Estimator,
  split: Exchange,
  inputs: [Input],
  remote: Int,
  old_clocks: ProofOnly<WanderingClocks>,
  clocks: ProofOnly<WanderingClocks>,
  split_journey: ProofOnly<Journey>,
  journeys: ProofOnly<List<Journey>>,
) -> Answers? {
  proved require old_clocks.parts > 0 and before.considers_path(old_clocks.path)
  proved require old_clocks.recorded_request(split_journey, split, before.options)
  proved require clocks.recorded_reply(split_journey, reply_of(split), before.options)
  proved require clocks.recorded_all(journeys, inputs, before.options)
  claim if split.is_in_range() and are_in_range(inputs) and clock_drift.is_in_range(remote) {
    succeeds
  }

  claim if succeeds and result is some(answers) {
    answers.epoch == before.epoch + 1 and clocks.are_within(answers, remote, before.options)
  }

  proof journeys_fit(clocks, journeys, inputs, before.options)
  var estimator = copy before
  if estimator.add(split) == :same_epoch { return none }

  // The request fitted the old path, so the new epoch leaves it out.
  proof journey_fits(old_clocks, split_journey, :exchange(split), before.options)
  add_all_along(edit estimator, inputs, clocks)
  ask_along(estimator, remote, clocks)
}

fn add_all_along(edit estimator: Estimator, inputs: [Input], clocks: ProofOnly<WanderingClocks>) {
  spec before = old estimator
  spec path = clocks.path

  proved require not estimator.options.is_straight() and estimator.options.permits_path(path)
  proved require every input in inputs {
    if input.is_in_range() { input.fits_path(path, estimator.options) }
  }

  claim succeeds == are_in_range(inputs)
  claim estimator.options == before.options and keeps_or_finds(before, path, estimator)

  for input in inputs { add_input(edit estimator, input) }
}

spec fn Input.fits_path(self, path: Path, options: Options) -> Bool {
  match self {
    :exchange(exchange) => exchange.fits_path(path, options)
    :one_way(message) => message.fits_path(path, options)
  }
}

// A path that was considered still is, in the same epoch. Any other is, once one new epoch begins.
spec fn keeps_or_finds(before: Estimator, path: Path, after: Estimator) -> Bool {
  if before.considers_path(path) {
    after.epoch == before.epoch and after.considers_path(path)
  } else {
    after.epoch == before.epoch or (after.epoch == before.epoch + 1 and after.considers_path(path))
  }
}

fn ask_along(estimator: Estimator, remote: Int, clocks: ProofOnly<WanderingClocks>) -> Answers {
  claim succeeds == clock_drift.is_in_range(remote)
  claim if succeeds { result.epoch == estimator.epoch }
  claim if succeeds and clocks.parts > 0 and estimator.considers_path(clocks.path) {
    clocks.are_within(result, remote, estimator.options)
  }

  Answers {
    epoch: estimator.epoch,
    local: estimator.to_local(remote),
    offset: estimator.offset_at(remote),
    rates: estimator.rates(),
    drift: estimator.drift_ppb(),
  }
}

// Whether the true local time and offset are in the ranges that were given, and so are the rate and
// the drift at every moment.
spec fn WanderingClocks.are_within(self, answers: Answers, remote: Int, options: Options) -> Bool {
  Pace { slowest, fastest, run } = @path.pace
  (if answers.local is some(local) {
    @maps_into(remote, remote + options.remote_tick, local.low, local.high)
  })
    and (if answers.offset is some(offset) {
      @maps_into(remote, remote, remote + offset.low, remote + offset.high)
    })
    and answers.rates.low.local * run <= slowest * answers.rates.low.remote
    and (if answers.rates.high is some(high) { fastest * high.remote <= high.local * run })
    and if answers.drift is some(drift) {
      drift.low * run <= (slowest - run) * 1_000_000_000
        and (fastest - run) * 1_000_000_000 <= drift.high * run
    }
}

// Whether the local time is in low..=high whenever the remote time is in from..=to.
spec fn WanderingClocks.maps_into(self, from: Int, to: Int, low: Int, high: Int) -> Bool {
  every event: Event {
    if @pass_through(event) and @is_remote_within(event, from, to) {
      @is_local_within(event, low, high)
    }
  }
}

// Between whole remote times, all that's assumed is that local time doesn't go back.
spec fn WanderingClocks.pass_through(self, event: Event) -> Bool {
  every x: Coordinate {
    (if x * @parts <= event.remote { @path.height_at(x) * @parts <= event.local })
      and if event.remote <= x * @parts { event.local <= @path.height_at(x) * @parts }
  }
}

spec fn WanderingClocks.is_remote_within(self, event: Event, low: Int, high: Int) -> Bool {
  low * @parts <= event.remote <= high * @parts
}

spec fn WanderingClocks.is_local_within(self, event: Event, low: Int, high: Int) -> Bool {
  low * @path.pace.run * @parts <= event.local <= high * @path.pace.run * @parts
}

// Whether there's a wander limit, and these clocks keep to the options and timed all the inputs.
spec fn WanderingClocks.recorded_all(
  self,
  journeys: [Journey],
  inputs: [Input],
  options: Options,
) -> Bool {
  @parts > 0
    and not options.is_straight()
    and options.permits_path(@path)
    and journeys.size == inputs.size
    and every i, input in inputs { @recorded(journeys[i], input, options) }
}

// The events came in order, and each reading is at most a tick behind the truth.
spec fn WanderingClocks.recorded(self, journey: Journey, input: Input, options: Options) -> Bool {
  @recorded_reply(journey, input.reply(), options)
    and if input is :exchange(exchange) {
      @recorded_request(journey, exchange, options)
        and journey.received.remote <= journey.answered.remote
        and journey.received.local <= journey.answered.local
    }
}

spec fn WanderingClocks.recorded_request(
  self,
  journey: Journey,
  exchange: Exchange,
  options: Options,
) -> Bool {
  Exchange { local_sent, remote_received, .. } = exchange
  journey.sent.local <= journey.received.local
    and @pass_through(journey.received)
    and @is_local_within(journey.sent, local_sent, local_sent + options.local_tick)
    and @is_remote_within(journey.received, remote_received, remote_received + options.remote_tick)
}

spec fn WanderingClocks.recorded_reply(
  self,
  journey: Journey,
  reply: OneWay,
  options: Options,
) -> Bool {
  OneWay { remote_sent, local_received } = reply
  journey.answered.local <= journey.returned.local
    and @pass_through(journey.answered)
    and @is_remote_within(journey.answered, remote_sent, remote_sent + options.remote_tick)
    and @is_local_within(journey.returned, local_received, local_received + options.local_tick)
}

proof fn journeys_fit(
  clocks: WanderingClocks,
  journeys: [Journey],
  inputs: [Input],
  options: Options,
) {
  require clocks.recorded_all(journeys, inputs, options)
  claim every i, input in inputs {
    if input.is_in_range() { input.fits_path(clocks.path, options) }
  } by {
    journey_fits(clocks, journeys[i], input, options)
  }
}

proof fn journey_fits(clocks: WanderingClocks, journey: Journey, input: Input, options: Options) {
  require clocks.parts > 0, clocks.path.pace.run > 0, input.is_in_range()
  claim if input is :exchange(exchange) and clocks.recorded_request(journey, exchange, options) {
    exchange.request_fits_path(clocks.path, options)
  }

  claim if clocks.recorded_reply(journey, input.reply(), options) {
    input.reply().fits_path(clocks.path, options)
  }

  claim if clocks.recorded(journey, input, options) { input.fits_path(clocks.path, options) }
}

// A path has more heights than any list in a program. This shows that there are such paths, so the
// promises aren't empty: each line that the options permit is one.
pub proof fn every_line_is_a_path(line: Line, options: Options) {
  require options.permits(line)
  claim any path: Path {
    options.permits_path(path)
      and every x: Coordinate { path.height_at(x) == line.rise * x + line.base }
  }

  path = Path {
    pace: Pace { slowest: line.rise, fastest: line.rise, run: line.run },
    heights: range_list(-max_coordinate, max_coordinate + 1).map(x => line.rise * x + line.base),
  }

  prove every x: Coordinate { path.height_at(x) == line.rise * x + line.base }
  prove path.keeps_its_pace()
  prove options.permits_path(path)
}
