// Checks that a call's time doesn't grow in proportion to the points or to the epoch's length.
import ./runs { Link, Order, Polls, Run, stays_quick }

fn main() -> u8 {
  var results = List<Bool>()
  for link in Link.all {
    for order in Order.all {
      // None does.
      small = Run { link, order, readings: 1500, history: 64 }
      results.push(stays_quick(small, Run { ..small, readings: 48_000 }))

      // Most or all do.
      brief = Run { link, order, readings: 5000, history: 1 }
      results.push(stays_quick(brief, Run { ..brief, readings: 160_000 }))
    }

    for polls in [Polls.resume_slow, :resume_quick] {
      few = Run { link, polls, readings: 1500, history: 64 }
      results.push(stays_quick(few, Run { ..few, readings: 48_000 }))
    }
  }

  if results.has(false) { 1 } else { 0 }
}
