// Checks that a call's time doesn't grow in proportion to the points or to the epoch's length.
import ../support/scaling { Link, Order, Polls, Run, stays_quick }

fn main() -> u8 {
  var results = List<Bool>()
  for link in Link.all {
    for order in Order.all {
      // With this history, no message grows distant.
      small = Run { link, order, messages: 1500, history: 64 }
      results.push(stays_quick(small, Run { ..small, messages: 48_000 }))

      // With this one, most or all of them grow distant.
      brief = Run { link, order, messages: 5000, history: 1 }
      results.push(stays_quick(brief, Run { ..brief, messages: 160_000 }))
    }

    for polls in [Polls.resume_slow, :resume_quick] {
      few = Run { link, polls, messages: 1500, history: 64 }
      results.push(stays_quick(few, Run { ..few, messages: 48_000 }))
    }
  }

  if results.has(false) { 1 } else { 0 }
}
