// Checks that a call's time doesn't grow in proportion to the history, while messages grow distant.
import ../support/scaling { Link, Run, stays_quick }

fn main() -> u8 {
  results = Link.all.map(link => {
    short = Run { link, messages: 15_000, history: 10 }
    stays_quick(short, Run { link, messages: 1_200_000, history: 800 })
  })

  if results.has(false) { 1 } else { 0 }
}
