// Checks that a call's time doesn't grow in proportion to the history, while readings grow distant.
import ../test/runs { Link, Run, stays_quick }

fn main() -> u8 {
  results = Link.all.map(link => {
    short = Run { link, readings: 15_000, history: 10 }
    stays_quick(short, Run { link, readings: 1_200_000, history: 800 })
  })

  if results.has(false) { 1 } else { 0 }
}
