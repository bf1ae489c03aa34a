// Runs and times the scripts' jobs. This counts CPU time, so a busy machine adds little to it.
import clock_drift { OutOfRange }
import tasks
import unix

// The time that a job takes, in nanoseconds.
pub fn cpu_time(job: fn() fails OutOfRange) -> Int {
  start = unix.Process.read_clock(:thread)
  job()
  unix.Process.read_clock(:thread) - start
}

// Prints two times, and says whether the second is at most `factor` times the first.
pub fn is_within(factor: Int, name: Str, usual: Int, measured: Int) -> Bool {
  is_quick = measured <= factor * usual
  Console.print("{name}: {measured} ns against {usual}{if is_quick { "" } else { ", TOO SLOW" }}")
  is_quick
}

// Says whether a job returns true within the limit.
pub fn passes(name: Str, limit: Duration, job: concurrent fn() -> Bool fails OutOfRange) -> Bool {
  start = Clock.monotonic()
  limits = tasks.Limits { cpu: :total(limit) }
  is_right = tasks.isolated(limits: limits, job) catch tasks.StopReport(report) {
    Console.print("{name}: {report}")
    return false
  }

  Console.print(
    "{name}: {if is_right { "passed" } else { "FAILED" }} in {Clock.monotonic() - start}"
  )
  is_right
}
