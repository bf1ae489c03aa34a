// What the scripts that time one-way messages share.
import clock_drift { OutOfRange }
import tasks
import unix

// No job needs much over 20 s, so this only stops one that has already failed.
const limits = tasks.Limits { cpu: :total(60s) }

// This counts nanoseconds of CPU time, so a busy machine adds little to it.
pub fn cpu_time(job: fn() fails OutOfRange) -> Int {
  start = unix.Process.read_clock(:thread)
  job()
  unix.Process.read_clock(:thread) - start
}

// Prints two times, and says whether the second is at most `factor` times the first.
pub fn is_within(factor: Int, name: Str, usual: Int, measured: Int) -> Bool {
  is_quick = measured <= factor * usual
  Console.print("{name}: {measured} ns against {usual}{if is_quick { "" } else { ", TOO SLOW" }}")
  is_quick
}

pub fn passes(name: Str, job: concurrent fn() -> Bool fails OutOfRange) -> Bool {
  is_right = tasks.isolated(limits: limits, job) catch tasks.StopReport(report) {
    Console.print("{name}: {report}")
    return false
  }

  if not is_right { Console.print("{name}: FAILED") }
  is_right
}
