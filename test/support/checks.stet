// Checks for the scripts, which fail by panicking.

import exec
import unix { Process }

pub fn check(holds: Bool, rule: Str) {
  if not holds { panic("it isn't true that {rule}") }
}

// A peak of memory never comes down, so this runs each piece of work in a new copy of the program,
// which is given its number as an argument. A limit is a name, and the megabytes that the peak has
// to stay under.
pub fn check_peaks<E>(limits: [(Text, Int)], work: fn(Int) fails E) {
  if Env.args() is [number] {
    work(number.to_int() else panic("the argument is a number"))
    :ok(_, _, peak) = Process.resource_usage() else panic("the peak can be read")
    return Console.print("{peak / 1_000_000}")
  }

  var are_met = true
  for at, (name, limit) in limits {
    peak = exec.output("/proc/self/exe {at}").trim().to_int() else panic("it prints its peak")
    Console.print("{name}: {peak} MB, of {limit}")
    if peak >= limit { are_met = false }
  }

  check(are_met, "each peak is under its limit")
}
