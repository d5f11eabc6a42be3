import ../clones { Refusal }

// Prints how long some work takes, in all and for each of the `count` things that it does.
pub fn timed(name: Str, count: Int, unit: Str, work: fn() fails Refusal) {
  start = Clock.monotonic()
  work()
  elapsed = Clock.monotonic() - start
  each_one = "{(elapsed.micros() * 1000 / count).with_commas()} ns {unit}"
  Console.print("{name.pad_end(44)}{"{elapsed}".pad_start(12)}{each_one.pad_start(24)}")
}
