// How the programs in this folder take a time, and judge it.

// Does the work, and adds the time that it took to `total`.
pub fn timed<T, E>(edit total: Duration, work: fn() -> T fails E) -> T fails E {
  start = Clock.monotonic()
  answer = work()
  total += Clock.monotonic() - start
  answer
}

// Calls `run` five times, and returns the least of each time that it gives, in seconds. Noise only
// ever adds to a time.
pub fn quickest<n, E>(run: fn() -> [Duration; n] fails E) -> [F64; n] fails E {
  var least = [F64.infinity(); n]
  for _ in 0..5 {
    for at, time in run() { least[at] = min(least[at], time.float_seconds()) }
  }

  least
}

// Prints each time that it's given, and remembers if any was too slow.
pub type Report { is_too_slow: Bool }

pub fn Report.new() -> Report { Report { is_too_slow: false } }

// `time` may be up to `most`, and both are in `unit`.
pub fn Report.check(edit self, name: Str, time: F64, most: F64, unit: Str) {
  Console.print("{name}: {time.to_fixed(3)} {unit}, where {most.to_fixed(3)} is allowed")
  if time > most {
    Log.line("too slow: {name}")
    @is_too_slow = true
  }
}

pub fn Report.exit_code(self) -> u8 {
  if @is_too_slow { 1 } else { 0 }
}
