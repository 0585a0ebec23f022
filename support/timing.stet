// Time limits, for the programs in test/ and timed/. Each is on CPU time, which doesn't count
// waiting for the other programs that run at the same time.

import symheap { Misuse, NoRoom }
import unix { Process }

pub data OutOfTime {}

pub OutOfTime is Shown {
  fn text(self) -> Text { "out of time" }
}

// The process's CPU time so far, and its peak memory in bytes.
pub data Usage { time: Duration, memory: Int }

pub fn usage() -> Usage {
  :ok(user, system, memory) = Process.resource_usage() else panic("a process can read its usage")
  Usage { time: 1us * (user + system), memory }
}

pub type Deadline { end: Duration, next_reading: MonotonicTime }

pub fn Deadline.new(limit: Duration) -> Deadline {
  Deadline { next_reading: Clock.monotonic() + limit, end: usage().time + limit }
}

// Reading the CPU time takes longer than many of the heap's calls. One thread can't use it up
// faster than real time passes, so it's read again only once what was left could have gone.
pub fn Deadline.has_passed(edit self) -> Bool {
  now = Clock.monotonic()
  if now < @next_reading { return false }
  left = @end - usage().time
  @next_reading = now + left
  left < 0s
}

pub fn Deadline.check(edit self) {
  if @has_passed() { fail OutOfTime {} }
}

// Runs a program's loads, and carries on past those that run out of time, so as to name them all.
pub type Report { slow_loads: Int = 0 }

pub fn Report.new() -> Report { Report {} }

pub fn Report.run(edit self, name: Str, load: fn() fails OutOfTime | NoRoom | Misuse) {
  load() catch OutOfTime(failure) {
    Console.print("{name}: {failure}")
    @slow_loads += 1
  }
}

pub fn Report.exit_code(self) -> u8 {
  if @slow_loads > 0 { 1 } else { 0 }
}
