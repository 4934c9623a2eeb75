// Holds the scripts in test/ to their time limits.

pub data TooSlow { name: Text, limit: Duration }

pub TooSlow is Shown {
  fn text(self) -> Text { "{@name} took more than {@limit}" }
}

pub type Timer { name: Text, limit: Duration, start: MonotonicTime }

// Long work can call this as it goes, so as to fail without running to its end.
pub fn Timer.check(self) {
  if Clock.monotonic() - @start >= @limit { fail TooSlow { name: @name, limit: @limit } }
}

// Prints how long the work took, and fails if that's too long.
pub fn timed<R: Owned, E>(name: Str, limit: Duration, work: fn(Timer) -> R fails E) -> R
    fails E | TooSlow {
  timer = Timer { name, limit, start: Clock.monotonic() }
  answer = work(timer)
  Console.print("{name}: {Clock.monotonic() - timer.start}")
  timer.check()
  answer
}
