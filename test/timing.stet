// How the programs here and in timed/ time their work. Each time is logged.

// Runs some work once and returns its result. It panics if that took longer than the limit.
pub fn timed<T, E>(what: Str, work: fn() -> T fails E, limit: Duration? = none) -> T {
  (value, took) = measure(work)
  Log.line("{what}: {took.ms()} ms")
  if limit is some(longest) and took > longest { panic("the last step was over its time limit") }
  value
}

// Times 1,000 steps. It takes the best of several runs, so that a busy machine doesn't count.
pub fn best_time<E>(what: Str, step: fn(Int) fails E) -> Duration {
  var best = 24h
  for _ in 0..9 {
    (_, took) = measure(() => {
      for k in 0..1000 { step(k) }
    })

    best = min(best, took)
  }

  Log.line("{what}, 1,000 times: {best.micros()} us")
  best
}

// Comparing two times, and not one with a limit, suits any machine and any build.
pub fn check_not_slowed(time: Duration, baseline: Duration) {
  if time > baseline * 10 {
    panic("the last step took over ten times as long as its baseline")
  }
}

fn measure<T, E>(work: fn() -> T fails E) -> (T, Duration) {
  started = Clock.monotonic()
  value = work()
  (value, Clock.monotonic() - started)
}
