// How the scripts time a call, check its answer and print its time.

// Returns the last try's answer and the shortest time. The best of several tries leaves out the
// time that other programs took.
pub fn timed<T, E>(tries: Int, work: fn() -> T fails E) -> (T, Duration) fails E {
  var answer: T? = none, best: Duration = 1h
  for _ in 0..tries {
    start = Clock.monotonic()
    answer = work()
    best = min(best, Clock.monotonic() - start)
  }

  (answer else panic("there's at least one try"), best)
}

// Times a check, which has to pass on every try.
pub fn time_check<E>(tries: Int, label: Str, is_right: fn() -> Bool fails E) -> Duration fails E {
  (_, time) = timed(tries, () => {
    if not is_right() { panic("{label} gave a wrong answer") }
  })

  time
}

pub fn print_time(label: Str, time: Duration) { Console.print("{"{time}".pad_start(12)}  {label}") }
