// What every timing program checks. Exact numbers grow long, and a careless order of work then
// takes minutes where seconds would do. So a job is timed against a plainer one of its size, called
// its yardstick, and the machine's speed doesn't matter.

// The jobs take up to 5 times as long as their yardsticks, and the rest is room for a busy machine.
const most_times_slower = 10

pub data TooSlow { job: Text, took: Duration, yardstick: Duration }
pub data WrongAnswer { job: Text }
pub data WrongFigures { job: Text, found: Text, expected: Text }

pub fn time_of<T, E>(work: fn() -> T fails E) -> Duration fails E {
  start = Clock.monotonic()
  _ = work()
  Clock.monotonic() - start
}

// A job gets three tries, since one may be held up by another program.
pub fn keeps_pace<T, E>(
  job: Str,
  yardstick: Duration,
  work: fn() -> T fails E,
  most_times: Int = most_times_slower,
) fails E | TooSlow {
  for tries in 1..=3 {
    took = time_of(work)
    Console.print("{job}: {took}, against {yardstick}")
    if took <= yardstick * most_times { return }
    if tries == 3 { fail TooSlow { job, took, yardstick } }
  }
}

// For a large job that has no yardstick. It only has to finish with the right answer.
pub fn finishes<E>(job: Str, is_right: fn() -> Bool fails E) fails E | WrongAnswer {
  took = time_of(() => check_answer(job, is_right()))
  Console.print("{job}: {took}")
}

pub fn check_answer(job: Str, is_right: Bool) fails WrongAnswer {
  if not is_right { fail WrongAnswer { job } }
}

pub fn check_figures(job: Str, found: [Text], expected: Str) fails WrongFigures {
  if found.join(" ") != expected { fail WrongFigures { job, found: found.join(" "), expected } }
}
