// What every benchmark needs: its size, a timer, and a way to fail.

pub data WrongAnswer { part: Text }

// The program's first argument, or this size if it has none.
pub fn size_argument(usual: Int) -> Int {
  argument = Env.args().first() else return usual
  argument.to_int() else panic("expected a number")
}

// A script compares times on a machine that may be busy, so most are the best of this many.
pub const usual_tries = 3

// Keeps the best time of several tries. Use it if there's work between them that mustn't count.
pub type Stopwatch { best: Duration }

pub fn Stopwatch.new() -> Stopwatch { Stopwatch { best: 24h } }

pub fn Stopwatch.time<T: Owned, E>(edit self, run: fn() -> T fails E) -> T fails E {
  start = Clock.monotonic()
  answer = run()
  @best = min(@best, Clock.monotonic() - start)
  answer
}

// test/timing.sh reads these lines.
pub fn Stopwatch.print(self, part: Str) { Console.print("{part}: {@best.ms()} ms") }

// Prints the best time of some tries, and returns the last one's answer.
pub fn timed<T: Owned, E>(part: Str, run: fn() -> T fails E, tries: Int = usual_tries) -> T
    fails E {
  var stopwatch = Stopwatch.new()
  for _ in 1..tries { _ = stopwatch.time(run) }
  answer = stopwatch.time(run)
  stopwatch.print(part)
  answer
}
