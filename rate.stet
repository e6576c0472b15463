// Converts between lengths of time and counts of ticks. One frame goes out on each tick.

const micros_per_second = 1_000_000

// A Duration counts microseconds, so it couldn't tell ticks apart at over a million a second.
type Term = Int where 1 <= it <= micros_per_second

// So many frames in so many seconds. The rate known as 29.97 is 30000 frames in 1001 seconds.
pub data Rate { frames: Term, seconds: Term = 1 }

// A length of time that isn't negative.
pub type Span = Duration where it >= 0s

// A count of ticks, which is never more than a Duration's count of microseconds.
pub type Ticks = Int where 0 <= it <= 1 << 60

// Returns the fewest ticks that last at least this long.
pub fn Rate.ticks_covering(self, span: Span) -> Int {
  claim 0 <= result <= span.micros()
  claim result * @seconds * micros_per_second >= span.micros() * @frames
  claim (result - 1) * @seconds * micros_per_second < span.micros() * @frames

  span.micros().mul_div(@frames, @seconds * micros_per_second, :ceiling) else never
}

// Returns how long these ticks last. It rounds down, so that protection is never overstated.
pub fn Rate.span_of(self, ticks: Size) -> Span {
  spec exact = ticks * @seconds * micros_per_second

  claim result.micros() * @frames <= exact

  // A Duration stops at about 36,000 years.
  claim exact < (result.micros() + 1) * @frames or result.micros() == 1 << 60

  micros = ticks.mul_div(@seconds * micros_per_second, @frames, :floor)
    else panic("the ticks last longer than any Duration")

  micros * 1us
}
