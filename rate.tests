const pal = Rate { frames: 25 }
const ntsc = Rate { frames: 30_000, seconds: 1001 }

test "part of a tick counts as a whole one" {
  expect pal.ticks_covering(0s) == 0
  expect pal.ticks_covering(1us) == 1
  expect pal.ticks_covering(40ms) == 1
  expect pal.ticks_covering(40_001us) == 2
  expect ntsc.ticks_covering(7s) == 210
}

test "a span is rounded down to the microsecond" {
  expect pal.span_of(175) == 7s
  expect ntsc.span_of(1) == 33_366us
  expect ntsc.span_of(30_000) == 1001s
}

test "the span of some ticks covers just those ticks" (rate: Rate, ticks: u16) {
  expect rate.ticks_covering(rate.span_of(ticks)) == ticks
}
