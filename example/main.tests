import system { FakeLog, FakeStdout }

const readme: [u8] = embed "../README.md"
const program: [u8] = embed "main.stet"

const printed: List<Text> = [
  "holding: 40ms of protection",
  "fresh(0): 2s of protection",
  "fresh(50): 1s of protection",
  "fresh(120): 1.2s of protection",
  "fresh(160): 1.6s of protection",
]

test "the example prints just its five lines" {
  var stdout = FakeStdout.new(), log = FakeLog.new()
  code = with Console = edit stdout, Log = edit log { main() }
  expect code == 0 and log.lines.is_empty()
  expect stdout.out.utf8_lossy() == printed.join("\n") + "\n"
}

test "README.md's example is this program" {
  expect readme.contains(program.replace("import airdelay", "import studio/airdelay"))
}

test "README.md gives what the example prints" { expect readme.contains(printed.join("\n")) }

test "every frame airs with its whole sound, whatever the holding frame's length" {
  set_time_limit(120s)
  settings = Settings { rate: Rate { frames: 25 }, delay: 2s, spacing: 200ms }
  var delay = Delay.new(settings, Frame.blank(4, sound_size: each(0, 1, 1920, 4000)))
  var frame = Frame.blank(4, 1920), whole = 0
  sound = List.filled(1920, i16(5000))
  for _ in 0..1050 {
    capture(edit frame, level: 5000)
    _ = delay.receive(edit frame)
    delay.tick()
    if delay.output().sound == sound { whole += 1 }
  }

  expect whole == 1000
}

type Length = Int where 0 <= it <= 10_000

test "a capture makes the same sound, whatever the spare had" (length: Length, stale: i16) {
  var spare = Frame { picture: [], sound: List.filled(length, stale) }
  capture(edit spare, level: 5000)
  expect spare.sound == List.filled(1920, i16(5000))
}
