import system { FakeLog, FakeStdout }

test "the margin is won back in the pauses" {
  set_time_limit(120s)
  var stdout = FakeStdout.new()
  code = with Console = edit stdout, Log = FakeLog.new() { main() }
  expect code == 0

  printed = stdout.out.utf8_lossy()
  expect printed.contains("mutes 15 frames, in time")
  expect printed.contains("dumps 38 frames, in time")
  expect printed.ends_with("4.00 s ====================\n")

  program = printed.lines().filter(line => line.starts_with("0:")).map(line => line[6..31]).join("")
  expect program.count("H") == 100 and program.count("m") == 15 and program.count("R") == 38
  expect program.count(".R") == 38
}

fn printed_with(take holding: Frame) -> Text {
  var stdout = FakeStdout.new()
  with Console = edit stdout { broadcast(holding) }
  stdout.out.utf8_lossy()
}

test "the demo prints the same if the holding frame has no sound" {
  set_time_limit(120s)
  soundless = Frame { picture: studio.blank_frame().picture, sound: [] }
  expect printed_with(soundless) == printed_with(studio.blank_frame())
}
