// Runs delays of a few ticks for other files' tests, which can then spell out all that airs.
import airdelay { Delay, Frame, Output, Rate, Settings, Span }

// At ten frames a second, a tick is 100 ms.
pub const ten_a_second = Rate { frames: 10 }
pub const holding_mark: u8 = 255
pub const anything_is_calm = 100_000

// Makes a frame whose picture and sound both say which it is.
pub fn marked(mark: u8) -> Frame { Frame { picture: [mark, mark], sound: [i16(mark) * 100] } }

// By default no marked frame is calm enough to be repeated.
pub fn delay_of(delay: Span, calm: Size = 0) -> Delay {
  settings = Settings { rate: ten_a_second, delay, spacing: 300ms, calm, patience: 1h, grain: 0 }
  Delay.new(settings, marked(holding_mark))
}

// Returns a delay of half a second that has aired frames 0 to 2, and holds 3 to 7.
pub fn running_delay(calm: Size = 0) -> Delay {
  var delay = delay_of(500ms, calm)
  expect play(edit delay, 8) == "H H H H H 0 1 2"
  delay
}

// Takes in a frame that's marked with its own number.
pub fn feed(edit delay: Delay) {
  next_number = delay.last(0s).to
  var frame = marked(u8(next_number))
  _ = delay.receive(edit frame)
}

// Runs some ticks, and lists what aired: a frame's number, with an r if it's a repeat and an m if
// it's muted, or H for the holding picture.
pub fn play(edit delay: Delay, ticks: Int, has_input: Bool = true) -> Text {
  var aired = List<Text>()
  for _ in 0..ticks {
    if has_input { feed(edit delay) }
    delay.tick()
    aired.push(describe(delay.output()))
  }

  aired.join(" ")
}

pub fn describe(output: Output) -> Text {
  (mark, name) = match output.source {
    :fresh(number) => (u8(number), "{number}")
    :repeat(number) => (u8(number), "{number}r")
    :holding => (holding_mark, "H")
  }

  expected = marked(mark)
  expect output.picture == expected.picture
  if output.sound == expected.sound { return name }
  expect output.sound == [0]
  "{name}m"
}
