import ./tests/show { Show, silence }

// At ten frames a second, a tick is 100 ms.
const ten_a_second = Rate { frames: 10 }
const holding_mark: u8 = 255

// Makes a frame whose picture and sound both say which it is.
fn marked(mark: u8) -> Frame { Frame { picture: [mark, mark], sound: [i16(mark) * 100] } }

// By default no marked frame is calm enough to be repeated.
fn delay_of(delay: Span, calm: Size = 0) -> Delay {
  settings = Settings { rate: ten_a_second, delay, spacing: 300ms, calm, patience: 1h, grain: 0 }
  Delay.new(settings, marked(holding_mark))
}

fn Delay.feed(edit self) {
  var frame = marked(u8(@now))
  _ = @receive(edit frame)
}

// Runs some ticks, and lists what aired: a frame's number, with an r if it's a repeat and an m if
// it's muted, or H for the holding picture.
fn Delay.play(edit self, ticks: Int, has_input: Bool = true) -> Text {
  var aired = List<Text>()
  for _ in 0..ticks {
    if has_input { @feed() }
    @tick()
    aired.push(describe(@output()))
  }

  aired.join(" ")
}

fn describe(output: Output) -> Text {
  (mark, name) = match output.source {
    :fresh(number) => (u8(number), "{number}")
    :repeat(number) => (u8(number), "{number}r")
    :holding => (holding_mark, "H")
  }

  expected = marked(mark)
  expect output.picture == expected.picture
  if output.sound == expected.sound { return name }
  expect output.sound == [0]
  "{name}m"
}

test "the holding picture airs until the first frame has had the whole delay" {
  var delay = delay_of(300ms)
  expect delay.play(8) == "H H H 0 1 2 3 4"
}

test "at 29.97 frames a second, the delay and the spacing are rounded up" {
  rate = Rate { frames: 30_000, seconds: 1001 }
  settings = Settings { rate, delay: 101ms, spacing: 67ms, calm: anything_is_calm }
  var delay = Delay.new(settings, marked(holding_mark))
  expect delay.play(6) == "H H H H 0 1" and delay.protection() == 133_466us
  expect delay.dump(delay.last(delay.protection())) == :in_time(4)

  // The picture jumps at the cut, so frames 6 to 8 give way to 9.
  expect delay.play(13) == "1r 6 7 8 9 9r 10 11 11r 12 13 13r 14"
}

test "a source that starts late still gets the whole delay" {
  var delay = delay_of(300ms)
  expect delay.play(5, has_input: false) == "H H H H H"
  expect delay.play(5) == "H H H 5 6"
}

test "a program that's shorter than the delay still airs" {
  var delay = delay_of(400ms)
  expect delay.play(2) == "H H"
  expect delay.play(5, has_input: false) == "H H 0 1 H"
}

test "a delay of zero is live" {
  var delay = delay_of(0s)
  expect delay.play(3) == "0 1 2" and delay.protection() == 0s
}

test "protection rises as the delay fills, and falls when the source stops" {
  var delay = delay_of(200ms), reported = List<Duration>()
  for tick in 0..7 {
    if tick < 4 { delay.feed() }
    delay.tick()
    reported.push(delay.output().protection)
  }

  expect reported == [100ms, 200ms, 200ms, 200ms, 100ms, 0s, 0s]
}

test "a rejected frame stays with the caller" {
  var delay = delay_of(0s), small = Frame.blank(1, 1), second = marked(9)
  expect delay.receive(edit small) fails :wrong_picture_size
  delay.feed()
  expect delay.receive(edit second) fails :second_in_one_tick
  expect small.picture == [0] and second.picture == [9, 9]
  expect delay.play(2, has_input: false) == "0 H"
}

test "each frame's sound keeps its own length, as at 29.97 frames a second" {
  var delay = delay_of(100ms), frame = Frame.blank(2, 0), lengths = List<Int>()
  for length in [1602, 1601, 1602, 1601, 1602] {
    frame.sound.clear()
    frame.sound.grow_to(length, 7)
    _ = delay.receive(edit frame)
    delay.tick()
    lengths.push(delay.output().sound.size)
  }

  expect lengths[1..] == [1602, 1601, 1602, 1601]
}

// Returns a delay of half a second that has aired frames 0 to 2, and holds 3 to 7.
fn running_delay(calm: Size = 0) -> Delay {
  var delay = delay_of(500ms, calm)
  expect delay.play(8) == "H H H H H 0 1 2"
  delay
}

test "dumping the last moments skips them, and costs as much protection" {
  var delay = running_delay()
  expect delay.dump(delay.last(200ms)) == :in_time(2)
  expect delay.protection() == 300ms
  expect delay.play(5) == "3 4 5 8 9"
}

test "a stretch can be dumped from the middle" {
  var delay = running_delay()
  expect delay.dump(Stretch { from: 4, to: 6 }) == :in_time(2)
  expect delay.dump(Stretch { from: 5, to: 7 }) == :in_time(1)
  expect delay.play(3) == "3 7 8"
}

test "dumping all of the protection is in time, and leaves the program live" {
  var delay = running_delay()
  expect delay.dump(delay.last(delay.protection())) == :in_time(5)
  expect delay.play(1, has_input: false) == "H"
  expect delay.play(2) == "9 10"
}

test "a late dump says so, and still catches the rest" {
  var delay = running_delay()
  expect delay.dump(Stretch { from: 2, to: 5 }) == :late(2)
  expect delay.play(2) == "5 6"
  expect delay.dump(delay.last(24h)) == :late(3)
}

test "an empty stretch dumps nothing, and one from the future is refused" {
  var delay = running_delay()
  expect delay.dump(delay.last(0s)) == :in_time(0)
  expect delay.dump(Stretch { from: 1, to: 1 }) == :in_time(0)
  expect delay.dump(Stretch { from: 6, to: 9 }) fails NotReceived {}
  expect delay.play(6) == "3 4 5 6 7 8"
}

test "a frame can be dumped on the tick that it came in, even with no delay" {
  var delay = delay_of(0s)
  delay.feed()
  expect delay.dump(delay.last(100ms)) == :in_time(1)
  expect delay.play(1, has_input: false) == "H"
}

test "a capture that writes nothing can't bring a dumped frame back" {
  var delay = running_delay(), frame = Frame.blank(2, 1)
  stretch = Stretch { from: each(2..6), to: each(6..9) }
  _ = delay.dump(stretch)
  for _ in 0..20 {
    _ = delay.receive(edit frame)
    delay.tick()
    expect not frame.picture.any(mark => stretch.has(mark))
    expect not frame.sound.any(sample => stretch.has(sample / 100))
  }
}

test "nor can it bring back the part of a late dump or mute that had aired" {
  // With a short margin, most of the spares hold frames that have only just aired.
  var delay = running_delay(), frame = Frame.blank(2, 1)
  _ = delay.dump(delay.last(400ms))
  expect delay.play(6) == "3 8 9 10 11 12"

  is_dump = each(true, false)
  stretch = Stretch { from: 9, to: 14 }
  expect (if is_dump { delay.dump(stretch) } else { delay.mute(stretch) }) == :late(1)
  for _ in 0..20 {
    _ = delay.receive(edit frame)
    delay.tick()
    if is_dump {
      expect not delay.output().picture.any(mark => stretch.has(mark))
    }

    expect not delay.output().sound.any(sample => stretch.has(sample / 100))
  }
}

test "muting silences a stretch, and keeps its pictures and the protection" {
  var delay = running_delay()
  expect delay.mute(Stretch { from: 4, to: 6 }) == :in_time(2)
  expect delay.protection() == 500ms

  // That's long enough for the muted frames' buffers to be used again.
  expect delay.play(14) == "3 4m 5m 6 7 8 9 10 11 12 13 14 15 16"
}

test "a late mute says so, and one from the future is refused" {
  var delay = running_delay()
  expect delay.mute(Stretch { from: 5, to: 9 }) fails NotReceived {}
  expect delay.mute(Stretch { from: 0, to: 4 }) == :late(1)
  expect delay.play(3) == "3m 4 5"
}

test "a dump between a tick and its output puts up the holding frame" {
  var delay = running_delay()
  expect delay.dump(Stretch { from: 1, to: 2 }) == :late(0) and describe(delay.output()) == "2"
  expect delay.dump(Stretch { from: 2, to: 4 }) == :late(1) and describe(delay.output()) == "H"
  expect delay.play(2) == "4 5"
}

test "a mute between a tick and its output silences it" {
  var delay = running_delay()
  expect delay.mute(Stretch { from: 1, to: 2 }) == :late(0) and describe(delay.output()) == "2"
  expect delay.mute(Stretch { from: 2, to: 4 }) == :late(1) and describe(delay.output()) == "2m"
  expect delay.play(2) == "3m 4"
}

test "a mute stays with its frames when a dump moves them" {
  var delay = running_delay()
  _ = delay.mute(Stretch { from: 5, to: 7 })
  _ = delay.dump(Stretch { from: 4, to: 6 })
  expect delay.play(4) == "3 6m 7 8"
}

const anything_is_calm = 100_000

test "after a dump, spaced repeats restore the delay, and then stop" {
  var delay = running_delay(anything_is_calm)
  _ = delay.dump(delay.last(300ms))

  // The picture jumps at the cut, so frames 8 to 10 give way to 11.
  expect delay.play(16) == "3 4 4r 8 9 10 11 11r 12 13 13r 14 15 16 17 18"
  expect delay.protection() == 500ms
}

test "a frame is repeated only once, even with no spacing" {
  settings = Settings { rate: ten_a_second, delay: 300ms, spacing: 0s, patience: 0s, grain: 0 }
  var delay = Delay.new(settings, marked(holding_mark))
  expect delay.play(4) == "H H H 0"
  _ = delay.dump(delay.last(300ms))
  expect delay.play(7) == "0r 4 4r 5 5r 6 7"
}

test "a dump of everything just before a tick leaves it the holding frame or a repeat" {
  (calm, aired) = each((0, "H"), (anything_is_calm, "2r"))
  var delay = running_delay(calm)
  delay.feed()
  expect delay.dump(delay.last(delay.protection())) == :in_time(6)
  expect delay.play(1, has_input: false) == aired and delay.protection() == 0s
  expect delay.play(2) == "9 10"
}

test "the frame before a cut can be repeated" {
  var delay = running_delay(anything_is_calm)
  _ = delay.dump(Stretch { from: 3, to: 4 })
  expect delay.play(3) == "2r 4 5"
}

test "a frame that a late command named isn't repeated" {
  var delay = running_delay(anything_is_calm)
  _ = delay.dump(Stretch { from: 3, to: 4 })
  stretch = Stretch { from: 2, to: 3 }
  expect (if each(true, false) { delay.dump(stretch) } else { delay.mute(stretch) }) == :late(0)
  expect delay.play(3) == "4 4r 5"
}

test "a muted frame counts as quiet, and its repeat is silent too" {
  var delay = running_delay(calm: 256)  // That's how much a marked frame moves.
  _ = delay.dump(Stretch { from: 3, to: 4 })
  _ = delay.mute(Stretch { from: 5, to: 6 })
  expect delay.play(6) == "4 5m 5rm 6 7 8"
}

test "a program that has ended drains without repeats" {
  var delay = running_delay(anything_is_calm)
  _ = delay.dump(delay.last(200ms))
  expect delay.play(5, has_input: false) == "3 4 5 H H"
}

test "repeats also make up for frames that never came" {
  var delay = running_delay(anything_is_calm)
  expect delay.play(1, has_input: false) == "3"
  expect delay.play(7) == "4 5 6 7 7r 9 10" and delay.protection() == 500ms
}

test "a repeat waits for a frame that's both still and quiet" {
  var delay = delay_of(500ms, calm: 768), repeated = List<Int>()
  for number in 0..40 {
    // The picture stops in frames 10 to 14 and 24 to 27, and the sound in 18 to 22, 26 and 27.
    is_still = number is 10..=14 | 24..=27
    is_quiet = number is 18..=22 | 26..=27
    shade = if is_still { delay.newest_picture()[0] } else { delay.newest_picture()[0] +% 50 }
    var frame = Frame {
      picture: [shade, shade],
      sound: [if is_quiet { 30 - i16(number) } else { 5000 }],
    }

    _ = delay.receive(edit frame)
    if number == 7 { _ = delay.dump(delay.last(200ms)) }
    delay.tick()
    if delay.output().source is :repeat(again) { repeated.push(again) }
  }

  expect repeated == [27]
}

test "with nothing waiting, a change is measured from the frame that aired last" {
  // Frame 2 has aired, and 7 is the newest that's dumped. Each marked frame changed by 256.
  shade = each(u8(2), 0, 4, 7, holding_mark)
  var delay = running_delay(calm: 256), frame = Frame { picture: [shade, shade], sound: [0] }
  _ = delay.dump(delay.last(delay.protection()))
  if each(false, true) { expect delay.play(1, has_input: false) == "H" }

  number = delay.receive(edit frame)
  delay.tick()
  delay.feed()
  delay.tick()
  expect delay.output().source == if shade == 2 { :repeat(number) } else { :fresh(number + 1) }
}

// Whether a frame that follows the still picture `before` is calm, and so is repeated at once.
fn counts_as_calm(before: [u8], take frame: Frame) -> Bool {
  settings = Settings { rate: ten_a_second, delay: 100ms, spacing: 0s }
  var delay = Delay.new(settings, Frame.blank(before.size, 0))
  for _ in 0..3 {
    var still = Frame { picture: before, sound: [] }
    _ = delay.receive(edit still)
    delay.tick()
  }

  for _ in 0..2 { delay.tick() }  // This dropout empties the delay.

  number = delay.receive(edit frame)
  delay.tick()
  _ = delay.receive(edit frame)
  delay.tick()
  delay.output().source == :repeat(number)
}

test "over a still picture, a click of 768 is calm, and one of 769 is busy" {
  (click, is_calm) = each((768, true), (-768, true), (769, false), (-769, false))
  var frame = Frame { picture: [100], sound: List.filled(1920, i16(0)) }
  frame.sound[each(0, 1000, 1919)] = i16(click)
  expect counts_as_calm([100], frame) == is_calm
}

test "in silence, a picture that changes by 7 is calm, and one that changes by 8 is busy" {
  (level, is_calm) = each((107, true), (93, true), (108, false), (92, false))
  frame = Frame { picture: List.filled(4, u8(level)), sound: [0] }
  expect counts_as_calm([100, 100, 100, 100], frame) == is_calm
}

test "after a dropout, a dump of all the protection catches that much" {
  var show = Show.at(250, program: silence)
  show.run_to(300, has_input: false)
  show.run_to(325)
  expect show.delay.protection() == 5s
  expect show.dump_last(5s) == :in_time(125) and show.delay.protection() == 0s
}

test "a second dump of the last moments reaches back past the first" {
  var show = Show.at(250, program: silence)
  expect show.dump_last(3s) == :in_time(75) and show.delay.protection() == 4s
  expect show.dump_last(3s) == :in_time(75) and show.delay.protection() == 1s
  expect show.dump_last(3s) == :in_time(25) and show.delay.protection() == 0s
}
