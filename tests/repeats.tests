// Checks where a delay's repeats land. Every such test belongs here, under one of the headings.
import airdelay { Delay, Frame, Rate, Settings, Stretch }
import ./marks { anything_is_calm, delay_of, feed, holding_mark, marked, play, running_delay }
import ./show { Repeat, Show, shot, silence, speech, talk_until, usual }

// ---- When a repeat is allowed

test "after a dump, spaced repeats restore the delay, and then stop" {
  var delay = running_delay(anything_is_calm)
  _ = delay.dump(delay.last(300ms))

  // The picture jumps at the cut, so frames 8 to 10 give way to 11.
  expect play(edit delay, 16) == "3 4 4r 8 9 10 11 11r 12 13 13r 14 15 16 17 18"
  expect delay.protection() == 500ms
}

test "a frame is repeated only once, even with no spacing" {
  settings = Settings {
    rate: marks.ten_a_second,
    delay: 300ms,
    spacing: 0s,
    patience: 0s,
    grain: 0,
  }

  var delay = Delay.new(settings, marked(holding_mark))
  expect play(edit delay, 4) == "H H H 0"
  _ = delay.dump(delay.last(300ms))
  expect play(edit delay, 7) == "0r 4 4r 5 5r 6 7"
}

test "a dump of everything just before a tick leaves it the holding frame or a repeat" {
  (calm, aired) = each((0, "H"), (anything_is_calm, "2r"))
  var delay = running_delay(calm)
  feed(edit delay)
  expect delay.dump(delay.last(delay.protection())) == :in_time(6)
  expect play(edit delay, 1, has_input: false) == aired and delay.protection() == 0s
  expect play(edit delay, 2) == "9 10"
}

test "the frame before a cut can be repeated" {
  var delay = running_delay(anything_is_calm)
  _ = delay.dump(Stretch { from: 3, to: 4 })
  expect play(edit delay, 3) == "2r 4 5"
}

test "a frame that a late command named isn't repeated" {
  var delay = running_delay(anything_is_calm)
  _ = delay.dump(Stretch { from: 3, to: 4 })
  stretch = Stretch { from: 2, to: 3 }
  expect (if each(true, false) { delay.dump(stretch) } else { delay.mute(stretch) }) == :late(0)
  expect play(edit delay, 3) == "4 4r 5"
}

test "a program that has ended drains without repeats" {
  var delay = running_delay(anything_is_calm)
  _ = delay.dump(delay.last(200ms))
  expect play(edit delay, 5, has_input: false) == "3 4 5 H H"
}

test "repeats also make up for frames that never came" {
  var delay = running_delay(anything_is_calm)
  expect play(edit delay, 1, has_input: false) == "3"
  expect play(edit delay, 7) == "4 5 6 7 7r 9 10" and delay.protection() == 500ms
}

test "at 29.97 frames a second, the delay and the spacing are rounded up" {
  rate = Rate { frames: 30_000, seconds: 1001 }
  settings = Settings { rate, delay: 101ms, spacing: 67ms, calm: anything_is_calm }
  var delay = Delay.new(settings, marked(holding_mark))
  expect play(edit delay, 6) == "H H H H 0 1" and delay.protection() == 133_466us
  expect delay.dump(delay.last(delay.protection())) == :in_time(4)

  // The picture jumps at the cut, so frames 6 to 8 give way to 9.
  expect play(edit delay, 13) == "1r 6 7 8 9 9r 10 11 11r 12 13 13r 14"
}

test "repeats wait for the cut to air, so that no frame is later than the delay" {
  var show = Show.at(250, program: silence)
  expect show.dump_last(3s) == :in_time(75)
  for now in 250..1000 {
    if show.airs_on(now) is :fresh(number) { expect now - number <= 7 * 25 }
  }

  expect show.repeats[0].number == 174 and show.repeats.size == 75 and show.delay.protection() == 7s
}

// ---- What counts as still and quiet

test "a muted frame counts as quiet, and its repeat is silent too" {
  var delay = running_delay(calm: 256)  // That's how much a marked frame moves.
  _ = delay.dump(Stretch { from: 3, to: 4 })
  _ = delay.mute(Stretch { from: 5, to: 6 })
  expect play(edit delay, 6) == "4 5m 5rm 6 7 8"
}

test "a repeat waits for a frame that's both still and quiet" {
  var delay = delay_of(500ms, calm: 768), shade = u8(0), repeated = List<Int>()
  for number in 0..40 {
    // The picture stops in frames 10 to 14 and 24 to 27, and the sound in 18 to 22, 26 and 27.
    is_still = number is 10..=14 | 24..=27
    is_quiet = number is 18..=22 | 26..=27
    if not is_still { shade = shade +% 50 }
    var frame = Frame {
      picture: [shade, shade],
      sound: [if is_quiet { 30 - i16(number) } else { 5000 }],
    }

    _ = delay.receive(edit frame)
    if number == 7 { _ = delay.dump(delay.last(200ms)) }
    delay.tick()
    if delay.output().source is :repeat(again) { repeated.push(again) }
  }

  expect repeated == [27]
}

test "with nothing waiting, a change is measured from the frame that aired last" {
  // Frame 2 has aired, and 7 is the newest that's dumped. Each marked frame changed by 256.
  shade = each(u8(2), 0, 4, 7, holding_mark)
  var delay = running_delay(calm: 256), frame = Frame { picture: [shade, shade], sound: [0] }
  _ = delay.dump(delay.last(delay.protection()))
  if each(false, true) { expect play(edit delay, 1, has_input: false) == "H" }

  number = delay.receive(edit frame)
  delay.tick()
  feed(edit delay)
  delay.tick()
  expect delay.output().source == if shade == 2 { :repeat(number) } else { :fresh(number + 1) }
}

// Whether a frame that follows the still picture `before` is calm, and so is repeated at once.
fn counts_as_calm(before: [u8], take frame: Frame) -> Bool {
  settings = Settings { rate: marks.ten_a_second, delay: 100ms, spacing: 0s }
  var delay = Delay.new(settings, Frame.blank(before.size, 0))
  for _ in 0..3 {
    var still = Frame { picture: before, sound: [] }
    _ = delay.receive(edit still)
    delay.tick()
  }

  for _ in 0..2 { delay.tick() }  // This dropout empties the delay.

  number = delay.receive(edit frame)
  delay.tick()
  _ = delay.receive(edit frame)
  delay.tick()
  delay.output().source == :repeat(number)
}

test "over a still picture, a click of 768 is calm, and one of 769 is busy" {
  (click, is_calm) = each((768, true), (-768, true), (769, false), (-769, false))
  var frame = Frame { picture: [100], sound: List.filled(1920, i16(0)) }
  frame.sound[each(0, 1000, 1919)] = i16(click)
  expect counts_as_calm([100], frame) == is_calm
}

test "in silence, a picture that changes by 7 is calm, and one that changes by 8 is busy" {
  (level, is_calm) = each((107, true), (93, true), (108, false), (92, false))
  frame = Frame { picture: List.filled(4, u8(level)), sound: [0] }
  expect counts_as_calm([100, 100, 100, 100], frame) == is_calm
}

// Until frame 300, this moves by so many pictures in so many frames.
fn slow_feed(number: Int, pictures: Int, frames: Int) -> Frame {
  shot(0, shade: u8(min(number, 300) * pictures / frames * 60 % 256))
}

test "pictures that are sent two or three times don't count as still" {
  (pictures, frames) = each((1, 1), (1, 2), (2, 5), (1, 3))
  var show = Show.at(250, program: slow_feed(_, pictures, frames))
  _ = show.dump_last(400ms)
  show.run_to(700)
  expect show.repeats == List.filled_by(10, i => Repeat { tick: 469 + 5 * i, number: 303 + 4 * i })
}

fn quarter_rate_feed(number: Int) -> Frame { shot(0, shade: u8(number / 4 * 60 % 256)) }

test "a picture that's sent four times can count as still" {
  var show = Show.at(250, program: quarter_rate_feed)
  _ = show.dump_last(400ms)
  show.run_to(500)
  expect show.repeats.size == 10 and show.repeats.all(repeat => repeat.number % 4 == 3)
}

fn one_change(number: Int, changed: Int) -> Frame {
  shot(0, shade: if number < changed { 100 } else { 108 })
}

test "the two frames after a change count as moving, and the third doesn't" {
  (changed, tick, first) = each((236, 415, 239), (237, 416, 250))
  var show = Show.at(250, program: one_change(_, changed))
  _ = show.dump_last(400ms)
  show.run_to(500)
  expect show.repeats[0] == Repeat { tick, number: first }
}

fn flash_then_pause(number: Int) -> Frame {
  shot(if number < 250 { speech } else { 0 }, shade: if number == 249 { 200 } else { 100 })
}

test "the two frames after a change count as moving, even if the frame that changed was dumped" {
  var show = Show.at(250, program: flash_then_pause)
  _ = show.dump_last(400ms)
  show.run_to(500)
  expect show.repeats[0] == Repeat { tick: 418, number: 252 }
}

fn change_before_dropout(number: Int, changed: Int) -> Frame {
  shot(if number < 500 { speech } else { 0 }, shade: if number < changed { 100 } else { 200 })
}

test "a dropout doesn't make the last two changes count for any less" {
  (changed, tick, number) = each((249, 503, 502), (247, 501, 500))
  var show = Show.at(250, program: change_before_dropout(_, changed))
  show.run_to(500, has_input: false)
  show.run_to(600)
  expect show.repeats[0] == Repeat { tick, number }
}

test "a rejected frame's picture doesn't count as a change" {
  var show = Show.at(249, program: talk_until(_, 250))
  show.receive(shot(speech))
  expect show.receive(shot(speech, shade: 200)) fails :second_in_one_tick
  show.run_to(250, has_input: false)
  _ = show.dump_last(400ms)
  show.run_to(500)
  expect show.repeats[0] == Repeat { tick: 416, number: 250 }
}

// ---- Finding the pauses in speech

// Eight seconds of talk outlast the search's patience, and then there's a two-second pause.
fn is_pause(number: Int) -> Bool { number % 250 >= 200 }

fn voice(number: Int) -> i16 {
  if is_pause(number) { 0 } else { speech }
}

fn interview(number: Int) -> Frame { shot(voice(number)) }

// Dumps three seconds at tick 250, and returns the repeats that win them back. They have to be back
// within `ticks` of the show's start.
fn recovery(ticks: Int, take program: fn(Int) -> Frame) -> List<Repeat> {
  var show = Show.at(250, usual, program)
  expect show.dump_last(3s) == :in_time(75)
  show.run_to(ticks)
  expect show.repeats.size == 75 and show.delay.protection() == 7s
  show.repeats
}

// The interview has its delay back 66 seconds after the dump, to the nearest second.
const interview_ticks = 250 + 66 * 25 + 12

fn interview_repeats() -> List<Repeat> { recovery(interview_ticks, interview) }

test "an interview's speech is repeated just twice, and never while a pause is waiting" {
  in_speech = interview_repeats().filter(repeat => not is_pause(repeat.number))
  expect in_speech.size == 2
  for repeat in in_speech {
    // The frames from 175 to 249 were dumped.
    for waiting in max(repeat.number, 250)..=repeat.tick { expect not is_pause(waiting) }
  }
}

fn interview_after_silence(number: Int) -> Frame {
  shot(if number < 250 { 0 } else { voice(number) })
}

test "speech isn't repeated while a pause is waiting to air" {
  var show = Show.at(250, program: interview_after_silence)
  _ = show.dump_last(3s)
  for now in 250..2500 {
    if show.airs_on(now) is :repeat(number) and show.delay.output().sound != [0] {
      next_pause = number / 250 * 250 + 200
      expect now < next_pause
    }
  }

  expect show.delay.protection() == 7s
}

fn interview_on_16_channels(number: Int) -> Frame {
  sound = List.filled_by(16, channel => if channel < 2 { voice(number) } else { 0 })
  Frame { picture: [100, 100, 100, 100], sound }
}

test "a voice on two channels of 16 gets the same repeats as one alone" {
  expect recovery(interview_ticks, interview_on_16_channels) == interview_repeats()
}

fn grainy_interview(number: Int) -> Frame {
  picture = List.filled_by(4, at => u8(100 + 4 * ((number + at) % 2)))
  Frame { picture, sound: [voice(number)] }
}

test "a grainy picture gets the same repeats as a clean one" {
  expect recovery(interview_ticks, grainy_interview) == interview_repeats()
}

fn is_breath(number: Int) -> Bool { number % 175 >= 172 }

fn hurried_talk(number: Int) -> Frame {
  shot(if is_breath(number) { 0 } else { speech })
}

test "short pauses get most of the repeats, and don't hold up the pace" {
  set_time_limit(120s)

  // The cut has aired after 350 ticks, the pace is 157 ticks for each frame, and the delay is 175.
  repeats = recovery(350 + 75 * 157 + 175, hurried_talk)
  expect repeats.count(repeat => is_breath(repeat.number)) >= 60
}

// For 50 frames from `start`, the sound fades from 700 to 210.
fn fading_pause(number: Int, start: Int) -> Frame {
  shot(if start <= number < start + 50 { i16(700 - 10 * (number - start)) } else { speech })
}

test "a fading pause gets its first repeat at its end, if the search can reach that" {
  var show = Show.at(250, program: fading_pause(_, 300))
  _ = show.dump_last(3s)
  show.run_to(600)
  expect show.repeats[0] == Repeat { tick: 450, number: 349 }
}

test "a fading pause that was long waited for gets a repeat at each end" {
  var show = Show.at(250, program: fading_pause(_, 400))
  _ = show.dump_last(3s)
  show.run_to(600)
  expect show.repeats[0] == Repeat { tick: 501, number: 400 }
  expect show.repeats[1] == Repeat { tick: 551, number: 449 }
}

// ---- What dumps and covers do to a search

test "a dump an hour after a rebuild has all its patience" {
  set_time_limit(120s)
  var show = Show.at(250, program: talk_until(_, 90_025))
  _ = show.dump_last(3s)
  show.run_to(425)
  show.rebuild()
  show.run_to(90_000)
  show.dump_all()
  show.run_to(90_100)
  expect show.holds == [(425, 499, :holding)]
  expect show.repeats[0] == Repeat { tick: 90_026, number: 90_025 }
}

test "the delay is only whole again once a frame has aired after waiting all of it" {
  (dumped_at, tick, number) = each((501, 526, 525), (500, 501, 500))
  var show = Show.at(250, program: talk_until(_, 525))
  _ = show.dump_last(3s)
  show.run_to(425)
  show.rebuild()
  show.run_to(500)
  expect show.delay.protection() == 7s

  show.run_to(dumped_at)
  show.resume()
  show.dump_all()
  show.run_to(600)
  expect show.holds == [(425, 499, :holding)]
  expect show.repeats[0] == Repeat { tick, number }
}

test "a dump has all its patience after a cover at the floor has won the whole delay" {
  var show = Show.at(250, Settings { ..usual, floor: 6.5s }, talk_until(_, 9190))
  for tick in [250, 335, 9000] {
    show.run_to(tick)
    _ = show.dump_last(400ms)
  }

  show.run_to(9400)
  expect show.holds == [(490, 509, :holding)]
  expect show.repeats[0] == Repeat { tick: 9356, number: 9190 }
}

fn one_murmur(number: Int) -> Frame {
  shot(if number == 260 { 1000 } else { speech })
}

test "after a rebuild, a search doesn't hold out for a frame as quiet as the last one passed" {
  var show = Show.at(250, program: one_murmur)
  _ = show.dump_last(3s)
  show.run_to(425)
  show.rebuild()
  show.run_to(1000)
  show.dump_all()
  show.run_to(1200)
  expect show.repeats[0] == Repeat { tick: 1075, number: 1074 }
}

test "a cover that wins back only part leaves the search as it was" {
  var show = Show.at(250, Settings { ..usual, floor: 3.5s })
  _ = show.dump_last(3s)
  show.run_to(310)
  _ = show.dump_last(600ms)
  show.run_to(500)
  expect show.holds == [(395, 419, :holding)]
  expect show.repeats[0] == Repeat { tick: 451, number: 340 }
}

fn shout_then_pause(number: Int) -> Frame {
  shot(match number {
    419 => 30_000
    490..=499 => 0
    else => speech
  })
}

test "a dump that takes away the awaited pause doesn't make a shout repeat" {
  (dumps_all, number) = each((false, 420), (true, 585))
  var show = Show.at(250, program: shout_then_pause)
  _ = show.dump_last(400ms)
  show.run_to(585)
  if dumps_all { show.dump_all() } else { _ = show.dump_last(4s) }
  show.run_to(600)
  expect show.repeats[0] == Repeat { tick: 586, number }
}

fn murmur_then_shout(number: Int) -> Frame {
  shot(match number {
    260 => 1000
    398..=399 => 30_000
    else => speech
  })
}

test "after a dump of everything there's little to look ahead at, so a shout can be repeated" {
  var show = Show.at(250, program: murmur_then_shout)
  show.dump_all()
  show.run_to(500)
  expect show.repeats[0] == Repeat { tick: 399, number: 398 }
}

fn ever_quieter(number: Int) -> Frame { shot(i16(9000 - number)) }

test "a dump tops the search up to one patience, and leaves one that has more" {
  // Each frame is quieter than the last, so the search takes its last chance. That's tick 565.
  (dumped_at, span, tick) =
    each((430, 40ms, 565), (490, 40ms, 565), (491, 40ms, 566), (560, 40ms, 635), (560, 0s, 565))

  var show = Show.at(250, program: ever_quieter)
  _ = show.dump_last(400ms)
  show.run_to(dumped_at)
  _ = show.dump_last(span)
  show.run_to(700)
  expect show.repeats[0].tick == tick
}
