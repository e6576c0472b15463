// Checks what each call does. Repeats, covers and freezes each have a file of their own in tests/.
import ./tests/marks { delay_of, describe, feed, marked, play, running_delay }
import ./tests/show { Show, silence }

test "the holding picture airs until the first frame has had the whole delay" {
  var delay = delay_of(300ms)
  expect play(edit delay, 8) == "H H H 0 1 2 3 4"
}

test "a source that starts late still gets the whole delay" {
  var delay = delay_of(300ms)
  expect play(edit delay, 5, has_input: false) == "H H H H H"
  expect play(edit delay, 5) == "H H H 5 6"
}

test "a program that's shorter than the delay still airs" {
  var delay = delay_of(400ms)
  expect play(edit delay, 2) == "H H"
  expect play(edit delay, 5, has_input: false) == "H H 0 1 H"
}

test "a delay of zero is live" {
  var delay = delay_of(0s)
  expect play(edit delay, 3) == "0 1 2" and delay.protection() == 0s
}

test "protection rises as the delay fills, and falls when the source stops" {
  var delay = delay_of(200ms), reported = List<Duration>()
  for tick in 0..7 {
    if tick < 4 { feed(edit delay) }
    delay.tick()
    reported.push(delay.output().protection)
  }

  expect reported == [100ms, 200ms, 200ms, 200ms, 100ms, 0s, 0s]
}

test "a rejected frame stays with the caller" {
  var delay = delay_of(0s), small = Frame.blank(1, 1), second = marked(9)
  expect delay.receive(edit small) fails :wrong_picture_size
  feed(edit delay)
  expect delay.receive(edit second) fails :second_in_one_tick
  expect small.picture == [0] and second.picture == [9, 9]
  expect play(edit delay, 2, has_input: false) == "0 H"
}

test "each frame's sound keeps its own length, as at 29.97 frames a second" {
  var delay = delay_of(100ms), frame = Frame.blank(2, 0), lengths = List<Int>()
  for length in [1602, 1601, 1602, 1601, 1602] {
    frame.sound.clear()
    frame.sound.grow_to(length, 7)
    _ = delay.receive(edit frame)
    delay.tick()
    lengths.push(delay.output().sound.size)
  }

  expect lengths[1..] == [1602, 1601, 1602, 1601]
}

test "dumping the last moments skips them, and costs as much protection" {
  var delay = running_delay()
  expect delay.dump(delay.last(200ms)) == :in_time(2)
  expect delay.protection() == 300ms
  expect play(edit delay, 5) == "3 4 5 8 9"
}

test "a stretch can be dumped from the middle" {
  var delay = running_delay()
  expect delay.dump(Stretch { from: 4, to: 6 }) == :in_time(2)
  expect delay.dump(Stretch { from: 5, to: 7 }) == :in_time(1)
  expect play(edit delay, 3) == "3 7 8"
}

test "dumping all of the protection is in time, and leaves the program live" {
  var delay = running_delay()
  expect delay.dump(delay.last(delay.protection())) == :in_time(5)
  expect play(edit delay, 1, has_input: false) == "H"
  expect play(edit delay, 2) == "9 10"
}

test "a late dump says so, and still catches the rest" {
  var delay = running_delay()
  expect delay.dump(Stretch { from: 2, to: 5 }) == :late(2)
  expect play(edit delay, 2) == "5 6"
  expect delay.dump(delay.last(24h)) == :late(3)
}

test "an empty stretch dumps nothing, and one from the future is refused" {
  var delay = running_delay()
  expect delay.dump(delay.last(0s)) == :in_time(0)
  expect delay.dump(Stretch { from: 1, to: 1 }) == :in_time(0)
  expect delay.dump(Stretch { from: 6, to: 9 }) fails NotReceived {}
  expect play(edit delay, 6) == "3 4 5 6 7 8"
}

test "a frame can be dumped on the tick that it came in, even with no delay" {
  var delay = delay_of(0s)
  feed(edit delay)
  expect delay.dump(delay.last(100ms)) == :in_time(1)
  expect play(edit delay, 1, has_input: false) == "H"
}

test "a capture that writes nothing can't bring a dumped frame back" {
  var delay = running_delay(), frame = Frame.blank(2, 1)
  stretch = Stretch { from: each(2..6), to: each(6..9) }
  _ = delay.dump(stretch)
  for _ in 0..20 {
    _ = delay.receive(edit frame)
    delay.tick()
    expect not frame.picture.any(mark => stretch.has(mark))
    expect not frame.sound.any(sample => stretch.has(sample / 100))
  }
}

test "a capture that writes nothing can't bring back the aired part of a late dump or mute" {
  // With a short margin, most of the spares hold frames that have only just aired.
  var delay = running_delay(), frame = Frame.blank(2, 1)
  _ = delay.dump(delay.last(400ms))
  expect play(edit delay, 6) == "3 8 9 10 11 12"

  is_dump = each(true, false)
  stretch = Stretch { from: 9, to: 14 }
  expect (if is_dump { delay.dump(stretch) } else { delay.mute(stretch) }) == :late(1)
  for _ in 0..20 {
    _ = delay.receive(edit frame)
    delay.tick()
    if is_dump {
      expect not delay.output().picture.any(mark => stretch.has(mark))
    }

    expect not delay.output().sound.any(sample => stretch.has(sample / 100))
  }
}

test "muting silences a stretch, and keeps its pictures and the protection" {
  var delay = running_delay()
  expect delay.mute(Stretch { from: 4, to: 6 }) == :in_time(2)
  expect delay.protection() == 500ms

  // That's long enough for the muted frames' buffers to be used again.
  expect play(edit delay, 14) == "3 4m 5m 6 7 8 9 10 11 12 13 14 15 16"
}

test "a late mute says so, and one from the future is refused" {
  var delay = running_delay()
  expect delay.mute(Stretch { from: 5, to: 9 }) fails NotReceived {}
  expect delay.mute(Stretch { from: 0, to: 4 }) == :late(1)
  expect play(edit delay, 3) == "3m 4 5"
}

test "a dump between a tick and its output puts up the holding frame" {
  var delay = running_delay()
  expect delay.dump(Stretch { from: 1, to: 2 }) == :late(0) and describe(delay.output()) == "2"
  expect delay.dump(Stretch { from: 2, to: 4 }) == :late(1) and describe(delay.output()) == "H"
  expect play(edit delay, 2) == "4 5"
}

test "a mute between a tick and its output silences it" {
  var delay = running_delay()
  expect delay.mute(Stretch { from: 1, to: 2 }) == :late(0) and describe(delay.output()) == "2"
  expect delay.mute(Stretch { from: 2, to: 4 }) == :late(1) and describe(delay.output()) == "2m"
  expect play(edit delay, 2) == "3m 4"
}

test "a mute stays with its frames when a dump moves them" {
  var delay = running_delay()
  _ = delay.mute(Stretch { from: 5, to: 7 })
  _ = delay.dump(Stretch { from: 4, to: 6 })
  expect play(edit delay, 4) == "3 6m 7 8"
}

test "after a dropout, a dump of all the protection catches that much" {
  var show = Show.at(250, program: silence)
  show.run_to(300, has_input: false)
  show.run_to(325)
  expect show.delay.protection() == 5s
  expect show.dump_last(5s) == :in_time(125) and show.delay.protection() == 0s
}

test "a second dump of the last moments reaches back past the first" {
  var show = Show.at(250, program: silence)
  expect show.dump_last(3s) == :in_time(75) and show.delay.protection() == 4s
  expect show.dump_last(3s) == :in_time(75) and show.delay.protection() == 1s
  expect show.dump_last(3s) == :in_time(25) and show.delay.protection() == 0s
}

test "a dump that's sent again is late once the output has passed it, though none of it aired" {
  var show = Show.at(250)
  stretch = Stretch { from: 100, to: 150 }
  expect show.dump(stretch) == :in_time(50)
  expect show.airs_on(274) == :fresh(99)
  expect show.dump(stretch) == :in_time(0)
  expect show.airs_on(275) == :fresh(150)
  expect show.dump(stretch) == :late(0)
}
