// Checks which frames the search picks, on a show of 25 frames a second with a delay of seven.
import airdelay { Delay, Frame, Rate, Settings, Span }

// Each comes before its tick's frame.
type Command = dump_last(Span) | dump_all | rebuild

data Repeat { tick: Int, number: Int }

// `covered` has the ticks that chose the holding frame, apart from the opening ones.
data Aired { repeats: List<Repeat> = [], covered: List<Int> = [] }

fn run_show(
  ticks: Int,
  commands: [(Int, Command)],
  capture: fn(Int) -> Frame,
  floor: Span = 0s,
) -> Aired {
  settings = Settings { rate: Rate { frames: 25 }, delay: 7s, spacing: 200ms, floor }
  var delay = Delay.new(settings, Frame.blank(4, 1)), aired = Aired {}
  for tick in 0..ticks {
    for (due, command) in commands {
      if due != tick { continue }
      match command {
        :dump_last(span) => _ = delay.dump(delay.last(span))
        :dump_all => _ = delay.dump(delay.last(delay.protection()))
        :rebuild => delay.rebuild()
      }
    }

    var frame = capture(tick)
    _ = delay.receive(edit frame)
    delay.tick()
    source = delay.output().source
    if source is :repeat(number) { aired.repeats.push(Repeat { tick, number }) }
    if source is :holding and tick >= 175 { aired.covered.push(tick) }
  }

  aired
}

fn shot(sound: i16, shade: u8 = 100) -> Frame {
  Frame { picture: List.filled(4, shade), sound: [sound] }
}

fn ticks_from(first: Int, last: Int) -> List<Int> {
  List.filled_by(last + 1 - first, i => first + i)
}

test "a dump an hour after a rebuild has all its patience" {
  set_time_limit(120s)
  aired = run_show(
    90_100,
    [(250, :dump_last(3s)), (425, :rebuild), (90_000, :dump_all)],
    number => shot(if number < 90_025 { 5000 } else { 0 }),
  )

  expect aired.covered == ticks_from(425, 499)
  expect aired.repeats[0] == Repeat { tick: 90_026, number: 90_025 }
}

test "so does one after a cover at the floor has won the whole delay" {
  aired = run_show(
    9400,
    [(250, :dump_last(400ms)), (335, :dump_last(400ms)), (9000, :dump_last(400ms))],
    number => shot(if number < 9190 { 5000 } else { 0 }),
    floor: 6.5s,
  )

  expect aired.covered == ticks_from(490, 509)
  expect aired.repeats[0] == Repeat { tick: 9356, number: 9190 }
}

test "nor does its search hold out for a frame as quiet as one that the last search passed" {
  aired = run_show(
    1200,
    [(250, :dump_last(3s)), (425, :rebuild), (1000, :dump_all)],
    number => shot(if number == 260 { 1000 } else { 5000 }),
  )

  expect aired.repeats[0] == Repeat { tick: 1075, number: 1074 }
}

test "a cover that wins back only part leaves the search as it was" {
  aired =
    run_show(500, [(250, :dump_last(3s)), (310, :dump_last(600ms))], _ => shot(5000), floor: 3.5s)
  expect aired.covered == ticks_from(395, 419)
  expect aired.repeats[0] == Repeat { tick: 451, number: 340 }
}

fn shout_then_pause(number: Int) -> Frame {
  shot(match number {
    419 => 30_000
    490..=499 => 0
    else => 5000
  })
}

test "a dump that takes away the awaited pause doesn't make a shout repeat" {
  (dump, number) = each((Command.dump_last(4s), 420), (Command.dump_all, 585))
  aired = run_show(600, [(250, :dump_last(400ms)), (585, dump)], shout_then_pause)
  expect aired.repeats[0] == Repeat { tick: 586, number }
}

test "a dump tops the search up to one patience, and leaves one that has more" {
  // Each frame is quieter than the last, so the search takes its last chance. That's tick 565.
  (dumped_at, span, tick) =
    each((430, 40ms, 565), (490, 40ms, 565), (491, 40ms, 566), (560, 40ms, 635), (560, 0s, 565))

  commands: List<(Int, Command)> = [(250, :dump_last(400ms)), (dumped_at, :dump_last(span))]
  expect run_show(700, commands, number => shot(i16(9000 - number))).repeats[0].tick == tick
}

test "pictures that are sent two or three times don't count as still" {
  (pictures, frames) = each((1, 1), (1, 2), (2, 5), (1, 3))
  aired = run_show(
    700,
    [(250, :dump_last(400ms))],
    number => shot(0, shade: u8(min(number, 300) * pictures / frames * 60 % 256)),
  )

  expect aired.repeats == List.filled_by(10, i => Repeat { tick: 469 + 5 * i, number: 303 + 4 * i })
}

test "the two frames after a change count as moving, and the third doesn't" {
  (changed, tick, first) = each((236, 415, 239), (237, 416, 250))
  aired = run_show(
    500,
    [(250, :dump_last(400ms))],
    number => shot(0, shade: if number < changed { 100 } else { 108 }),
  )

  expect aired.repeats[0] == Repeat { tick, number: first }
}

test "they count as moving even if the frame that changed was dumped" {
  aired = run_show(
    500,
    [(250, :dump_last(400ms))],
    number => shot(
      if number < 250 { 5000 } else { 0 },
      shade: if number == 249 { 200 } else { 100 },
    ),
  )

  expect aired.repeats[0] == Repeat { tick: 418, number: 252 }
}

test "a picture that's sent four times can count as still" {
  aired = run_show(500, [(250, :dump_last(400ms))], number => shot(0, u8(number / 4 * 60 % 256)))
  expect aired.repeats.size == 10 and aired.repeats.all(repeat => repeat.number % 4 == 3)
}
