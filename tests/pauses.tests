// Runs "the show": a talk program at 25 frames a second, through a delay of seven seconds, whose
// last three seconds are dumped after 250 ticks.
import airdelay { Delay, Frame, Rate, Settings }

data Repeat { tick: Int, number: Int }

// Returns the repeats that win the 75 frames back, which has to take no more than `ticks` in all.
fn run_show(ticks: Int, capture: fn(Int) -> Frame) -> List<Repeat> {
  settings = Settings { rate: Rate { frames: 25 }, delay: 7s, spacing: 200ms }
  var delay = Delay.new(settings, Frame.blank(4, 1)), repeats = List<Repeat>()
  for tick in 0..ticks {
    if tick == 250 { expect delay.dump(delay.last(3s)) == :in_time(75) }
    var frame = capture(tick)
    _ = delay.receive(edit frame)
    delay.tick()
    if delay.output().source is :repeat(number) { repeats.push(Repeat { tick, number }) }
  }

  expect repeats.size == 75 and delay.protection() == 7s
  repeats
}

const still: List<u8> = [100, 100, 100, 100]

fn is_pause(number: Int) -> Bool { number % 250 >= 200 }

fn voice(number: Int) -> i16 {
  if is_pause(number) { 0 } else { 5000 }
}

// The plain show has its delay back 66 seconds after the dump, to the nearest second.
const plain_ticks = 250 + 66 * 25 + 12

fn plain_repeats() -> List<Repeat> {
  run_show(plain_ticks, number => Frame { picture: still, sound: [voice(number)] })
}

test "the plain show repeats no speech while a pause is waiting" {
  in_speech = plain_repeats().filter(repeat => not is_pause(repeat.number))
  expect in_speech.size == 2
  for repeat in in_speech {
    // The frames from 175 to 249 were dumped.
    for waiting in max(repeat.number, 250)..=repeat.tick { expect not is_pause(waiting) }
  }
}

test "a voice on two channels of 16 gets the same repeats as one alone" {
  repeats = run_show(plain_ticks, number => Frame {
    picture: still,
    sound: List.filled_by(16, channel => if channel < 2 { voice(number) } else { 0 }),
  })

  expect repeats == plain_repeats()
}

test "a grainy picture gets the same repeats as a clean one" {
  repeats = run_show(plain_ticks, number => Frame {
    picture: List.filled_by(4, at => u8(100 + 4 * ((number + at) % 2))),
    sound: [voice(number)],
  })

  expect repeats == plain_repeats()
}

test "short pauses get most of the repeats, and don't hold up the pace" {
  set_time_limit(120s)

  // The cut has aired after 350 ticks, the pace is 157 ticks for each frame, and the delay is 175.
  repeats = run_show(350 + 75 * 157 + 175, number => Frame {
    picture: still,
    sound: [if number % 175 >= 172 { 0 } else { 5000 }],
  })

  expect repeats.count(repeat => repeat.number % 175 >= 172) >= 60
}
