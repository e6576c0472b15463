// Times the delay on three minutes of a program at 59.94 frames a second, with 16 channels of sound
// and a delay of seven seconds. It needs 2 GB for HD, and 7 GB with the argument `uhd`.
import airdelay { Delay, Frame, Rate, Settings }

const rate = Rate { frames: 60_000, seconds: 1001 }
const sound_size = 801 * 16
const dump_every = 3600

fn print_times(name: Str, take times: List<Duration>) {
  times.sort()
  median = times[times.size / 2].micros()
  Console.print("{name}: median {median} us, worst {times[times.size - 1].micros()} us")
}

fn main() {
  // A 4:2:2 picture has two samples for each pixel.
  is_uhd = Env.args().any(arg => arg.text() == "uhd")
  picture_size = if is_uhd { 3840 * 2160 * 2 } else { 1920 * 1080 * 2 }

  settings = Settings { rate, delay: 7s, spacing: 200ms }
  var delay = Delay.new(settings, Frame.blank(picture_size, sound_size))
  var frame = Frame.blank(picture_size, sound_size)
  var ticks = List<Duration>(), commands = List<Duration>(), repeats = 0
  for now in 0..3 * dump_every {
    // The picture moves for two seconds in every three.
    frame.picture.fill(if now % 180 < 120 { u8.wrap(now * 9) } else { 0 })
    frame.sound.clear()
    frame.sound.grow_to(sound_size, 100)

    if now % dump_every == 600 {
      pressed = Clock.monotonic()
      _ = delay.mute(delay.last(7s))
      _ = delay.dump(delay.last(3s))
      commands.push(Clock.monotonic() - pressed)
    }

    start = Clock.monotonic()
    _ = delay.receive(edit frame)
    delay.tick()
    repeats += Int(delay.output().source is :repeat(_))
    ticks.push(Clock.monotonic() - start)
  }

  Console.print("{ticks.size} ticks, {repeats} repeats, {delay.protection()} of protection")
  print_times("receive, tick and output", ticks)
  print_times("mute 7 s and dump 3 s", commands)
}
