import airdelay { Delay, Frame, Rate, Settings }

// Stands in for your camera and microphone.
fn capture(edit frame: Frame, level: i16) {
  frame.picture.fill(128)

  // A spare's sound may be any length, so every capture sets its own.
  frame.sound.clear()
  frame.sound.grow_to(1920, level)
}

fn main() {
  settings = Settings { rate: Rate { frames: 25 }, delay: 2s, spacing: 200ms }
  holding = Frame.blank(picture_size: 64 * 36, sound_size: 1920)
  var delay = Delay.new(settings, holding)
  var frame = Frame.blank(picture_size: 64 * 36, sound_size: 1920)

  for now in 0..250 {
    capture(edit frame, level: 0)
    _ = delay.receive(edit frame)  // This leaves a spare in `frame`.

    if now == 100 and delay.dump(delay.last(1s)) is :late(_) { Log.line("some of that aired") }

    delay.tick()
    output = delay.output()  // Air output.picture and output.sound here.
    if now % 50 == 0 {
      Console.print("{output.source}: {output.protection} of protection")
    }
  }
}
