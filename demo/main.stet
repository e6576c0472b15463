// Runs a simulated program through a four-second delay, and prints a line for each second on air.
// The operator mutes a phone number, and later dumps a remark.
import airdelay { Caught, Delay, Frame, Output, Rate, Settings }
import ./studio { Studio, frames_per_second }

fn mark(output: Output) -> Str {
  match output.source {
    :holding => "H"
    :repeat(_) => "R"
    :fresh(_) if output.sound.all(sample => sample == 0) => "m"
    :fresh(number) => if studio.is_pause(number) { "." } else { "#" }
  }
}

fn report(action: Str, caught: Caught) {
  Console.print(match caught {
    :in_time(frames) => "      the operator {action} {frames} frames, in time"
    :late(frames) => "      the operator {action} {frames} frames, but some had aired"
  })
}

fn main() { broadcast(holding: studio.blank_frame()) }

fn broadcast(take holding: Frame) {
  settings = Settings { rate: Rate { frames: frames_per_second }, delay: 4s, spacing: 200ms }
  var delay = Delay.new(settings, holding)
  var camera = Studio.new(), frame = studio.blank_frame()

  Console.print("H holding   # talk   . pause   m muted   R repeat\n")
  Console.print("      on air                     protection")
  for second in 0..33 {
    if second == 4 { report("mutes", delay.mute(delay.last(600ms))) }
    if second == 8 { report("dumps", delay.dump(delay.last(1.5s))) }

    var marks = ""
    for tick in 0..frames_per_second {
      camera.capture(second * frames_per_second + tick, edit frame)
      _ = delay.receive(edit frame)
      delay.tick()
      marks.add(mark(delay.output()))
    }

    protection = delay.protection()
    bar = "=".repeat(protection / 200ms)
    Console.print(
      "0:{second.zero_pad(2)}  {marks}  {protection.float_seconds().to_fixed(2)} s {bar}"
    )
  }
}
