// Catches a copy of a picture that changes no answer, and so breaks no claim. On a huge picture,
// each kind of call has to take under half as long as one real copy does on the same machine. It
// goes by medians, which leave out the wiping of dumped spares and a busy machine's pauses.
import airdelay { Delay, Frame, Rate, Settings }

const picture_size = 64 << 20
const rounds = 21

fn time<E>(action: fn() fails E) -> Duration fails E {
  start = Clock.monotonic()
  action()
  Clock.monotonic() - start
}

fn main() -> u8 {
  settings = Settings { rate: Rate { frames: 25 }, delay: 80ms, spacing: 0s }
  camera = List.filled(picture_size, u8(1))
  var delay = Delay.new(settings, Frame { picture: camera, sound: [0] })
  var frame = Frame.blank(picture_size, 1), times = Map<Text, List<Duration>>()

  var quickest_copy = 1h
  for now in 0..8 * rounds {
    // Each round has a dump, a mute, and a dropout that's long enough to empty the delay.
    if now % 8 < 5 {
      quickest_copy = min(quickest_copy, time(() => frame.picture.copy_from(camera)))
      times.get_or_insert("receive", []).push(time(() => { _ = delay.receive(edit frame) }))
    }

    if now % 8 == 3 {
      times.get_or_insert("mute", []).push(time(() => { _ = delay.mute(delay.last(40ms)) }))
      times.get_or_insert("dump", []).push(time(() => { _ = delay.dump(delay.last(40ms)) }))
    }

    taken = time(() => delay.tick())
    name = match delay.output().source {
      :fresh(_) => "fresh tick"
      :repeat(_) => "repeat tick"
      :holding => "holding tick"
    }

    times.get_or_insert(name, []).push(taken)
  }

  // Late commands are timed apart, since they leave every spare to be wiped.
  for _ in 0..rounds {
    for _ in 0..4 {
      _ = delay.receive(edit frame)
      delay.tick()
    }

    times.get_or_insert("late mute", []).push(time(() => { _ = delay.mute(delay.last(1s)) }))
    times.get_or_insert("late dump", []).push(time(() => { _ = delay.dump(delay.last(1s)) }))
  }

  // Each of these rounds starts with nothing waiting, so its rebuild brings on a cover.
  for _ in 0..rounds {
    times.get_or_insert("rebuild", []).push(time(() => delay.rebuild()))
    _ = delay.receive(edit frame)
    taken = time(() => delay.tick())
    if delay.countdown() is not none { times.get_or_insert("cover tick", []).push(taken) }
    times.get_or_insert("resume", []).push(time(() => delay.resume()))
    while delay.protection() > 0s { delay.tick() }
  }

  // Each of these rounds airs one frame, and then freezes it. The holding picture is zeros.
  delay = Delay.new(Settings { ..settings, freeze: 40ms }, Frame.blank(picture_size, 1))
  for _ in 0..rounds {
    frame.picture[0] = 1
    _ = delay.receive(edit frame)
    while delay.protection() > 0s { delay.tick() }
    var is_frozen = false
    taken = time(() => {
      delay.tick()
      is_frozen = delay.output().picture[0] == 1
    })

    if is_frozen {
      times.get_or_insert("frozen tick and output", []).push(taken)
    }
  }

  Console.print("a copy: {quickest_copy}")
  var quick = 0
  for name, all_taken in times {
    median = all_taken.sorted()[all_taken.size / 2]
    Console.print("{name}: {median}")
    if median < quickest_copy / 2 { quick += 1 }
  }

  // All twelve kinds of call have to have been made.
  if quick == 12 { 0 } else { 1 }
}
