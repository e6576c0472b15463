// Catches a copy of a picture that changes no answer, and so breaks no claim. On a huge picture,
// each kind of call has to take under half as long as one real copy does on the same machine. It
// goes by medians, which leave out the wiping of dumped spares and a busy machine's pauses.
import airdelay { Delay, Frame, Rate, Settings, Span }

const picture_size = 64 << 20
const rounds = 21

// Every one of these has to be made, and to be quick.
type Call =
  | receive
  | mute
  | dump
  | fresh_tick
  | repeat_tick
  | holding_tick
  | late_mute
  | late_dump
  | rebuild
  | cover_tick
  | resume
  | frozen_tick_and_output

fn main() -> u8 {
  var timings = Timings {}
  time_ordinary_calls(edit timings)
  time_late_commands(edit timings)
  time_covers(edit timings)
  time_freezes(edit timings)

  Console.print("a copy: {timings.quickest_copy}")
  var has_failed = false
  for call in Call.all {
    if not timings.report(call) { has_failed = true }
  }

  if has_failed { 1 } else { 0 }
}

// Each round has a dump, a mute, and a dropout that's long enough to empty the delay. Its captures
// are the real copies that every call is compared with.
fn time_ordinary_calls(edit timings: Timings) {
  camera = List.filled(picture_size, u8(1))
  var delay = new_delay(), frame = blank_frame()
  for now in 0..8 * rounds {
    if now % 8 < 5 {
      timings.note_copy(time(() => frame.picture.copy_from(camera)))
      timings.note(:receive, time(() => { _ = delay.receive(edit frame) }))
    }

    if now % 8 == 3 {
      timings.note(:mute, time(() => { _ = delay.mute(delay.last(40ms)) }))
      timings.note(:dump, time(() => { _ = delay.dump(delay.last(40ms)) }))
    }

    taken = time(() => delay.tick())
    kind: Call = match delay.output().source {
      :fresh(_) => :fresh_tick
      :repeat(_) => :repeat_tick
      :holding => :holding_tick
    }

    timings.note(kind, taken)
  }
}

// Late commands are timed apart, since they leave every spare to be wiped.
fn time_late_commands(edit timings: Timings) {
  var delay = new_delay(), frame = blank_frame()
  for _ in 0..rounds {
    for _ in 0..4 {
      _ = delay.receive(edit frame)
      delay.tick()
    }

    timings.note(:late_mute, time(() => { _ = delay.mute(delay.last(1s)) }))
    timings.note(:late_dump, time(() => { _ = delay.dump(delay.last(1s)) }))
  }
}

// Each round starts after the program has begun and with nothing waiting, so it's the rebuild that
// brings on a cover.
fn time_covers(edit timings: Timings) {
  var delay = new_delay(), frame = blank_frame()
  _ = delay.receive(edit frame)
  for _ in 0..rounds {
    drain(edit delay)
    timings.note(:rebuild, time(() => delay.rebuild()))
    _ = delay.receive(edit frame)
    taken = time(() => delay.tick())
    if delay.countdown() is not none { timings.note(:cover_tick, taken) }
    timings.note(:resume, time(() => delay.resume()))
  }
}

// Each round airs one frame, and then freezes it. The holding picture is zeros.
fn time_freezes(edit timings: Timings) {
  var delay = new_delay(freeze: 40ms), frame = blank_frame()
  for _ in 0..rounds {
    frame.picture[0] = 1
    _ = delay.receive(edit frame)
    drain(edit delay)
    var is_frozen = false
    taken = time(() => {
      delay.tick()
      is_frozen = delay.output().picture[0] == 1
    })

    if is_frozen { timings.note(:frozen_tick_and_output, taken) }
  }
}

fn blank_frame() -> Frame { Frame.blank(picture_size, 1) }

fn new_delay(freeze: Span = 0s) -> Delay {
  Delay.new(Settings { rate: Rate { frames: 25 }, delay: 80ms, spacing: 0s, freeze }, blank_frame())
}

fn drain(edit delay: Delay) {
  while delay.protection() > 0s { delay.tick() }
}

fn time<E>(action: fn() fails E) -> Duration fails E {
  start = Clock.monotonic()
  action()
  Clock.monotonic() - start
}

type Timings { quickest_copy: Duration = 1h, calls: Map<Call, List<Duration>> = Map() }

fn Timings.note_copy(edit self, taken: Duration) { @quickest_copy = min(@quickest_copy, taken) }

fn Timings.note(edit self, call: Call, taken: Duration) {
  @calls.get_or_insert(call, []).push(taken)
}

// Prints the verdict on one kind of call, and returns whether it passed.
fn Timings.report(self, call: Call) -> Bool {
  times = @calls.get(call) else {
    Console.print("{call.name}: FAILED, since it was never made")
    return false
  }

  median = times.sorted()[times.size / 2]
  if median >= @quickest_copy / 2 {
    Console.print("{call.name}: FAILED, since {median} is at least half as long as a copy")
    return false
  }

  Console.print("{call.name}: {median}")
  true
}
