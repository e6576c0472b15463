// Runs "the show" for other files' tests: a program at 25 frames a second, through a delay of seven
// seconds. A test runs it up to a tick, gives commands before that tick's frame, and runs on.
import airdelay { Caught, Delay, Frame, Output, Rate, Settings, Source, Span, Stretch }

pub const usual = Settings { rate: Rate { frames: 25 }, delay: 7s, spacing: 200ms }
pub const speech: i16 = 5000

const opening_ticks = 175  // The holding frame airs while the delay first fills.
const holding_picture: List<u8> = [1, 2, 3, 4]
const holding_sound: List<i16> = [440]

// Makes a frame whose picture is four samples of one shade, and whose sound is one sample.
pub fn shot(sound: i16, shade: u8 = 100) -> Frame {
  Frame { picture: List.filled(4, shade), sound: [sound] }
}

// A program gives the frame for each number. These three have a still picture.
pub fn talk(_number: Int) -> Frame { shot(speech) }
pub fn silence(_number: Int) -> Frame { shot(0) }

pub fn talk_until(number: Int, end: Int) -> Frame {
  shot(if number < end { speech } else { 0 })
}

// The picture that went out with the holding frame's sound. A frozen one is known by its shade.
pub type Picture = holding | frozen(u8)

// The first and last of a run of ticks that chose the holding frame, and showed the same picture.
pub type Hold = (Int, Int, Picture)

pub data Repeat { tick: Int, number: Int }

pub type Show {
  pub readonly delay: Delay,

  // If the delay has a freeze, this one has none. It gets the same calls, and may only differ in
  // its picture.
  twin: Delay?,

  program: fn(Int) -> Frame,
  pub readonly aired: List<Source> = [],  // What each tick chose.
  pub readonly repeats: List<Repeat> = [],
  pub readonly holds: List<Hold> = [],  // This leaves out the opening, which every show checks.
}

// Returns a show that's about to run this tick.
pub fn Show.at(
  tick: Int,
  settings: Settings = usual,
  take program: fn(Int) -> Frame = talk,
) -> Show {
  var show = Show { delay: new_delay(settings), twin: none, program }
  if settings.freeze > 0s { show.twin = new_delay(Settings { ..settings, freeze: 0s }) }
  show.run_to(tick)
  show
}

// Runs the ticks before this one.
pub fn Show.run_to(edit self, tick: Int, has_input: Bool = true) {
  while @aired.size < tick {
    if has_input { @receive(@program(@aired.size)) }
    @tick()
  }
}

// Runs to the end of a tick, and returns what it aired.
pub fn Show.airs_on(edit self, tick: Int) -> Source {
  @run_to(tick + 1)
  @aired[tick]
}

// Takes in this tick's frame early, so the tick itself then has to be run without input.
pub fn Show.receive(edit self, take frame: Frame) {
  if edit @twin is some(twin) {
    var same = Frame { picture: frame.picture, sound: frame.sound }
    _ = twin.receive(edit same)
  }

  _ = @delay.receive(edit frame)
}

pub fn Show.dump(edit self, stretch: Stretch) -> Caught {
  caught = @delay.dump(stretch)
  if edit @twin is some(twin) { expect twin.dump(stretch) == caught }
  caught
}

pub fn Show.dump_last(edit self, span: Span) -> Caught { @dump(@delay.last(span)) }

pub fn Show.dump_all(edit self) { expect @dump_last(@delay.protection()) is :in_time(_) }

pub fn Show.mute(edit self, stretch: Stretch) -> Caught {
  caught = @delay.mute(stretch)
  if edit @twin is some(twin) { expect twin.mute(stretch) == caught }
  caught
}

pub fn Show.rebuild(edit self) {
  @delay.rebuild()
  if edit @twin is some(twin) { twin.rebuild() }
}

pub fn Show.resume(edit self) {
  @delay.resume()
  if edit @twin is some(twin) { twin.resume() }
}

fn new_delay(settings: Settings) -> Delay {
  Delay.new(settings, Frame { picture: holding_picture, sound: holding_sound })
}

fn Show.tick(edit self) {
  @delay.tick()
  if edit @twin is some(twin) {
    twin.tick()
    check_twins(@delay, twin)
  }

  (tick, source) = (@aired.size, @delay.output().source)
  @aired.push(source)
  if tick < opening_ticks {
    expect @held_picture() == :holding
  } else if source is :holding {
    @note_hold(tick)
  } else if source is :repeat(number) {
    @repeats.push(Repeat { tick, number })
  }
}

fn check_twins(delay: Delay, twin: Delay) {
  (output, plain) = (delay.output(), twin.output())
  expect output.source == plain.source and output.sound == plain.sound
  expect output.protection == plain.protection and delay.countdown() == twin.countdown()
  expect plain.picture == if plain.source is :holding { holding_picture } else { output.picture }
}

fn Show.note_hold(edit self, tick: Int) {
  picture = @held_picture()
  if edit @holds.last() is some(hold) and hold.1 == tick - 1 and hold.2 == picture {
    hold.1 = tick
  } else {
    @holds.push((tick, tick, picture))
  }
}

// Checks that the holding frame is on air, and returns the picture that it shows.
pub fn Show.held_picture(self) -> Picture {
  output = @delay.output()
  expect output.source is :holding and output.sound == holding_sound
  if output.picture == holding_picture { return :holding }

  has_freeze = @twin is not none
  expect has_freeze and output.picture == List.filled(4, output.picture[0])
  :frozen(output.picture[0])
}
