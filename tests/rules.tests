// Runs generated sessions against a model that's written from the spec's words. The model doesn't
// choose repeats. It checks that each one was allowed, and that they come often enough.
import airdelay { Caught, Delay, Frame, Output, Rate, Settings, Source, Stretch }
import random

table Standard | frames: Int | seconds: Int {
  pal          | 25          | 1
  film         | 24_000      | 1001
  ntsc         | 30_000      | 1001
  double_ntsc  | 60_000      | 1001
}

fn Standard.rate(self) -> Rate { Rate { frames: @frames, seconds: @seconds } }

type Few = Int where 0 <= it <= 9

// Many spans round up to the same number of ticks. This says which of them a session uses.
type Fit = longest | middle | shortest

// The model counts in ticks, and the delay is given spans.
data Setup {
  rate: Rate,
  fit: Fit,
  delay: Few,
  spacing: Few,
  patience: Few,
  grain: u8,
  floor: Few = 0,
  dwell: Few = 0,
  freeze: Few = 0,
}

fn Setup.time_of(self, ticks: Int) -> Duration {
  ticks * @rate.seconds * 1_000_000 / @rate.frames * 1us
}

fn Setup.span_for(self, ticks: Int) -> Duration {
  if ticks == 0 { return 0s }
  shortest = @time_of(ticks - 1) + 1us
  match @fit {
    :longest => @time_of(ticks)
    :middle => (shortest + @time_of(ticks)) / 2
    :shortest => shortest
  }
}

// A command's stretch ends `back` frames ago.
type Step =
  | frames(count: Few, level: u8)
  | gap
  | dump(back: Few, length: Few)
  | mute(back: Few, length: Few)
  | dump_last(length: Few)
  | dump_protection
  | rebuild
  | resume

data Shot { number: Int, picture: List<u8>, sound: List<i16>, movement: Int = 0 }

// Sessions keep the default `calm`, and their samples are never negative.
fn Shot.is_calm(self) -> Bool { @movement + (@sound.max() else 0) <= 768 }

fn Shot.is_shown_by(self, output: Output) -> Bool {
  output.picture == @picture and output.sound == @sound
}

fn Shot.wiped(self) -> Shot {
  Shot { number: @number, picture: [0, 0, 0], sound: List.filled(@sound.size, i16(0)) }
}

fn silence(edit shots: List<Shot>, numbers: Set<Int>) {
  for edit shot in shots {
    if numbers.has(shot.number) { shot.sound.fill(0) }
  }
}

const holding = Shot { number: -1, picture: [1, 2, 3], sound: [4] }

// A tick that the pace is promised from, and how many frames were waiting as it began.
data Start { tick: Int, margin: Int }

type Model {
  setup: Setup,
  now: Int = 0,
  has_input: Bool = false,
  source: Source = :holding,
  waiting: List<Shot> = [],
  aired: List<Shot> = [],
  changes: List<Int> = [],  // How much the picture changed on each frame that was received.
  spares: List<Shot>,       // What's in the buffers that are unused, dumped or done with.
  dumped: Set<Int> = Set(),
  missed: Set<Int> = Set(),  // The frames that had already aired when a command named them.
  repeats: List<Int> = [],   // The ticks that they went out on.
  starts: List<Start> = [],
  chosen: List<Source> = [],  // What each tick chose.
  is_covering: Bool = false,
  covers: Int = 0,
  frozen_ticks: Int = 0,
  due_back: Int? = none,  // The tick that a countdown has named, if no command has followed.
  since_rebuild: List<Int>? = none,  // During a rebuild, the frames that have come in since.
}

// Whether it would break the promised pace to have only this margin as this tick begins.
fn Model.is_overdue(self, tick: Int, margin: Int) -> Bool {
  Setup { delay, spacing, patience, .. } = @setup
  margin < delay and @starts.any(start => {
    tick - start.tick >= (margin + 1 - start.margin) * (spacing + 2 * patience + 2) + delay
  })
}

// Whether the frame that aired last is busy, and a calm one is on its way.
fn Model.may_wait_for_calm(self) -> Bool {
  @aired.last() is some(last) and not last.is_calm() and @waiting.any(shot => shot.is_calm())
}

fn Model.change_to(self, picture: [u8]) -> Int {
  previous = @waiting.last() else @aired.last()
  var total = 0
  for at, sample in picture {
    change = (Int(sample) - (previous.map(shot => Int(shot.picture[at])) else 0)).abs()
    if change > @setup.grain { total += change - @setup.grain }
  }

  total * 256 / picture.size
}

// Whether this tick has to cover a waiting frame.
fn Model.is_cover_due(self) -> Bool {
  oldest = @waiting.first() else return false
  waited = @now - oldest.number
  if waited >= @setup.delay { return false }
  if @aired.is_empty() or @since_rebuild is not none or waited < @setup.floor { return true }
  held = @chosen.last_items(@setup.dwell).count(source => source is :holding)
  @is_covering and held < @setup.dwell
}

// Returns the picture that has to stand in for the holding one, if any.
fn Model.frozen_picture(self) -> List<u8>? {
  last = try @aired.last()
  is_recent = @chosen.last_items(@setup.freeze + 1).any(source => source is not :holding)
  if @source is :holding and is_recent and not @dumped.has(last.number) {
    last.picture
  } else {
    none
  }
}

fn Model.holding_shot(self) -> Shot {
  Shot { ..holding, picture: @frozen_picture() else holding.picture }
}

// Checks what a tick chose, then follows that choice, and checks what it left.
fn Model.check_tick(edit self, output: Output) {
  @promise_pace()
  @check_cover(output.source)
  @check_due_back(output.source)
  if output.source is :fresh(number) { @check_fresh(number) }
  if output.source is :repeat(number) { @check_repeat(number) }

  @follow_tick(output.source)
  @check_output(output)
  @check_recovery()
}

// The pace is promised from each tick that has a frame, once any cut or dropout has aired.
fn Model.promise_pace(edit self) {
  if @waiting.first() is some(next) and next.number + @waiting.size == @now + 1 {
    @starts.push(Start { tick: @now, margin: @waiting.size - 1 })
  } else {
    @starts.clear()
  }
}

fn Model.check_cover(self, source: Source) {
  if not @waiting.is_empty() { expect (source is :holding) == @is_cover_due() }
}

// The program is back just when the countdown said.
fn Model.check_due_back(self, source: Source) {
  due = @due_back else return
  expect if @now < due { source is :holding } else { source is :fresh(_) }
}

fn Model.check_fresh(self, number: Int) {
  expect number == @waiting[0].number
  expect @now - number <= @setup.delay
  if @aired.is_empty() { expect @now - number == @setup.delay }
}

fn Model.check_repeat(self, number: Int) {
  shot = @aired[@aired.size - 1]
  expect number == shot.number and not @missed.has(number)
  expect @source == :fresh(number) and @has_input
  expect @repeats.all(tick => @now - tick >= @setup.spacing)
  if not shot.is_calm() and @waiting.find_where(next => next.is_calm()) is some(at) {
    // Waiting until that calm frame had aired would have broken the pace.
    expect @is_overdue(@now + at + 1, @waiting.size - 1)
  }
}

// The delay comes back at the promised pace, and never grows past the setting.
fn Model.check_recovery(self) {
  expect not @is_overdue(@now, @waiting.size) and @waiting.size <= @setup.delay
}

// Brings the model up to date with what a tick chose.
fn Model.follow_tick(edit self, source: Source) {
  if not @waiting.is_empty() {
    if @is_cover_due() and not @is_covering { @covers += 1 }
    @is_covering = @is_cover_due()
  }

  if @due_back == @now { @due_back = none }
  if source is :fresh(_) { @air_oldest() }
  if source is :repeat(_) { @repeats.push(@now) }

  @source = source
  @chosen.push(source)
  if @frozen_picture() is not none { @frozen_ticks += 1 }
  @now += 1
  @has_input = false
}

fn Model.air_oldest(edit self) {
  shot = @waiting.remove(0)
  last = @aired.last() else holding.wiped()
  @spares.push(if @dumped.has(last.number) { last.wiped() } else { last })
  if @since_rebuild is some(numbers) and numbers.has(shot.number) { @since_rebuild = none }
  @aired.push(shot)
}

fn Model.check_command(edit self, stretch: Stretch, caught: Caught, is_dump: Bool) {
  numbers = Set.of(List.filled_by(stretch.to - stretch.from, i => stretch.from + i))
  count = @waiting.count(shot => numbers.has(shot.number))
  is_late = numbers.size > 0 and @aired.any(shot => shot.number >= stretch.from)
  expect caught == if is_late { :late(count) } else { :in_time(count) }

  @starts.clear()
  @missed.extend(@aired.map(shot => shot.number).filter(number => numbers.has(number)))
  if is_dump { @dumped.add_all(numbers) }
  @spares.append(@waiting.filter(shot => @dumped.has(shot.number)))
  @waiting.retain(shot => not @dumped.has(shot.number))
  @spares = @spares.map(shot => if @dumped.has(shot.number) { shot.wiped() } else { shot })
  silence(edit @waiting, numbers)
  silence(edit @spares, numbers)

  if @aired.last() is some(last) and numbers.has(last.number) {
    if is_dump { @source = :holding } else { @aired[@aired.size - 1].sound.fill(0) }
  }
}

// The output can be read at any time, and not only straight after a tick.
fn Model.check_output(self, output: Output) {
  shot = if @source is :holding { @holding_shot() } else { @aired[@aired.size - 1] }
  expect output.source == @source and shot.is_shown_by(output)
  expect output.protection == @setup.time_of(@waiting.size)
}

// Every reading between two commands has to name the same tick, which `check_tick` then waits for.
fn Model.check_countdown(edit self, countdown: Duration?) {
  expect (countdown is not none) == (@source is :holding and not @waiting.is_empty())
  left = countdown else return
  var ticks = 0
  while @setup.time_of(ticks) < left { ticks += 1 }
  expect left == @setup.time_of(ticks)
  if @due_back is some(due) { expect due == @now + ticks }
  @due_back = @now + ticks
}

// Buffers only go round, so each spare comes back just once, and its sound keeps its length.
fn Model.check_spare(edit self, spare: Frame) {
  at = @spares.find_where(shot => shot.picture == spare.picture and shot.sound == spare.sound)
  @spares.remove(at else panic("the spare isn't unused, wiped, or a frame that has aired"))
}

type Session { delay: Delay, model: Model, spare: Frame }

fn Session.new(setup: Setup) -> Session {
  settings = Settings {
    rate: setup.rate,
    delay: setup.span_for(setup.delay),
    spacing: setup.span_for(setup.spacing),
    patience: setup.span_for(setup.patience),
    grain: setup.grain,
    floor: setup.span_for(setup.floor),
    dwell: setup.span_for(setup.dwell),
    freeze: setup.span_for(setup.freeze),
  }

  Session {
    delay: Delay.new(settings, Frame { picture: holding.picture, sound: holding.sound }),
    model: Model { setup, spares: List.filled(setup.delay + 1, holding.wiped()) },
    spare: Frame.blank(3, 0),
  }
}

// A frame comes in after the tick before it has ended, so commands can land on either side of it.
fn Session.receive(edit self, level: u8) {
  number = @model.now
  sound = List.filled(1 + number % 3, i16(level) * 10 + 1)
  @spare.picture.copy_from([level, level, u8.wrap(number)])
  @spare.sound = sound
  @model.changes.push(@model.change_to(@spare.picture))
  movement = @model.changes.last_items(3).max() else 0
  @model.waiting.push(Shot { number, picture: @spare.picture, sound, movement })
  @model.has_input = true
  if edit @model.since_rebuild is some(numbers) { numbers.push(number) }
  expect @delay.receive(edit @spare) == number
  @model.check_spare(@spare)
}

fn Session.tick(edit self) {
  @delay.tick()
  @model.check_tick(@delay.output())
  @model.check_countdown(@delay.countdown())
}

fn Session.stretch(self, back: Int, length: Int) -> Stretch {
  to = max(0, @model.now + Int(@model.has_input) - back)
  Stretch { from: max(0, to - length), to }
}

// Reaches back until it has `length` waiting frames, or all that there are.
fn Session.last(self, length: Int) -> Stretch {
  wanted = min(length, @model.waiting.size)
  var reach = length
  while @model.waiting.count(shot => @stretch(0, reach).has(shot.number)) < wanted { reach += 1 }
  @stretch(0, reach)
}

fn Session.take_step(edit self, step: Step) {
  match step {
    :frames(count, level) => for _ in 0..count {
      if @model.has_input { @tick() }
      @receive(level)
    }
    :gap => @tick()
    :dump(back, length) => {
      stretch = @stretch(back, length)
      @model.check_command(stretch, @delay.dump(stretch), is_dump: true)
    }
    :mute(back, length) => {
      stretch = @stretch(back, length)
      @model.check_command(stretch, @delay.mute(stretch), is_dump: false)
    }
    :dump_last(length) => {
      stretch = @delay.last(@model.setup.span_for(length))
      expect stretch == @last(length)
      @model.check_command(stretch, @delay.dump(stretch), is_dump: true)
    }
    :dump_protection => {
      stretch = @delay.last(@delay.protection())
      expect stretch == @last(@model.waiting.size)
      caught = @delay.dump(stretch)
      expect caught == :in_time(@model.waiting.size)
      @model.check_command(stretch, caught, is_dump: true)
    }
    :rebuild => {
      @delay.rebuild()
      @model.since_rebuild = []
    }
    :resume => {
      @delay.resume()
      @model.since_rebuild = none
    }
  }

  if step is not :frames(_, _) | :gap { @model.due_back = none }
  @model.check_output(@delay.output())
  @model.check_countdown(@delay.countdown())
}

// Apart from the ticks spent waiting for a calm frame, the margin comes back at the full pace.
fn Session.recover(edit self, level: fn(Int) -> u8) {
  Setup { delay, spacing, patience, .. } = @model.setup
  @tick()

  // The bounds run from when the frames before the latest cut or dropout have aired.
  while @model.waiting.first() is some(next) and @model.now - next.number > @model.waiting.size {
    @receive(level(0))
    @tick()
  }

  missing = delay - @model.waiting.size
  var ticks_left = missing * (spacing + 2 * patience + 2)
  for tick in 0..ticks_left + delay {
    if ticks_left == 0 { break }
    @receive(level(tick))
    if not @model.may_wait_for_calm() { ticks_left -= 1 }
    @tick()
  }

  expect @model.waiting.size == delay
}

// When the source stops, all that wasn't dumped airs.
fn Session.drain(edit self) {
  for _ in 0..2 * @model.setup.delay { @tick() }
  expect @model.waiting.is_empty()
}

fn check_session(setup: Setup, steps: [Step], slope: u8) {
  var session = Session.new(setup)
  for step in steps { session.take_step(step) }
  session.recover(tick => u8.wrap(tick * slope))
  session.drain()
}

fn check_at_each_rate(setup: Setup, steps: [Step], slope: u8) {
  check_session(setup, steps, slope)
  for standard in Standard.all {
    check_session(Setup { ..setup, rate: standard.rate() }, steps, slope)
  }
}

test "any session keeps the rules" (setup: Setup, steps: List<Step>, slope: u8) {
  check_at_each_rate(setup, steps, slope)

  // Covers leave repeats little to do, so each session runs without them as well.
  check_at_each_rate(Setup { ..setup, floor: 0 }, steps.filter(step => step != :rebuild), slope)
}

test "a long session, in which the rings go round many times, keeps the rules" {
  (rate, fit) = each((Standard.pal.rate(), Fit.longest), (Standard.ntsc.rate(), Fit.shortest))
  setup = Setup { rate, fit, delay: 9, spacing: each(0, 4), patience: each(0, 3), grain: 4 }
  var session = Session.new(setup)
  var rng = random.new(7)
  for _ in 0..600 {
    session.take_step(match rng.below(12) {
      0 => :gap
      1 => :dump(rng.below(10), rng.below(5))
      2 => :mute(rng.below(10), rng.below(5))
      else => :frames(rng.below(10), u8(rng.below(100)))
    })
  }

  expect session.model.repeats.size > 50
  session.recover(tick => u8.wrap(-tick))
  session.drain()
}

test "a session whose short pauses come too seldom for the pace keeps the rules" {
  set_time_limit(120s)
  (delay, spacing, patience) = each((9, 0, 0), (9, 1, 1), (9, 4, 0), (9, 2, 2), (4, 0, 0))
  setup = Setup { rate: Standard.pal.rate(), fit: :longest, delay, spacing, patience, grain: 4 }
  (talk, pause) = (u8(77), u8(76))  // Their sounds fall on either side of `calm`.
  var session = Session.new(setup)
  var rng = random.new(each(u64(1), 2, 3))
  for _ in 0..200 {
    session.take_step(match rng.below(30) {
      _ if session.model.waiting.size > delay => :dump_last(rng.below(10))
      0 => :gap
      1 => :mute(rng.below(10), rng.below(2))
      else => :frames(rng.below(10), talk)
    })

    session.take_step(:frames(rng.below(10), talk))
    session.take_step(:frames(1, pause))
  }

  expect session.model.repeats.size > 50
}

test "a long session with many covers keeps the rules" {
  var session = Session.new(Setup {
    rate: Standard.ntsc.rate(),
    fit: :shortest,
    delay: 8,
    spacing: 2,
    patience: 1,
    grain: 4,
    floor: each(0, 2, 5, 9),
    dwell: each(0, 3, 9),
    freeze: each(0, 2),
  })

  var rng = random.new(7)
  for _ in 0..400 {
    session.take_step(match rng.below(16) {
      0 | 1 => :gap
      2 => :dump(rng.below(10), rng.below(5))
      3 => :mute(rng.below(10), rng.below(5))
      4 => :dump_last(rng.below(10))
      5 => :dump_protection
      6 | 7 => :rebuild
      8 => :resume
      else => :frames(rng.below(10), u8(rng.below(100)))
    })
  }

  expect session.model.covers > 20
  if session.model.setup.freeze > 0 { expect session.model.frozen_ticks > 20 }
  session.recover(tick => u8.wrap(-tick))
  session.drain()
}
