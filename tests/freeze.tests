// Runs freezes of a second on a show of 25 frames a second, with a delay of seven seconds and a
// floor of two. A twin with no freeze gets the same calls, and may only differ in its picture.
import airdelay { Caught, Delay, Frame, Rate, Settings, Source, Span, Stretch }

const usual = Settings {
  rate: Rate { frames: 25 },
  delay: 7s,
  spacing: 200ms,
  floor: 2s,
  freeze: 1s,
}

// Every picture is four samples of one mark. A frame's mark is its number, modulo 256.
const holding_mark: u8 = 9

fn marked(mark: u8, sample: i16) -> Frame {
  Frame { picture: List.filled(4, mark), sound: [sample] }
}

// The first and last of a run of ticks that chose the holding frame, and the mark that they showed.
type Hold = (Int, Int, u8)

const opening: Hold = (0, 174, holding_mark)

type Show { delay: Delay, twin: Delay, now: Int = 0, holds: List<Hold> = [] }

// Returns a show that's about to run this tick.
fn Show.at(tick: Int, settings: Settings = usual) -> Show {
  var show = Show {
    delay: Delay.new(settings, marked(holding_mark, 7)),
    twin: Delay.new(Settings { ..settings, freeze: 0s }, marked(holding_mark, 7)),
  }

  show.run_to(tick)
  show
}

// Runs the ticks before this one.
fn Show.run_to(edit self, tick: Int, has_input: Bool = true) {
  while @now < tick {
    run_tick(edit @delay, @now, has_input)
    run_tick(edit @twin, @now, has_input)
    @check_against_twin()
    if @delay.output().source is :holding { @note_hold() }
    @now += 1
  }
}

fn run_tick(edit delay: Delay, now: Int, has_input: Bool) {
  var frame = marked(u8.wrap(now), 5000)
  if has_input { _ = delay.receive(edit frame) }
  delay.tick()
}

fn Show.check_against_twin(self) {
  (output, plain) = (@delay.output(), @twin.output())
  expect output.source == plain.source and output.sound == plain.sound
  expect output.protection == plain.protection and @delay.countdown() == @twin.countdown()
  expect if output.source is :holding {
    output.sound == [7]
  } else {
    output.picture == plain.picture
  }
}

fn Show.note_hold(edit self) {
  mark = @mark()
  if edit @holds.last() is some(hold) and hold.1 == @now - 1 and hold.2 == mark {
    hold.1 = @now
  } else {
    @holds.push((@now, @now, mark))
  }
}

// Returns the mark of the picture that's on air.
fn Show.mark(self) -> u8 {
  picture = @delay.output().picture
  expect picture == List.filled(4, picture[0])
  picture[0]
}

// Runs to the end of a tick, and returns what it aired.
fn Show.airs_on(edit self, tick: Int) -> Source {
  @run_to(tick + 1)
  @delay.output().source
}

fn Show.dump(edit self, stretch: Stretch) -> Caught {
  caught = @delay.dump(stretch)
  expect @twin.dump(stretch) == caught
  caught
}

fn Show.dump_last(edit self, span: Span) { expect @dump(@delay.last(span)) is :in_time(_) }

fn Show.dump_all(edit self) { @dump_last(@delay.protection()) }

test "a cover freezes the picture, and then goes to the holding one" {
  var show = Show.at(250)
  show.dump_all()
  expect show.airs_on(250) is :holding and show.delay.countdown() == 1.96s
  expect show.airs_on(300) == :fresh(250)
  expect show.holds == [opening, (250, 274, 74), (275, 299, holding_mark)]
}

test "by default nothing is frozen" {
  unset = Settings { rate: usual.rate, delay: 7s, spacing: 200ms, floor: 2s }
  var show = Show.at(250, each(unset, Settings { ..usual, freeze: 0s }))
  show.dump_all()
  expect show.airs_on(300) == :fresh(250)
  expect show.holds == [opening, (250, 299, holding_mark)]
}

test "a freeze rounds up to whole ticks" {
  var show = Show.at(250, Settings { ..usual, freeze: 50ms })
  show.dump_all()
  expect show.airs_on(300) == :fresh(250)
  expect show.holds == [opening, (250, 251, 74), (252, 299, holding_mark)]
}

test "a long freeze ends when the program is back" {
  var show = Show.at(250, Settings { ..usual, freeze: each(2s, 5s, 1_000_000h) })
  show.dump_all()
  expect show.airs_on(300) == :fresh(250)
  expect show.holds == [opening, (250, 299, 74)]
}

test "a gap that's just longer than the freeze shows the holding picture briefly" {
  var show = Show.at(250, Settings { ..usual, freeze: 1.96s, dwell: each(0s, 1s, 2s) })
  show.dump_all()
  expect show.airs_on(300) == :fresh(250)
  expect show.holds == [opening, (250, 298, 74), (299, 299, holding_mark)]
}

test "a lost frame doesn't flash the holding picture" {
  var show = Show.at(250, Settings { ..usual, floor: 7s })
  show.run_to(251, has_input: false)
  expect show.airs_on(424) == :fresh(249)
  expect show.airs_on(426) == :fresh(251)
  show.run_to(600)
  expect show.holds == [opening, (425, 425, 249)]
}

test "a dropout and the cover after it share one freeze" {
  var show = Show.at(250)
  show.run_to(500, has_input: false)
  expect show.airs_on(550) == :fresh(500)
  expect show.holds == [opening, (425, 449, 249), (450, 549, holding_mark)]
}

test "a program's last picture is frozen, and then the holding one stays up" {
  var show = Show.at(250, Settings { ..usual, floor: 0s })
  show.run_to(1000, has_input: false)
  expect show.holds == [opening, (425, 449, 249), (450, 999, holding_mark)]
}

test "a second cover has its own freeze" {
  var show = Show.at(250)
  show.dump_all()
  show.run_to(310)
  show.dump_last(1.6s)
  expect show.airs_on(360) == :fresh(310)
  expect show.holds[3..] == [(320, 344, u8.wrap(269)), (345, 359, holding_mark)]
}

test "commands during a cover don't start the freeze afresh" {
  var show = Show.at(250)
  show.dump_all()
  show.run_to(260)
  show.delay.rebuild()
  show.twin.rebuild()
  show.run_to(270)
  show.dump_last(200ms)
  expect show.airs_on(425) == :fresh(250)
  expect show.holds == [opening, (250, 274, 74), (275, 424, holding_mark)]
}

test "a picture that a late dump has named isn't frozen, and the next to air can be" {
  var show = Show.at(250)
  expect show.dump(Stretch { from: 74, to: 250 }) == :late(175) and show.mark() == holding_mark
  expect show.airs_on(300) == :fresh(250)
  show.dump_all()
  show.run_to(310)
  expect show.holds == [opening, (250, 299, holding_mark), (301, 309, 250)]
}

test "dumping the frozen picture takes it off the air at once" {
  var show = Show.at(250)
  show.dump_all()
  show.run_to(260)
  expect show.dump(Stretch { from: 74, to: 75 }) == :late(0) and show.mark() == holding_mark
  expect show.airs_on(300) == :fresh(250)
  expect show.holds == [opening, (250, 259, 74), (260, 299, holding_mark)]
}

test "muting the frozen frame, or dumping those before it, leaves the freeze alone" {
  var show = Show.at(250)
  show.dump_all()
  show.run_to(260)
  frozen = Stretch { from: 74, to: 75 }
  expect show.delay.mute(frozen) == show.twin.mute(frozen)
  expect show.dump(Stretch { from: 0, to: 74 }) == :late(0)
  expect show.airs_on(300) == :fresh(250)
  expect show.holds == [opening, (250, 274, 74), (275, 299, holding_mark)]
}

const all_calm = Settings { ..usual, calm: 5000, grain: 255 }

test "a frozen tick isn't a repeat for the spacing" {
  var show = Show.at(250, Settings { ..all_calm, freeze: 5s })
  show.dump_all()
  expect show.airs_on(301) == :repeat(250)
  expect show.holds == [opening, (250, 299, 74)]
}

test "a repeat doesn't use up any of the freeze that follows it" {
  var show = Show.at(250, all_calm)
  show.dump_all()
  expect show.airs_on(301) == :repeat(250)
  show.dump_all()
  expect show.airs_on(352) == :fresh(302)
  expect show.holds[3..] == [(302, 326, 250), (327, 351, holding_mark)]
}
