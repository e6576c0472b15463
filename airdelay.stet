// A broadcast safety delay. It holds a live program's pictures and sound for a few seconds, so that
// an operator can dump or mute a stretch before it airs. After a dump, it wins the time back by
// repeating frames that are still and quiet. If too little is left, it covers with a holding frame.
//
// On each tick of the station's clock, pass the frame that came in to `receive`, call `tick`, and
// air the `output`. Ticks are counted from 0, and a frame's number is the tick that it came in on.

pub module

part proved
part laws/airing, laws/commands, laws/covers, laws/freezes, laws/recovery, laws/repeats, laws/spares

// A panic would take the station off the air, so every index and sum has to be proved safe.
must only panic explicitly

import ./activity { RecentChanges }
import ./cover { Cover }
import ./freeze { Freeze }
import ./pace { Pace }
import ./rate
import ./ring { Ring }
import ./search { Search }

pub type Rate = rate.Rate
pub type Span = rate.Span

// Each span is rounded up to a whole number of ticks.
pub data Settings {
  rate: Rate,
  delay: Span,    // How late the program runs when it has all its protection.
  spacing: Span,  // The least time from one repeat to the next.

  // A frame is calm if its movement and loudness add up to no more than this. Its change is the
  // mean change in the picture's samples beyond `grain`, in 256ths of a level, and its movement is
  // the largest change among itself and the two frames before it. Loudness is the sound's peak.
  calm: Size = 768,

  // How long to wait for a calm frame, before settling for a busy one in as long again. A calm
  // frame that has already come in is waited for even then, unless that would put the recovery more
  // than one `delay` behind its pace, which is `spacing`, twice this and two ticks for each frame.
  patience: Span = 3s,

  // How many levels a still picture's samples may flicker by. A sample's change only counts as
  // movement by how far it exceeds this.
  grain: u8 = 4,

  // No frame airs sooner than this after it came in, and the holding frame covers the wait. A floor
  // that's longer than `delay` counts as `delay`.
  floor: Span = 0s,

  // The least time that a cover leaves the holding frame up, so that it doesn't look like a fault.
  // A frame that has waited the whole `delay` airs anyway.
  dwell: Span = 1s,

  // How long the picture that aired last stays up in place of the holding picture, unless it's
  // dumped. The sound and the source are still the holding frame's.
  freeze: Span = 0s,
}

// A picture of 8-bit samples, and the sound that goes with it, both in any layout. It's unique so
// that it can't be copied by accident.
pub unique type Frame { pub picture: List<u8>, pub sound: List<i16> }

// Makes a frame that's all zeros. Both sizes count samples.
pub fn Frame.blank(picture_size: Size, sound_size: Size) -> Frame {
  Frame { picture: List.filled(picture_size, u8(0)), sound: List.filled(sound_size, i16(0)) }
}

// What goes out on one tick. The picture and the sound are borrowed from the delay.
pub data Output { source: Source, picture: [u8], sound: [i16], protection: Duration }

// Where an output came from, with the frame's number if it has one. A freeze counts as `holding`.
pub type Source = fresh(Int) | repeat(Int) | holding

// Why a frame wasn't received.
pub type Rejected = wrong_picture_size | second_in_one_tick

Rejected is Shown {
  fn text(self) -> Text {
    match self {
      :wrong_picture_size => "the picture isn't the same size as the holding picture"
      :second_in_one_tick => "a frame has already been received on this tick"
    }
  }
}

// The frames whose numbers are in `from..to`, which leaves out `to`.
pub data Stretch { from: Int, to: Int } where 0 <= from <= to

pub fn Stretch.has(self, number: Int) -> Bool { @from <= number < @to }

// How many waiting frames an operator's command caught. It's `late` if the output had already
// reached the stretch, so that some of it may have aired.
pub type Caught = in_time(Size) | late(Size)

// The stretch includes frames that haven't come in yet.
pub data NotReceived {}

NotReceived is Shown {
  fn text(self) -> Text { "the stretch includes frames that haven't come in yet" }
}

// What the delay knows about a frame.
type Tag {
  number: Int = -1,
  movement: u16 = 0,
  loudness: u16 = 0,
  needs_wipe: Bool = false,  // A dump has named it, so it's wiped before it's given out as a spare.
}

fn Tag.activity(self) -> Int { Int(@movement) + @loudness }

// A delay holds the frames and moves them along. Each of its other concerns has its own module.
pub type Delay {
  rate: Rate,
  delay_ticks: Size,  // The `delay` setting, in ticks.
  grain: u8,
  holding: Frame,

  now: Size = 0,            // The tick that goes out next.
  has_input: Bool = false,  // Whether a frame has come in on that tick.

  // The frames that are waiting to air, oldest first. The two rings move in step.
  frames: Ring<Frame>,
  tags: Ring<Tag>,

  // The frame that aired last. Its number is -1 until there's been one.
  aired: Frame,
  aired_tag: Tag = Tag {},
  can_repeat: Bool = false,   // Whether it has aired just once, and no command has named it since.
  source: Source = :holding,  // What the latest tick chose, unless a dump has withdrawn it.

  changes: RecentChanges,  // How much the picture is moving.
  search: Search,          // Which frame to repeat next.
  pace: Pace,              // How long that search can afford to wait.
  cover: Cover,            // When to hold the oldest frame back.
  freeze: Freeze,          // Which picture goes out with the holding frame's sound.
}
  claim @frames.size == @tags.size
  claim @frames.capacity() == @delay_ticks + 1 and @tags.capacity() == @delay_ticks + 1

  // No frame waits for longer than was asked for, so there's always room for the next.
  claim every i in 0..@tags.size { @now - @number_at(i) <= @delay_ticks }
  claim @tags.size <= @delay_ticks + Int(@has_input)

  // The frames wait in order, and they all came in after the one that aired last.
  claim every i in 0..@tags.size {
    every earlier in 0..i { @number_at(earlier) < @number_at(i) }
  }

  claim @aired_tag.number >= -1
  claim every i in 0..@tags.size { @aired_tag.number < @number_at(i) }

  // Each frame took a tick of its own to come in.
  claim every i in 0..@tags.size { @number_at(i) + (@tags.size - i) <= @next_number() }
  claim @aired_tag.number + @tags.size < @next_number()

  // A dumped frame leaves the queue, so any that airs is only wiped if a later dump names it.
  claim every i in 0..@tags.size { not @tags.at(i).needs_wipe }

  // The pictures are all one size, so each can be compared with the one before.
  claim @aired.picture.size == @holding.picture.size
  claim every i in 0..@frames.size { @frames.at(i).picture.size == @holding.picture.size }

  // The output is labeled with the number of the frame that it shows.
  claim if @source is :fresh(number) | :repeat(number) { number == @aired_tag.number }
  claim if @can_repeat { @source is :fresh(_) }

  // Covers and freezes only go on while the holding frame is up.
  claim if @cover.is_on { @source is :holding }
  claim if @freeze.is_on { @source is :holding }

  // A cover goes by this delay's length, and its counts stay in range.
  claim @cover.delay_ticks == @delay_ticks and @cover.floor <= @delay_ticks
  claim 0 <= @cover.dwell - @cover.dwell_left <= @now and @cover.full_wait_until >= 0

  // The pace follows from the settings.
  claim @pace.ticks_each == @search.spacing + 2 * @search.patience + 2
  claim @pace.delay_ticks == @delay_ticks

  // The latest repeat is in the past.
  claim if @search.last_repeat is some(tick) { tick < @next_number() }

  // A search that waits for no more calm frames ends in time to keep the pace.
  claim 0 <= @pace.lag <= @now and @longest_search() <= @pace.time_left()

  // What was set up stays as it was.
  claim every pub method {
    @rate == old @rate
      and @delay_ticks == old @delay_ticks
      and @cover.floor == old @cover.floor
      and @cover.dwell == old @cover.dwell
      and @freeze.length == old @freeze.length
      and @grain == old @grain
      and @search.spacing == old @search.spacing
      and @search.patience == old @search.patience
      and @search.calm == old @search.calm
      and identical(@holding, old @holding)
  }

  // Only a tick moves the program on, and only a mute changes the frame that's on air.
  claim every pub method except [tick] {
    @now == old @now
      and @search.last_repeat == old @search.last_repeat
      and @aired_tag.number == old @aired_tag.number
      and (old @can_repeat or not @can_repeat)
  }

  claim every pub method except [tick, mute] { identical(@aired, old @aired) }
  claim every pub method except [tick, dump] { @source == old @source }
  claim every pub method except [tick, dump] { identical(@search, old @search) }
  claim every pub method except [tick, receive] { @has_input == old @has_input }
  claim every pub method except [receive] { @changes == old @changes }

// Makes a delay. Every picture has to be the same size as the holding one.
//
// It allocates every buffer, but the system may only supply their memory as frames come in. So a
// delay that's too large for memory can be accepted here, and run out later.
pub fn Delay.new(settings: Settings, take holding: Frame) -> Delay {
  claim result.rate == settings.rate and result.next_number() == 0
  claim result.delay_ticks == settings.rate.ticks_covering(settings.delay)
  claim result.tags.size == 0 and identical(result.holding, old holding)
  claim result.search.spacing == settings.rate.ticks_covering(settings.spacing)
  claim result.search.patience == settings.rate.ticks_covering(settings.patience)
  claim result.search.calm == settings.calm and result.grain == settings.grain
  claim result.cover.floor == min(settings.rate.ticks_covering(settings.floor), result.delay_ticks)
  claim result.cover.dwell == settings.rate.ticks_covering(settings.dwell)
  claim result.freeze.length == settings.rate.ticks_covering(settings.freeze)

  delay_ticks = Size.of(settings.rate.ticks_covering(settings.delay))
    else panic("the delay is too long to fit in memory")

  spacing = settings.rate.ticks_covering(settings.spacing)
  patience = settings.rate.ticks_covering(settings.patience)
  picture_size = holding.picture.size
  sound_size = holding.sound.size

  // The extra slot is for the frame that comes in just before the oldest goes out.
  slots = delay_ticks + 1
  Delay {
    rate: settings.rate,
    delay_ticks,
    grain: settings.grain,
    holding,
    frames: Ring.new(List.filled_by(slots, _ => Frame.blank(picture_size, sound_size))),
    tags: Ring.new(List.filled(slots, Tag {})),
    aired: Frame.blank(picture_size, sound_size),
    changes: RecentChanges {},
    search: Search.new(spacing, patience, settings.calm),
    pace: Pace.new(spacing, patience, delay_ticks),
    cover: Cover.new(
      delay_ticks,
      floor: settings.rate.ticks_covering(settings.floor),
      dwell: settings.rate.ticks_covering(settings.dwell),
    ),
    freeze: Freeze.new(settings.rate.ticks_covering(settings.freeze)),
  }
}

// Takes in this tick's frame, and returns its number. It leaves a spare in `frame`, for the caller
// to capture the next one into. That capture has to set its own sound's length, since a spare's is
// an old frame's, or at first the holding frame's.
pub fn Delay.receive(edit self, edit frame: Frame) -> Int fails Rejected {
  claim never allocates
  claim never frees
  claim fails == (old @has_input or old frame.picture.size != @holding.picture.size)
  claim if fails { identical(self, old self) and identical(frame, old frame) }

  // The frame joins the end of the queue just as it came, and the others stay as they were.
  claim if succeeds {
    result == @now
      and @tags.size == old @tags.size + 1
      and @number_at(old @tags.size) == result
      and identical(@frames.at(old @tags.size), old frame)
  }

  claim every i in 0..old @tags.size { @holds_same(i, old self, i) }

  // It's scored by its own sound, and by the largest change among itself and the two before it.
  claim if succeeds {
    newest = old @tags.size
    previous = if newest == 0 { @aired } else { @frames.at(newest - 1) }
    @changes.last == activity.picture_change(previous.picture, old frame.picture, @grain)
      and @changes.before_last == old @changes.last
      and @tags.at(newest).movement
        == max(@changes.last, max(old @changes.last, old @changes.before_last))
      and @tags.at(newest).loudness == activity.loudness(old frame.sound)
  }

  // Nothing is copied into the spare. It comes back just as it was, or wiped if it was dumped.
  spec spare = (old @frames).slot(old @tags.size)
  spec is_wiped = (old @tags).slot(old @tags.size).needs_wipe

  claim if succeeds {
    if is_wiped { frame.is_blank() } else { identical(frame, spare) }
  }

  if @has_input { fail :second_in_one_tick }
  if frame.picture.size != @holding.picture.size { fail :wrong_picture_size }

  change = activity.picture_change(@newest_picture(), frame.picture, @grain)
  movement = @changes.note(change)
  var tag = Tag { number: @now, movement, loudness: activity.loudness(frame.sound) }

  // Each ring swaps what it's given for its next spare, so from here on, `frame` is that spare.
  spare_needs_wipe = @tags.slot(@tags.size).needs_wipe
  @tags.push(edit tag)
  @frames.push(edit frame)

  // A capture that only filled part of this spare would otherwise bring dumped material back. It's
  // wiped now and not in the dump, where hundreds of pictures at once would hold up the next tick.
  if spare_needs_wipe {
    frame.picture.fill(0)
    frame.sound.fill(0)
  }

  @has_input = true
  @now
}

// Ends this tick, and chooses its `output`. Call it whether or not a frame came in.
pub fn Delay.tick(edit self) {
  claim never allocates
  claim never frees
  claim @now == old @now + 1 and not @has_input
  claim @can_repeat == (@source is :fresh(_))

  // A frame leaves the queue only by airing, from the front, with its own picture and sound.
  claim if @output() returns output {
    match @source {
      :fresh(number) => old @tags.size > 0
        and number == (old self).number_at(0)
        and output.shows((old self).frames.at(0))
      :repeat(number) => number == old @aired_tag.number and output.shows(old @aired)
      :holding => output.sound == old @holding.sound
        and output.picture == if @freeze.is_on { old @aired.picture } else { old @holding.picture }
    }
  }

  claim @tags.size == old @tags.size - Int(@source is :fresh(_))
  claim every i in 0..@tags.size { @holds_same(i, old self, i + Int(@source is :fresh(_))) }

  // The holding frame is chosen only if there's no frame, or the oldest has to be covered.
  claim @source is :repeat(_)
    or (@source is :holding) == (old @tags.size == 0 or (old self).must_cover())

  // A cover repeats nothing, spends no patience and doesn't count for the spacing.
  claim if (old self).must_cover() { @source is :holding and identical(@search, old @search) }

  // A frame that has waited the whole delay ends the search, and a cover that wins less doesn't.
  claim if @source is :fresh(number) and old @now - number == @delay_ticks {
    @search.is_unspent()
  } else if old @cover.is_on {
    identical(@search, old @search)
  }

  // A repeat is of a frame that no command has withdrawn, and it keeps the spacing.
  claim if @source is :repeat(_) {
    old @can_repeat and (old @search).is_rested(old @now) and @search.last_repeat == old @now
  } else {
    @search.last_repeat == old @search.last_repeat
  }

  // The search for a repeat goes by the frames' own scores.
  claim if @source is :fresh(_) { identical(@aired_tag, (old self).tags.at(0)) }
  claim if @source is :repeat(_) { (old self).is_worth_repeating() }

  // No busy frame is repeated while there's time to wait for a calm one that has come in.
  claim if @source is :repeat(_) and not @is_calm(@aired_tag) { not (old self).has_calm_in_reach() }

  // Nor is a calm moment wasted.
  claim if (old self).is_calm_chance() { @source is :repeat(_) }

  waited = @oldest_wait()

  // Choose what goes out.
  is_covered = @must_cover()
  @source = if is_covered {
    :holding
  } else if @may_repeat() and offer_repeat(edit @search, @pace, @now, @aired_tag, @tags) {
    :repeat(@aired_tag.number)
  } else if @tags.size > 0 {
    :fresh(@tags.at(0).number)
  } else {
    :holding
  }

  // Count the tick, while the queue is still as it began.
  @pace.count_tick(@tags.size, waited, wins_frame: @source is not :fresh(_))
  @cover.count_tick(is_holding: @source is :holding, is_covered)
  @freeze.count_tick(is_holding: @source is :holding)

  // The delay is whole again, which a cover can bring about partway through a search.
  if @source is :fresh(_) and waited == @delay_ticks { @search.restart() }

  // Move the program on.
  if @source is :fresh(_) {
    @frames.pop(edit @aired)
    @tags.pop(edit @aired_tag)
  }

  @can_repeat = @source is :fresh(_)
  @has_input = false
  @now += 1
}

// Returns how many ticks the oldest waiting frame has waited, if there is one.
fn Delay.oldest_wait(self) -> Size? {
  if @tags.size == 0 { none } else { @now - @number_at(0) }
}

// Whether a frame is waiting, and this tick has to hold it back.
fn Delay.must_cover(self) -> Bool { @tags.size > 0 and @cover_left() > 0 }

// Returns how many ticks, starting with this one, have to hold the oldest waiting frame back.
fn Delay.cover_left(self) -> Size {
  require @tags.size > 0

  @cover.ticks_left(waited: @now - @number_at(0), last_aired: @aired_tag.number)
}

// Whether a tick that isn't covered may repeat the frame that aired last.
fn Delay.may_repeat(self) -> Bool {
  // A repeat only wins time back if a frame comes in meanwhile, so a program that has ended drains
  // without any.
  if not @has_input or not @can_repeat { return false }

  // A repeat makes every waiting frame a tick later. The ones from before a cut may be as late as
  // the delay allows already, even though few are waiting.
  @tags.size == 0 or @now - @number_at(0) < @delay_ticks
}

// Offers the frame that aired last to the search, and returns whether to repeat it. This can't be a
// method of Delay, whose claim about the pace doesn't hold again until the tick has been counted.
fn offer_repeat(edit search: Search, pace: Pace, now: Size, aired: Tag, tags: Ring<Tag>) -> Bool {
  search.offer(now, aired.activity(), tags.size, pace.time_left(), i => tags.at(i).activity())
}

// Returns what the latest tick chose to air. If that frame has since been muted it's silent, and if
// it has been dumped the holding frame takes its place. In a freeze, the holding frame's sound goes
// out with the picture that aired last.
pub fn Delay.output(self) -> Output {
  claim never allocates
  claim result.source == @source and result.protection == @protection()
  claim if @source is :holding and not @freeze.is_on { result.shows(@holding) }
  claim if @freeze.is_on {
    result.picture == @aired.picture and result.sound == @holding.sound
  }

  frame = if @source is :holding { @holding } else { @aired }
  picture = if @freeze.is_on { @aired.picture } else { frame.picture }
  Output { source: @source, picture, sound: frame.sound, protection: @protection() }
}

// Returns how much of the program is waiting to air.
pub fn Delay.protection(self) -> Span { @rate.span_of(@tags.size) }

// Returns how much longer ticks will choose the holding frame if no command follows, rounded down.
// It's none unless the output is the holding frame and a frame is waiting.
pub fn Delay.countdown(self) -> Span? {
  claim never allocates
  claim (result is not none) == (@source is :holding and @tags.size > 0)

  if @source is not :holding or @tags.size == 0 { return none }
  @rate.span_of(@cover_left())
}

// Returns the last `span` of the program. That's all that came in during that time, and if a
// dropout or a dump has left it short, as many of the waiting frames before it as make it up.
pub fn Delay.last(self, span: Span) -> Stretch {
  spec length = @rate.ticks_covering(span)
  spec by_clock = max(0, @next_number() - length)

  claim result.to == @next_number() and result.from <= by_clock
  claim result.from == by_clock or any i in 0..@tags.size { result.from == @number_at(i) }
  claim every i in 0..@tags.size { result.has(@number_at(i)) == (i >= @tags.size - length) }

  // No stretch that's within the protection has started to air.
  claim if length <= @tags.size { @aired_tag.number < result.from }

  ticks = @rate.ticks_covering(span)
  to = @next_number()
  waiting = min(ticks, @tags.size)
  oldest = if waiting == 0 { to } else { @number_at(@tags.size - waiting) }
  Stretch { from: min(oldest, max(0, to - ticks)), to }
}

// Throws away the waiting frames of a stretch. The program skips straight over them, and the delay
// is shorter by as much.
pub fn Delay.dump(edit self, stretch: Stretch) -> Caught fails NotReceived {
  claim never allocates
  claim never frees
  claim fails == (stretch.to > old @next_number())
  claim if fails { identical(self, old self) } else { result.is_right(old self, stretch) }
  claim if succeeds { @pace.lag == 0 }
  claim if succeeds {
    every i in 0..@tags.size { not stretch.has(@number_at(i)) }
  }

  claim @source == if succeeds and stretch.has(@aired_tag.number) { :holding } else { old @source }

  // The frames before the stretch and after it stay as they were.
  spec start = (old self).count_before(stretch.from)
  spec gap = (old self).count_before(stretch.to) - start

  claim if succeeds {
    @tags.size == old @tags.size - gap and every i in 0..@tags.size {
      @holds_same(i, old self, if i < start { i } else { i + gap })
    }
  }

  // If it catches a frame, the search has at least one patience left. Any other is left alone.
  claim if @tags.size < old @tags.size and (old @search).chances_left() < @search.patience {
    @search.chances_left() == @search.patience
  } else {
    identical(@search, old @search)
  }

  (from, to) = @locate(stretch)
  @pace.restart()
  @frames.remove_range(from, to)
  @tags.remove_range(from, to)

  // The search may have spent its chances on waiting for one of those frames.
  if from < to { @search.top_up() }

  // Those frames are spares now, and so are any of the stretch that have left the air.
  mark_spares(edit @tags, stretch)

  // The caller may not have aired the latest tick's frame yet.
  if stretch.has(@aired_tag.number) {
    @aired_tag.needs_wipe = true
    @source = :holding
    @can_repeat = false
    @freeze.forbid()
  }

  @caught(stretch, to - from)
}

// Erases the sound of the waiting frames of a stretch. Their pictures still air, and the delay
// stays as long as it was.
pub fn Delay.mute(edit self, stretch: Stretch) -> Caught fails NotReceived {
  claim never allocates
  claim never frees
  claim fails == (stretch.to > old @next_number())
  claim if fails { identical(self, old self) } else { result.is_right(old self, stretch) }
  claim if succeeds { @pace.lag == 0 }
  claim @tags.size == old @tags.size

  claim if succeeds {
    every i in 0..@tags.size {
      if stretch.has(@number_at(i)) {
        @holds_muted(i, old self)
      } else {
        @holds_same(i, old self, i)
      }
    }
  }

  claim if succeeds and stretch.has(@aired_tag.number) {
    @aired.is_muted(old @aired)
  } else {
    identical(@aired, old @aired)
  }

  (from, to) = @locate(stretch)
  @pace.restart()
  mute_waiting(edit @frames, edit @tags, from, to)

  // The frames that have left the air are spares, whose sound a partial capture would bring back.
  mute_spares(edit @frames, @tags, stretch)

  // The caller may not have aired the latest tick's frame yet.
  if stretch.has(@aired_tag.number) {
    @aired.sound.fill(0)
    @can_repeat = false
  }

  @caught(stretch, to - from)
}

// Wins the whole delay back at once, behind the holding frame. Every frame has to wait that long,
// until one that comes in after this call has aired.
pub fn Delay.rebuild(edit self) {
  claim never allocates
  claim never frees
  claim identical(self, Delay { ..old self, cover: @cover })
  claim @cover.differs_only_in_rebuild(old @cover)

  @cover.rebuild(until: @next_number())
}

// Calls a rebuild off. The floor and the dwell still hold, and the program's first frame still
// waits the whole delay.
pub fn Delay.resume(edit self) {
  claim never allocates
  claim never frees
  claim identical(self, Delay { ..old self, cover: @cover })
  claim @cover.differs_only_in_rebuild(old @cover)

  @cover.resume()
}

fn mark_spares(edit tags: Ring<Tag>, dumped: Stretch) {
  for index in tags.size..tags.capacity() {
    invariant every i in 0..tags.capacity() {
      tag = (old tags).slot(i)
      is_marked = tags.size <= i < index and dumped.has(tag.number)
      identical(tags.slot(i), Tag { ..tag, needs_wipe: tag.needs_wipe or is_marked })
    }

    if dumped.has(tags.slot(index).number) { tags.slot(index).needs_wipe = true }
  }
}

fn mute_waiting(edit frames: Ring<Frame>, edit tags: Ring<Tag>, from: Size, to: Size) {
  require from <= to <= tags.size, frames.size == tags.size, frames.capacity() == tags.capacity()

  for index in from..to {
    invariant every i in 0..tags.capacity() {
      (frame, tag) = ((old frames).slot(i), (old tags).slot(i))
      if from <= i < index {
        frames.slot(i).is_muted(frame) and identical(tags.slot(i), Tag { ..tag, loudness: 0 })
      } else {
        identical(frames.slot(i), frame) and identical(tags.slot(i), tag)
      }
    }

    frames.at(index).sound.fill(0)
    tags.at(index).loudness = 0
  }
}

fn mute_spares(edit frames: Ring<Frame>, tags: Ring<Tag>, muted: Stretch) {
  require frames.capacity() == tags.capacity()

  for index in tags.size..tags.capacity() {
    invariant every i in 0..tags.capacity() {
      if tags.size <= i < index and muted.has(tags.slot(i).number) {
        frames.slot(i).is_muted((old frames).slot(i))
      } else {
        identical(frames.slot(i), (old frames).slot(i))
      }
    }

    if muted.has(tags.slot(index).number) { frames.slot(index).sound.fill(0) }
  }
}

// Returns the range of positions in the rings at which a stretch's frames are waiting.
fn Delay.locate(self, stretch: Stretch) -> (Size, Size) fails NotReceived {
  // Carrying on would let the rest of the stretch air, when the operator thought that it was gone.
  if stretch.to > @next_number() { fail NotReceived {} }
  (@count_before(stretch.from), @count_before(stretch.to))
}

// Counts the waiting frames whose numbers are lower than this.
fn Delay.count_before(self, number: Int) -> Size {
  claim result <= @tags.size
  claim every i in 0..@tags.size { (i < result) == (@number_at(i) < number) }

  var count = @tags.size
  while count > 0 and @number_at(count - 1) >= number { count -= 1 }
  count
}

fn Delay.caught(self, stretch: Stretch, count: Size) -> Caught {
  is_late = stretch.from < stretch.to and stretch.from <= @aired_tag.number
  if is_late { :late(count) } else { :in_time(count) }
}

// Returns the program's picture that the next frame to come in will follow. It's never the holding
// picture, which says nothing about whether the program is still.
fn Delay.newest_picture(self) -> [u8] {
  if @frames.size == 0 { @aired.picture } else { @frames.at(@frames.size - 1).picture }
}

fn Delay.number_at(self, index: Int) -> Int {
  require 0 <= index < @tags.size

  @tags.at(index).number
}

// Returns the lowest number that a frame which hasn't come in yet could have.
fn Delay.next_number(self) -> Int { @now + Int(@has_input) }

// The claims above are written in terms of these definitions, which are never compiled.

spec fn Frame.is_silent(self) -> Bool {
  every sample in @sound { sample == 0 }
}

spec fn Frame.is_blank(self) -> Bool {
  @is_silent() and every sample in @picture { sample == 0 }
}

spec fn Frame.is_muted(self, original: Frame) -> Bool {
  @picture == original.picture and @sound.size == original.sound.size and @is_silent()
}

spec fn Output.shows(self, frame: Frame) -> Bool {
  @picture == frame.picture and @sound == frame.sound
}

// Frames air in order, so none of a stretch has aired if the latest to air came before it.
spec fn Caught.is_right(self, delay: Delay, stretch: Stretch) -> Bool {
  waiting = delay.count_before(stretch.to) - delay.count_before(stretch.from)
  is_in_time = stretch.from == stretch.to or delay.aired_tag.number < stretch.from
  match self {
    :in_time(count) => is_in_time and count == waiting
    :late(count) => not is_in_time and count == waiting
  }
}

spec fn Delay.is_calm(self, tag: Tag) -> Bool { tag.movement + tag.loudness <= @search.calm }

spec fn Delay.has_calm_in_reach(self) -> Bool {
  any i in 0..min(@tags.size, @pace.time_left()) { @is_calm(@tags.at(i)) }
}

// The most ticks that can go by before the search has no chances left.
spec fn Delay.longest_search(self) -> Int {
  rest = if @search.last_repeat is some(last) { last + @search.spacing - @now } else { 0 }
  max(rest, Int(not @can_repeat)) + @search.chances_left()
}

// Whether a repeat is wanted and allowed, and the frame that aired last is calm, with none calmer
// waiting within the spacing.
spec fn Delay.is_calm_chance(self) -> Bool {
  @has_input
    and @can_repeat
    and not @must_cover()
    and @search.is_rested(@now)
    and @is_calm(@aired_tag)
    and (@tags.size == 0 or @now - @number_at(0) < @delay_ticks)
    and every i in 0..min(@tags.size, @search.spacing) {
      @aired_tag.activity() <= @tags.at(i).activity()
    }
}

// Whether the frame that aired last is as calm as any that the search could wait for. If it's busy,
// the search's patience has to have run out too.
spec fn Delay.is_worth_repeating(self) -> Bool {
  score = @aired_tag.movement + @aired_tag.loudness
  is_calm = @is_calm(@aired_tag)
  in_sight = min(@tags.size, @search.chances_left())
  rivals = if is_calm { min(in_sight, @search.spacing) } else { in_sight }
  (is_calm or @search.chances_left() <= @search.patience)
    and every i in 0..rivals { score <= @tags.at(i).movement + @tags.at(i).loudness }
}

// Whether the frame that waits at `index` is, unchanged, the one that waited at `was_at` before.
spec fn Delay.holds_same(self, index: Int, before: Delay, was_at: Int) -> Bool {
  0 <= index < @tags.size
    and 0 <= was_at < before.tags.size
    and identical(@frames.at(index), before.frames.at(was_at))
    and identical(@tags.at(index), before.tags.at(was_at))
}

// Whether the frame that waits at `index` is the one that did before, with silence for its sound.
spec fn Delay.holds_muted(self, index: Int, before: Delay) -> Bool {
  0 <= index < @tags.size
    and index < before.tags.size
    and identical(@tags.at(index), Tag { ..before.tags.at(index), loudness: 0 })
    and @frames.at(index).is_muted(before.frames.at(index))
}
