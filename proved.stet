// Laws about whole sessions. Each is a function that makes any calls in any order, and watches what
// airs. Nothing runs them: they're only here to be proved. A session can stop after any call, so
// what a law finds at the end of one holds all the way through.
part of airdelay

type Call = receive(List<u8>, List<i16>) | tick | dump(Stretch) | mute(Stretch) | rebuild | resume

// Makes a call, and returns the source of what aired if it was a tick.
fn Delay.make_call(edit self, call: Call) -> Source? {
  // The laws below are quicker to prove from these than from the calls' code.
  claim (result is not none) == (call is :tick) and @now == old @now + Int(call is :tick)
  claim if result is some(:repeat(number)) { old @can_repeat and old @source == :fresh(number) }
  claim if @can_repeat { @source == (result else old @source) }
  claim if @can_repeat and result is none { old @can_repeat }
  claim @freeze.length == old @freeze.length and identical(@holding, old @holding)
  claim if result is some(:fresh(_)) {
    not @aired_tag.needs_wipe
  } else {
    is_named = call is :dump(stretch) and (old self).reaches(stretch, @aired_tag.number)
    @aired_tag.needs_wipe == (old @aired_tag.needs_wipe or is_named)
      and @aired.picture == old @aired.picture
  }

  claim every i in 0..old @tags.size {
    number = (old self).number_at(i)
    @is_waiting(number)
      or result == :fresh(number)
      or (call is :dump(stretch) and (old self).reaches(stretch, number))
  }

  match call {
    :receive(picture, sound) => {
      var frame = Frame { picture, sound }
      _ = @receive(edit frame) catch _ { return none }
    }
    :dump(stretch) => _ = @dump(stretch) catch _ { return none }
    :mute(stretch) => _ = @mute(stretch) catch _ { return none }
    :rebuild => @rebuild()
    :resume => @resume()
    :tick => {
      @tick()
      return @output().source
    }
  }

  none
}

spec fn Delay.is_waiting(self, number: Int) -> Bool {
  any i in 0..@tags.size { @number_at(i) == number }
}

fn Output.is_from(self, stretch: Stretch) -> Bool {
  @source is :fresh(number) | :repeat(number) and stretch.has(number)
}

// Once a stretch has been dumped, the output never gives any of it, whenever it's read. A freeze
// isn't labeled with its frame, so the source alone doesn't show that.
fn airs_after_dump(edit delay: Delay, stretch: Stretch, calls: [Call]) -> Bool fails NotReceived {
  claim if succeeds { not result }

  _ = delay.dump(stretch)
  for call in calls {
    invariant stretch.to <= delay.next_number()
    invariant every i in 0..delay.tags.size { not stretch.has(delay.number_at(i)) }

    // A dumped frame that was on air stays withdrawn until the next takes its place.
    invariant if stretch.has(delay.aired_tag.number) {
      delay.source is :holding and not delay.freeze.is_on and delay.freeze.ticks_left == 0
    }

    _ = delay.make_call(call)
  }

  output = delay.output()
  output.is_from(stretch)
    or (stretch.has(delay.aired_tag.number) and output.picture != delay.holding.picture)
}

// Once a stretch has been muted, whatever the output gives of it is silent, whenever it's read.
fn sounds_after_mute(edit delay: Delay, stretch: Stretch, calls: [Call]) -> Bool fails NotReceived {
  claim if succeeds { not result }

  _ = delay.mute(stretch)
  for call in calls {
    invariant stretch.to <= delay.next_number()
    invariant every i in 0..delay.tags.size {
      if stretch.has(delay.number_at(i)) { delay.frames.at(i).is_silent() }
    }

    invariant if stretch.has(delay.aired_tag.number) { delay.aired.is_silent() }

    _ = delay.make_call(call)
  }

  delay.output().is_from(stretch) and delay.output().sound.any(sample => sample != 0)
}

// Once a stretch has been dumped, however late, no spare has a picture or a sound that only came in
// during it. Once it has been muted, none has such a sound.
fn comes_back_in_a_spare(
  settings: Settings,
  take holding: Frame,
  cut: Frame,
  stretch: Stretch,
  calls: [Call],
  edit frame: Frame,
) -> Bool fails Rejected {
  claim if succeeds { not result }

  var delay = Delay.new(settings, holding), fate = Fate { stretch }
  for call in calls {
    invariant fate.stretch == stretch and delay.keeps_track_of(cut, fate)

    if call.brings_in(cut) and not stretch.has(delay.now) { return false }
    delay.follow_call(call, cut, edit fate)
  }

  _ = delay.receive(edit frame)
  (fate.is_dumped and cut.has_picture(frame.picture))
    or ((fate.is_dumped or fate.is_muted) and cut.has_sound(frame.sound))
}

// What the operator has done to a stretch so far.
type Fate { stretch: Stretch, is_dumped: Bool = false, is_muted: Bool = false }

// Makes a call, and notes what it does to the stretch.
fn Delay.follow_call(edit self, call: Call, cut: Frame, edit fate: Fate) {
  proved require @keeps_track_of(cut, fate)
  proved require fate.stretch.has(@now) or not call.brings_in(cut)

  claim @keeps_track_of(cut, fate)

  match call {
    :receive(picture, sound) => {
      var frame = Frame { picture, sound }
      _ = @receive(edit frame) catch _ { return }
    }
    :dump(stretch) => {
      _ = @dump(stretch) catch _ { return }
      if stretch == fate.stretch { fate.is_dumped = true }
    }
    :mute(stretch) => {
      _ = @mute(stretch) catch _ { return }
      if stretch == fate.stretch { fate.is_muted = true }
    }
    :rebuild => @rebuild()
    :resume => @resume()
    :tick => @tick()
  }
}

fn Call.brings_in(self, cut: Frame) -> Bool {
  self is :receive(picture, sound) and (cut.has_picture(picture) or cut.has_sound(sound))
}

// Zeros are no frame's own, since that's what a wiped buffer holds.
fn Frame.has_picture(self, picture: [u8]) -> Bool {
  picture == @picture and @picture.any(sample => sample != 0)
}

fn Frame.has_sound(self, sound: [i16]) -> Bool {
  sound == @sound and @sound.any(sample => sample != 0)
}

spec fn Delay.keeps_track_of(self, cut: Frame, fate: Fate) -> Bool {
  (not (fate.is_dumped or fate.is_muted) or fate.stretch.to <= @next_number())
    and @aired_tag.accounts_for(@aired, cut, fate)
    and every i in 0..@tags.capacity() { @tags.slot(i).accounts_for(@frames.slot(i), cut, fate) }
}

// A buffer that has any of `cut` is tagged as part of the stretch, and has shared its fate.
spec fn Tag.accounts_for(self, frame: Frame, cut: Frame, fate: Fate) -> Bool {
  is_tagged = fate.stretch.has(@number) and (@needs_wipe or not fate.is_dumped)
  (is_tagged or not cut.has_picture(frame.picture))
    and ((is_tagged and not fate.is_muted) or not cut.has_sound(frame.sound))
}

// Whether a command for this stretch would be accepted, and would apply to this frame.
fn Delay.reaches(self, stretch: Stretch, number: Int) -> Bool {
  stretch.to <= @next_number() and stretch.has(number)
}

// A frame that isn't dumped has aired by the time that the delay has passed.
fn fails_to_air(edit delay: Delay, edit frame: Frame, calls: [Call]) -> Bool fails Rejected {
  claim if succeeds { not result }

  number = delay.receive(edit frame)
  var ticks = 0, has_aired = false
  for call in calls {
    invariant ticks == delay.now - number
    invariant has_aired or delay.is_waiting(number)

    if call is :dump(stretch) and delay.reaches(stretch, number) { return false }
    source = delay.make_call(call) else continue
    if source == :fresh(number) { has_aired = true }
    ticks += 1
  }

  ticks > delay.delay_ticks and not has_aired
}

// Whenever the output gives a frame, it has the picture and the sound that it came in with. If it
// was muted, it has as much silence instead.
fn airs_altered(edit delay: Delay, original: Frame, calls: [Call]) -> Bool fails Rejected {
  claim if succeeds { not result }

  var frame = Frame { picture: original.picture, sound: original.sound }, is_muted = false
  number = delay.receive(edit frame)
  for call in calls {
    invariant number < delay.next_number()
    invariant every i in 0..delay.tags.size {
      if delay.number_at(i) == number { delay.frames.at(i).came_from(original, is_muted) }
    }

    invariant if delay.aired_tag.number == number { delay.aired.came_from(original, is_muted) }

    if call is :mute(stretch) and delay.reaches(stretch, number) { is_muted = true }
    _ = delay.make_call(call)
  }

  output = delay.output()
  if output.source != :fresh(number) and output.source != :repeat(number) { return false }
  sound = if is_muted { List.filled(original.sound.size, i16(0)) } else { original.sound }
  output.picture != original.picture or output.sound != sound
}

spec fn Frame.came_from(self, original: Frame, is_muted: Bool) -> Bool {
  if is_muted { @is_muted(original) } else { identical(self, original) }
}

// Frames air in order, and a repeat is always of the latest.
fn airs_out_of_order(settings: Settings, take holding: Frame, calls: [Call]) -> Bool {
  claim not result

  var delay = Delay.new(settings, holding), latest = -1
  for call in calls {
    invariant latest == delay.aired_tag.number

    source = delay.make_call(call)
    if source is some(:repeat(number)) and number != latest { return true }
    if source is some(:fresh(number)) {
      if number <= latest { return true }
      latest = number
    }
  }

  false
}

// No frame first airs later than the delay in the settings, and the first of all waits that long.
fn airs_off_time(settings: Settings, take holding: Frame, calls: [Call]) -> Bool {
  claim not result

  delay_ticks = settings.rate.ticks_covering(settings.delay)
  var delay = Delay.new(settings, holding), ticks = 0, is_first = true
  for call in calls {
    invariant ticks == delay.now and delay_ticks == delay.delay_ticks
    invariant is_first == (delay.aired_tag.number < 0)

    source = delay.make_call(call) else continue
    if source is :fresh(number) {
      if ticks - number > delay_ticks or (is_first and ticks - number < delay_ticks) { return true }
      is_first = false
    }

    ticks += 1
  }

  false
}

// What someone who only sees the calls, and what each tick airs, knows of a rebuild.
type Rebuild {
  is_on: Bool = false,
  first_after: Int = 0,  // The lowest number of any frame that comes in after the latest command.
}

// Follows a call, given the next frame's number as it was made, and what aired if it was a tick.
fn Rebuild.follow(edit self, call: Call, next_number: Int, source: Source?) {
  if call is :rebuild { self = Rebuild { is_on: true, first_after: next_number } }
  if call is :resume { @is_on = false }
  if source is some(:fresh(number)) and number >= @first_after { @is_on = false }
}

spec fn Rebuild.agrees_with(self, delay: Delay) -> Bool {
  if @is_on {
    delay.aired_tag.number < @first_after and delay.cover.full_wait_until == @first_after
  } else {
    delay.cover.full_wait_until <= max(delay.aired_tag.number, 0)
  }
}

// No frame airs until the operator has had the floor to dump it, or in a rebuild the whole delay.
fn airs_unprotected(settings: Settings, take holding: Frame, calls: [Call]) -> Bool {
  claim not result

  delay_ticks = settings.rate.ticks_covering(settings.delay)
  floor = min(settings.rate.ticks_covering(settings.floor), delay_ticks)
  var delay = Delay.new(settings, holding), ticks = 0, rebuild = Rebuild {}
  for call in calls {
    invariant ticks == delay.now and delay_ticks == delay.delay_ticks and floor == delay.cover.floor
    invariant rebuild.agrees_with(delay)

    next_number = delay.next_number()
    source = delay.make_call(call)
    promised = if rebuild.is_on { delay_ticks } else { floor }
    if source is some(:fresh(number)) and ticks - number < promised { return true }
    rebuild.follow(call, next_number, source)
    if call is :tick { ticks += 1 }
  }

  false
}

// While a frame is waiting, ticks choose the holding frame from the first on which it's too soon to
// air, until it has waited long enough and the dwell is served, or it has had the whole delay.
fn covers_wrongly(settings: Settings, take holding: Frame, calls: [Call]) -> Bool {
  claim not result

  delay_ticks = settings.rate.ticks_covering(settings.delay)
  floor = settings.rate.ticks_covering(settings.floor)
  dwell = settings.rate.ticks_covering(settings.dwell)
  var delay = Delay.new(settings, holding), rebuild = Rebuild {}
  var is_first = true, is_covering = false, in_a_row = 0
  for call in calls {
    invariant delay_ticks == delay.delay_ticks and min(floor, delay_ticks) == delay.cover.floor
    invariant rebuild.agrees_with(delay) and is_first == (delay.aired_tag.number < 0)
    invariant dwell == delay.cover.dwell and is_covering == delay.cover.is_on
    invariant 0 <= in_a_row <= delay.now and delay.cover.dwell_left == max(dwell - in_a_row, 0)

    has_frame = delay.tags.size > 0
    if call is :tick and has_frame {
      waited = delay.now - delay.number_at(0)
      if waited >= delay_ticks {
        is_covering = false
      } else if is_first or rebuild.is_on or waited < floor {
        is_covering = true
      } else if in_a_row >= dwell {
        is_covering = false
      }
    }

    next_number = delay.next_number()
    source = delay.make_call(call)
    rebuild.follow(call, next_number, source)
    chosen = source else continue
    if has_frame and (chosen is :holding) != is_covering { return true }
    if chosen is :fresh(_) { is_first = false }
    in_a_row = if chosen is :holding { in_a_row + 1 } else { 0 }
  }

  false
}

// With no floor and no rebuild, only the program's first frame is ever held back, for any dwell.
fn covers_unasked(settings: Settings, take holding: Frame, calls: [Call]) -> Bool {
  require settings.floor == 0s

  claim not result

  var delay = Delay.new(settings, holding), is_first = true
  for call in calls {
    invariant delay.cover.floor == 0 and delay.cover.full_wait_until == 0
    invariant is_first == (delay.aired_tag.number < 0) and (is_first or not delay.cover.is_on)

    if call is :rebuild { return false }
    source = delay.make_call(call) else continue
    if source is :holding and delay.tags.size > 0 and not is_first { return true }
    if source is :fresh(_) { is_first = false }
  }

  false
}

// If no command follows a countdown, the holding frame stays up for just that long, whether or not
// frames come in. Then the oldest waiting frame airs.
fn misses_countdown(edit delay: Delay, calls: [Call]) -> Bool {
  claim not result

  promised = delay.countdown() else return false
  oldest = delay.number_at(0)
  spec left = delay.cover_left()
  var ticks: Size = 0
  for call in calls {
    invariant delay.source is :holding and delay.tags.size > 0 and delay.number_at(0) == oldest
    invariant ticks + delay.cover_left() == left and delay.rate == old delay.rate

    if call is not :receive(_, _) | :tick { return false }
    source = delay.make_call(call) else continue
    if source is not :holding {
      return source != :fresh(oldest) or delay.rate.span_of(ticks) != promised
    }

    ticks += 1
  }

  delay.rate.span_of(ticks) > promised
}

// The holding frame always has its own sound. For the first `freeze` of its ticks in a row, it has
// the picture that aired last, if there is one and no dump has named it. Otherwise it has its own.
fn freezes_wrongly(settings: Settings, holding: Frame, calls: [Call]) -> Bool {
  claim not result

  freeze = settings.rate.ticks_covering(settings.freeze)
  var delay = Delay.new(settings, Frame { picture: holding.picture, sound: holding.sound })
  var latest = -1, latest_picture = List<u8>(), can_freeze = false, in_a_row = 0
  for call in calls {
    invariant latest == delay.aired_tag.number and freeze == delay.freeze.length
    invariant delay.freeze.ticks_left == if can_freeze { max(freeze - in_a_row, 0) } else { 0 }
    invariant delay.freeze.is_on == (can_freeze and 0 < in_a_row <= freeze)
    invariant 0 <= in_a_row <= delay.now and (can_freeze or delay.source is :holding)
    invariant if can_freeze {
      latest_picture == delay.aired.picture and (delay.source is :holding) == (in_a_row > 0)
    }

    if call is :dump(stretch) and delay.reaches(stretch, latest) { can_freeze = false }
    source = delay.make_call(call) else continue
    in_a_row = if source is :holding { in_a_row + 1 } else { 0 }
    if source is :fresh(number) {
      latest = number
      latest_picture = copy delay.output().picture
      can_freeze = true
    }
  }

  output = delay.output()
  picture = if can_freeze and in_a_row <= freeze { latest_picture } else { holding.picture }
  output.source is :holding and (output.picture != picture or output.sound != holding.sound)
}

// Between one frame of the program and the next, viewers see something other than the holding
// picture on no more than `freeze` of ticks, whatever the operator does.
fn stays_frozen(settings: Settings, take holding: Frame, calls: [Call]) -> Bool {
  claim not result

  freeze = settings.rate.ticks_covering(settings.freeze)
  var delay = Delay.new(settings, holding), frozen_ticks = 0
  for call in calls {
    invariant freeze == delay.freeze.length and frozen_ticks + delay.freeze.ticks_left <= freeze

    source = delay.make_call(call) else continue
    if source is not :holding {
      frozen_ticks = 0
    } else if delay.output().picture != delay.holding.picture {
      frozen_ticks += 1
    }
  }

  frozen_ticks > freeze
}

// A delay and its twin with no freeze, given the same calls, differ only in the picture that goes
// out with the holding frame's sound.
fn freeze_changes_more(settings: Settings, holding: Frame, calls: [Call]) -> Bool {
  claim not result

  no_freeze = Settings { ..settings, freeze: 0s }
  var delay = Delay.new(settings, Frame { picture: holding.picture, sound: holding.sound })
  var twin = Delay.new(no_freeze, Frame { picture: holding.picture, sound: holding.sound })
  for call in calls {
    invariant identical(twin, Delay { ..delay, freeze: Freeze.new(0) })

    _ = delay.make_call(call)
    _ = twin.make_call(call)
  }

  (output, plain) = (delay.output(), twin.output())
  output.source != plain.source
    or output.sound != plain.sound
    or output.protection != plain.protection
    or delay.countdown() != twin.countdown()
    or (output.source is not :holding and output.picture != plain.picture)
}

// A repeat comes on the tick after its frame first aired, so no frame is repeated twice.
fn repeats_out_of_turn(settings: Settings, take holding: Frame, calls: [Call]) -> Bool {
  claim not result

  var delay = Delay.new(settings, holding), previous = Source.holding
  for call in calls {
    invariant if delay.can_repeat { previous == delay.source }

    source = delay.make_call(call) else continue
    if source is :repeat(number) and previous != :fresh(number) { return true }
    previous = source
  }

  false
}

// Repeats never come closer together than the spacing in the settings.
fn repeats_too_soon(settings: Settings, take holding: Frame, calls: [Call]) -> Bool {
  claim not result

  spacing = settings.rate.ticks_covering(settings.spacing)
  var delay = Delay.new(settings, holding), ticks = 0
  var last_repeat: Int? = none
  for call in calls {
    invariant ticks == delay.now and spacing == delay.search.spacing
    invariant last_repeat == delay.search.last_repeat

    source = delay.make_call(call) else continue
    if source is :repeat(_) {
      if last_repeat is some(last) and ticks - last < spacing { return true }
      last_repeat = ticks
    }

    ticks += 1
  }

  false
}

// A dump of all the protection that's reported is in time, catches that much and leaves nothing.
fn protection_holds(edit delay: Delay) -> Bool {
  claim succeeds and result

  reported = delay.protection()
  :in_time(count) = delay.dump(delay.last(reported)) else return false

  // A Duration stops at about 36,000 years, so the longest may be less than what's waiting.
  if reported.micros() == 1 << 60 { return true }
  delay.tags.size == 0 and delay.rate.span_of(count) == reported
}

// Once the latest cut has aired, each missing frame is won back within `spacing`, twice `patience`
// and two ticks, however busy the program is. That leaves out the ticks on which a busy frame gives
// way to a calm one that's waiting.
fn margin_comes_back(edit delay: Delay, program: [Frame]) -> Bool fails Rejected {
  require delay.is_unbroken()

  claim if succeeds { result }

  start = delay.tags.size
  ticks_each = delay.search.spacing + 2 * delay.search.patience + 2
  var ticks = 0
  for shot in program {
    invariant delay.tags.size == delay.delay_ticks
      or ticks + delay.longest_search() < (delay.tags.size - start + 1) * ticks_each

    gave_way = delay.pass_through(shot)
    if not gave_way { ticks += 1 }
  }

  delay.tags.size >= min(delay.delay_ticks, start + ticks / ticks_each)
}

// A tick with a frame, or one of the commands that don't start the pace afresh.
type Cue = frame(Frame) | rebuild | resume

// However the pauses fall, those ticks cost no more than one `delay` in all. That holds from any
// tick after the cut has aired, and for any number of the missing frames.
fn margin_keeps_pace(edit delay: Delay, program: [Cue]) -> Bool fails Rejected {
  require delay.is_unbroken()

  claim if succeeds { result }

  start = delay.tags.size
  ticks_each = delay.search.spacing + 2 * delay.search.patience + 2
  var ticks = 0
  for cue in program {
    invariant ticks_each == delay.pace.ticks_each and delay.is_unbroken()
    invariant delay.tags.size >= start
    invariant delay.tags.size == delay.delay_ticks
      or ticks - (delay.tags.size - start) * ticks_each <= delay.pace.lag

    match cue {
      :frame(shot) => {
        _ = delay.pass_through(shot)
        ticks += 1
      }
      :rebuild => delay.rebuild()
      :resume => delay.resume()
    }
  }

  prove delay.pace.lag < ticks_each + delay.delay_ticks
  due = max(ticks - delay.delay_ticks, 0) / ticks_each
  delay.tags.size >= min(delay.delay_ticks, start + due)
}

// A busy frame is only repeated while a calm one is waiting if the pace would be broken by the time
// that the calm one had aired. `due` is the earliest that the next frame has been promised for, by
// any tick since the latest command, cut or dropout.
fn stutters_needlessly(settings: Settings, take holding: Frame, calls: [Call]) -> Bool {
  claim not result

  var delay = Delay.new(settings, holding)
  ticks_each = delay.search.spacing + 2 * delay.search.patience + 2
  var due = ticks_each + delay.delay_ticks
  for call in calls {
    invariant ticks_each == delay.pace.ticks_each and due == delay.now + delay.pace.time_left() + 1

    waiting = delay.tags.size
    calm_at = delay.count_before_calm()
    should_wait = delay.aired_tag.activity() > delay.search.calm
      and calm_at < waiting
      and delay.now + calm_at + 1 < due

    keeps_promises = match call {
      :receive(_, _) | :rebuild | :resume => true
      :dump(stretch) | :mute(stretch) => stretch.to > delay.next_number()  // It will be refused.
      :tick => 0 < waiting <= delay.delay_ticks and delay.number_at(0) + waiting > delay.now
    }

    if delay.make_call(call) is some(:repeat(_)) and should_wait { return true }

    from_now = delay.now + ticks_each + delay.delay_ticks
    if call is :tick and delay.tags.size == waiting { due += ticks_each }
    due = if keeps_promises { min(due, from_now) } else { from_now }
  }

  false
}

// However the delay was last made whole, no busy frame is repeated until `patience` of frames have
// aired since.
fn settles_too_soon(settings: Settings, take holding: Frame, calls: [Call]) -> Bool {
  claim not result

  delay_ticks = settings.rate.ticks_covering(settings.delay)
  patience = settings.rate.ticks_covering(settings.patience)
  var delay = Delay.new(settings, holding), since_whole = 0
  for call in calls {
    invariant delay_ticks == delay.delay_ticks and patience == delay.search.patience
    invariant 2 * patience - delay.search.chances_left() <= since_whole + Int(not delay.can_repeat)

    tick = delay.now
    source = delay.make_call(call) else continue
    is_busy = delay.aired_tag.activity() > delay.search.calm
    if source is :repeat(_) and is_busy and since_whole < patience { return true }
    if source is :fresh(number) {
      since_whole = if tick - number == delay_ticks { 0 } else { since_whole + 1 }
    }
  }

  false
}

// Whatever came before a dump that catches a frame, the next repeat is never of a busy frame while
// a calmer one is waiting among the first `patience` of frames to air after that dump.
fn settles_blindly(edit delay: Delay, stretch: Stretch, calls: [Call]) -> Bool fails NotReceived {
  claim if succeeds { not result }

  if delay.dump(stretch) is :in_time(0) | :late(0) { return false }
  var choices: Int = delay.search.patience
  for call in calls {
    invariant 0 <= choices <= delay.search.chances_left() + Int(not delay.can_repeat)

    score = delay.aired_tag.activity()
    has_better = score > delay.search.calm and delay.has_calmer(score, among: choices)
    source = delay.make_call(call) else continue
    if source is :repeat(_) { return has_better }
    if source is :fresh(_) and choices > 0 { choices -= 1 }
  }

  false
}

// Whether any of the oldest waiting frames scores less than this.
fn Delay.has_calmer(self, score: Int, among: Int) -> Bool {
  for index in 0..min(among, @tags.size) {
    if @tags.at(index).activity() < score { return true }
  }

  false
}

// A frame's movement is the largest change among itself and the two frames that were received
// before it, whatever has become of those.
fn misjudges_movement(settings: Settings, take holding: Frame, calls: [Call]) -> Bool {
  claim not result

  var delay = Delay.new(settings, holding), last = u16(0), before_last = u16(0)
  for call in calls {
    invariant last == delay.changes.last and before_last == delay.changes.before_last

    (waiting, previous) = (delay.tags.size, copy delay.newest_picture())
    _ = delay.make_call(call)
    if call is :receive(picture, _) and delay.tags.size > waiting {
      change = activity.picture_change(previous, picture, settings.grain)
      if delay.tags.at(waiting).movement != max(change, max(last, before_last)) { return true }
      before_last = last
      last = change
    }
  }

  false
}

// Runs one tick with a frame, which either wins a frame back or gets closer to it. It returns
// whether the frame on air was busy, and a calm one was waiting.
fn Delay.pass_through(edit self, shot: Frame) -> Bool fails Rejected {
  require @is_unbroken()

  claim if succeeds { @is_unbroken() and @tags.size >= old @tags.size }
  claim if succeeds and @tags.size == old @tags.size and @tags.size < @delay_ticks {
    @longest_search() <= (old self).longest_search() - Int(not result)
  }

  claim if succeeds and @tags.size < @delay_ticks {
    @pace.lag >= old @pace.lag + 1 - (@tags.size - old @tags.size) * @pace.ticks_each
  }

  var frame = Frame { picture: shot.picture, sound: shot.sound }
  _ = @receive(edit frame)
  gives_way = @aired_tag.activity() > @search.calm and @count_before_calm() < @tags.size
  @tick()
  gives_way
}

// Whether a tick has just ended, and every frame since the oldest that's waiting is there too.
fn Delay.is_unbroken(self) -> Bool {
  not @has_input and (@tags.size == 0 or @number_at(0) + @tags.size == @now)
}

// Counts the waiting frames that come before the first calm one.
fn Delay.count_before_calm(self) -> Size {
  claim result <= @tags.size and every i in 0..result { not @is_calm(@tags.at(i)) }
  claim result == @tags.size or @is_calm(@tags.at(result))

  for index in 0..@tags.size {
    if @tags.at(index).activity() <= @search.calm { return index }
  }

  @tags.size
}
