// Laws about when a repeat may come, and how its frame is chosen.
part of airdelay

// A repeat comes on the tick after its frame first aired, so no frame is repeated twice.
fn repeats_out_of_turn(settings: Settings, take holding: Frame, calls: [Call]) -> Bool {
  claim not result

  var delay = Delay.new(settings, holding), previous = Source.holding
  for call in calls {
    invariant if delay.can_repeat { previous == delay.source }

    source = delay.make_call(call) else continue
    if source is :repeat(number) and previous != :fresh(number) { return true }
    previous = source
  }

  false
}

// Repeats never come closer together than the spacing in the settings.
fn repeats_too_soon(settings: Settings, take holding: Frame, calls: [Call]) -> Bool {
  claim not result

  spacing = settings.rate.ticks_covering(settings.spacing)
  var delay = Delay.new(settings, holding), ticks = 0
  var last_repeat: Int? = none
  for call in calls {
    invariant ticks == delay.now and spacing == delay.search.spacing
    invariant last_repeat == delay.search.last_repeat

    source = delay.make_call(call) else continue
    if source is :repeat(_) {
      if last_repeat is some(last) and ticks - last < spacing { return true }
      last_repeat = ticks
    }

    ticks += 1
  }

  false
}

// However the delay was last made whole, no busy frame is repeated until `patience` of frames have
// aired since.
fn settles_too_soon(settings: Settings, take holding: Frame, calls: [Call]) -> Bool {
  claim not result

  delay_ticks = settings.rate.ticks_covering(settings.delay)
  patience = settings.rate.ticks_covering(settings.patience)
  var delay = Delay.new(settings, holding), since_whole = 0
  for call in calls {
    invariant delay_ticks == delay.delay_ticks and patience == delay.search.patience
    invariant 2 * patience - delay.search.chances_left() <= since_whole + Int(not delay.can_repeat)

    tick = delay.now
    source = delay.make_call(call) else continue
    is_busy = delay.aired_tag.activity() > delay.search.calm
    if source is :repeat(_) and is_busy and since_whole < patience { return true }
    if source is :fresh(number) {
      since_whole = if tick - number == delay_ticks { 0 } else { since_whole + 1 }
    }
  }

  false
}

// Whatever came before a dump that catches a frame, the next repeat is never of a busy frame while
// a calmer one is waiting among the first `patience` of frames to air after that dump.
fn settles_blindly(edit delay: Delay, stretch: Stretch, calls: [Call]) -> Bool fails NotReceived {
  claim if succeeds { not result }

  if delay.dump(stretch) is :in_time(0) | :late(0) { return false }
  var choices: Int = delay.search.patience
  for call in calls {
    invariant 0 <= choices <= delay.search.chances_left() + Int(not delay.can_repeat)

    score = delay.aired_tag.activity()
    has_better = score > delay.search.calm and delay.has_calmer(score, among: choices)
    source = delay.make_call(call) else continue
    if source is :repeat(_) { return has_better }
    if source is :fresh(_) and choices > 0 { choices -= 1 }
  }

  false
}

// Whether any of the oldest waiting frames scores less than this.
fn Delay.has_calmer(self, score: Int, among: Int) -> Bool {
  for index in 0..min(among, @tags.size) {
    if @tags.at(index).activity() < score { return true }
  }

  false
}

// A frame's movement is the largest change among itself and the two frames that were received
// before it, whatever has become of those.
fn misjudges_movement(settings: Settings, take holding: Frame, calls: [Call]) -> Bool {
  claim not result

  var delay = Delay.new(settings, holding), last = u16(0), before_last = u16(0)
  for call in calls {
    invariant last == delay.changes.last and before_last == delay.changes.before_last

    (waiting, previous) = (delay.tags.size, copy delay.newest_picture())
    _ = delay.make_call(call)
    if call is :receive(picture, _) and delay.tags.size > waiting {
      change = activity.picture_change(previous, picture, settings.grain)
      if delay.tags.at(waiting).movement != max(change, max(last, before_last)) { return true }
      before_last = last
      last = change
    }
  }

  false
}
