// Laws about covers, rebuilds and the countdown.
part of airdelay

// What someone who only sees the calls, and what each tick airs, knows of a rebuild.
type Rebuild {
  is_on: Bool = false,
  first_after: Int = 0,  // The lowest number of any frame that comes in after the latest command.
}

// Follows a call, given the next frame's number as it was made, and what aired if it was a tick.
fn Rebuild.follow(edit self, call: Call, next_number: Int, source: Source?) {
  if call is :rebuild { self = Rebuild { is_on: true, first_after: next_number } }
  if call is :resume { @is_on = false }
  if source is some(:fresh(number)) and number >= @first_after { @is_on = false }
}

spec fn Rebuild.agrees_with(self, delay: Delay) -> Bool {
  if @is_on {
    delay.aired_tag.number < @first_after and delay.cover.full_wait_until == @first_after
  } else {
    delay.cover.full_wait_until <= max(delay.aired_tag.number, 0)
  }
}

// No frame airs until the operator has had the floor to dump it, or in a rebuild the whole delay.
fn airs_unprotected(settings: Settings, take holding: Frame, calls: [Call]) -> Bool {
  claim not result

  delay_ticks = settings.rate.ticks_covering(settings.delay)
  floor = min(settings.rate.ticks_covering(settings.floor), delay_ticks)
  var delay = Delay.new(settings, holding), ticks = 0, rebuild = Rebuild {}
  for call in calls {
    invariant ticks == delay.now and delay_ticks == delay.delay_ticks and floor == delay.cover.floor
    invariant rebuild.agrees_with(delay)

    next_number = delay.next_number()
    source = delay.make_call(call)
    promised = if rebuild.is_on { delay_ticks } else { floor }
    if source is some(:fresh(number)) and ticks - number < promised { return true }
    rebuild.follow(call, next_number, source)
    if call is :tick { ticks += 1 }
  }

  false
}

// While a frame is waiting, ticks choose the holding frame from the first on which it's too soon to
// air, until it has waited long enough and the dwell is served, or it has had the whole delay.
fn covers_wrongly(settings: Settings, take holding: Frame, calls: [Call]) -> Bool {
  claim not result

  delay_ticks = settings.rate.ticks_covering(settings.delay)
  floor = settings.rate.ticks_covering(settings.floor)
  dwell = settings.rate.ticks_covering(settings.dwell)
  var delay = Delay.new(settings, holding), rebuild = Rebuild {}
  var is_first = true, is_covering = false, in_a_row = 0
  for call in calls {
    invariant delay_ticks == delay.delay_ticks and min(floor, delay_ticks) == delay.cover.floor
    invariant rebuild.agrees_with(delay) and is_first == (delay.aired_tag.number < 0)
    invariant dwell == delay.cover.dwell and is_covering == delay.cover.is_on
    invariant 0 <= in_a_row <= delay.now and delay.cover.dwell_left == max(dwell - in_a_row, 0)

    has_frame = delay.tags.size > 0
    if call is :tick and has_frame {
      waited = delay.now - delay.number_at(0)
      if waited >= delay_ticks {
        is_covering = false
      } else if is_first or rebuild.is_on or waited < floor {
        is_covering = true
      } else if in_a_row >= dwell {
        is_covering = false
      }
    }

    next_number = delay.next_number()
    source = delay.make_call(call)
    rebuild.follow(call, next_number, source)
    chosen = source else continue
    if has_frame and (chosen is :holding) != is_covering { return true }
    if chosen is :fresh(_) { is_first = false }
    in_a_row = if chosen is :holding { in_a_row + 1 } else { 0 }
  }

  false
}

// With no floor and no rebuild, only the program's first frame is ever held back, for any dwell.
fn covers_unasked(settings: Settings, take holding: Frame, calls: [Call]) -> Bool {
  require settings.floor == 0s

  claim not result

  var delay = Delay.new(settings, holding), is_first = true
  for call in calls {
    invariant delay.cover.floor == 0 and delay.cover.full_wait_until == 0
    invariant is_first == (delay.aired_tag.number < 0) and (is_first or not delay.cover.is_on)

    if call is :rebuild { return false }
    source = delay.make_call(call) else continue
    if source is :holding and delay.tags.size > 0 and not is_first { return true }
    if source is :fresh(_) { is_first = false }
  }

  false
}

// If no command follows a countdown, the holding frame stays up for just that long, whether or not
// frames come in. Then the oldest waiting frame airs.
fn misses_countdown(edit delay: Delay, calls: [Call]) -> Bool {
  claim not result

  promised = delay.countdown() else return false
  oldest = delay.number_at(0)
  spec left = delay.cover_left()
  var ticks: Size = 0
  for call in calls {
    invariant delay.source is :holding and delay.tags.size > 0 and delay.number_at(0) == oldest
    invariant ticks + delay.cover_left() == left and delay.rate == old delay.rate

    if call is not :receive(_, _) | :tick { return false }
    source = delay.make_call(call) else continue
    if source is not :holding {
      return source != :fresh(oldest) or delay.rate.span_of(ticks) != promised
    }

    ticks += 1
  }

  delay.rate.span_of(ticks) > promised
}
