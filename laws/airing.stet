// Laws that every frame which isn't dumped airs: unaltered, in order and on time.
part of airdelay

// A frame that isn't dumped has aired by the time that the delay has passed.
fn fails_to_air(edit delay: Delay, edit frame: Frame, calls: [Call]) -> Bool fails Rejected {
  claim if succeeds { not result }

  number = delay.receive(edit frame)
  var ticks = 0, has_aired = false
  for call in calls {
    invariant ticks == delay.now - number
    invariant has_aired or delay.is_waiting(number)

    if call is :dump(stretch) and delay.reaches(stretch, number) { return false }
    source = delay.make_call(call) else continue
    if source == :fresh(number) { has_aired = true }
    ticks += 1
  }

  ticks > delay.delay_ticks and not has_aired
}

// Whenever the output gives a frame, it has the picture and the sound that it came in with. If it
// was muted, it has as much silence instead.
fn airs_altered(edit delay: Delay, original: Frame, calls: [Call]) -> Bool fails Rejected {
  claim if succeeds { not result }

  var frame = Frame { picture: original.picture, sound: original.sound }, is_muted = false
  number = delay.receive(edit frame)
  for call in calls {
    invariant number < delay.next_number()
    invariant every i in 0..delay.tags.size {
      if delay.number_at(i) == number { delay.frames.at(i).came_from(original, is_muted) }
    }

    invariant if delay.aired_tag.number == number { delay.aired.came_from(original, is_muted) }

    if call is :mute(stretch) and delay.reaches(stretch, number) { is_muted = true }
    _ = delay.make_call(call)
  }

  output = delay.output()
  if output.source != :fresh(number) and output.source != :repeat(number) { return false }
  sound = if is_muted { List.filled(original.sound.size, i16(0)) } else { original.sound }
  output.picture != original.picture or output.sound != sound
}

spec fn Frame.came_from(self, original: Frame, is_muted: Bool) -> Bool {
  if is_muted { @is_muted(original) } else { identical(self, original) }
}

// Frames air in order, and a repeat is always of the latest.
fn airs_out_of_order(settings: Settings, take holding: Frame, calls: [Call]) -> Bool {
  claim not result

  var delay = Delay.new(settings, holding), latest = -1
  for call in calls {
    invariant latest == delay.aired_tag.number

    source = delay.make_call(call)
    if source is some(:repeat(number)) and number != latest { return true }
    if source is some(:fresh(number)) {
      if number <= latest { return true }
      latest = number
    }
  }

  false
}

// No frame first airs later than the delay in the settings, and the first of all waits that long.
fn airs_off_time(settings: Settings, take holding: Frame, calls: [Call]) -> Bool {
  claim not result

  delay_ticks = settings.rate.ticks_covering(settings.delay)
  var delay = Delay.new(settings, holding), ticks = 0, is_first = true
  for call in calls {
    invariant ticks == delay.now and delay_ticks == delay.delay_ticks
    invariant is_first == (delay.aired_tag.number < 0)

    source = delay.make_call(call) else continue
    if source is :fresh(number) {
      if ticks - number > delay_ticks or (is_first and ticks - number < delay_ticks) { return true }
      is_first = false
    }

    ticks += 1
  }

  false
}
