// Laws about what a dump or a mute keeps off the air, and how much can be dumped.
part of airdelay

// Once a stretch has been dumped, the output never gives any of it, whenever it's read. A freeze
// isn't labeled with its frame, so the source alone doesn't show that.
fn airs_after_dump(edit delay: Delay, stretch: Stretch, calls: [Call]) -> Bool fails NotReceived {
  claim if succeeds { not result }

  _ = delay.dump(stretch)
  for call in calls {
    invariant stretch.to <= delay.next_number()
    invariant every i in 0..delay.tags.size { not stretch.has(delay.number_at(i)) }

    // A dumped frame that was on air stays withdrawn until the next takes its place.
    invariant if stretch.has(delay.aired_tag.number) {
      delay.source is :holding and not delay.freeze.is_on and delay.freeze.ticks_left == 0
    }

    _ = delay.make_call(call)
  }

  output = delay.output()
  output.is_from(stretch)
    or (stretch.has(delay.aired_tag.number) and output.picture != delay.holding.picture)
}

// Once a stretch has been muted, whatever the output gives of it is silent, whenever it's read.
fn sounds_after_mute(edit delay: Delay, stretch: Stretch, calls: [Call]) -> Bool fails NotReceived {
  claim if succeeds { not result }

  _ = delay.mute(stretch)
  for call in calls {
    invariant stretch.to <= delay.next_number()
    invariant every i in 0..delay.tags.size {
      if stretch.has(delay.number_at(i)) { delay.frames.at(i).is_silent() }
    }

    invariant if stretch.has(delay.aired_tag.number) { delay.aired.is_silent() }

    _ = delay.make_call(call)
  }

  delay.output().is_from(stretch) and delay.output().sound.any(sample => sample != 0)
}

fn Output.is_from(self, stretch: Stretch) -> Bool {
  @source is :fresh(number) | :repeat(number) and stretch.has(number)
}

// A dump of all the protection that's reported is in time, catches that much and leaves nothing.
fn misreports_protection(edit delay: Delay) -> Bool {
  claim succeeds and not result

  reported = delay.protection()

  // Rounding down to a span, and then up to ticks, loses none. Saying so shortens the proof.
  prove reported.micros() == 1 << 60 or delay.rate.ticks_covering(reported) == delay.tags.size
  prove delay.rate.ticks_covering(reported) <= delay.tags.size

  :in_time(count) = delay.dump(delay.last(reported)) else return true

  // A Duration stops at about 36,000 years, so the longest may be less than what's waiting.
  if reported.micros() == 1 << 60 { return false }
  delay.tags.size != 0 or delay.rate.span_of(count) != reported
}
