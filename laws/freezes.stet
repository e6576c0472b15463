// Laws about which picture a freeze shows, for how long, and that it changes nothing else.
part of airdelay

// The holding frame always has its own sound. For the first `freeze` of its ticks in a row, it has
// the picture that aired last, if there is one and no dump has named it. Otherwise it has its own.
fn freezes_wrongly(settings: Settings, holding: Frame, calls: [Call]) -> Bool {
  claim not result

  freeze = settings.rate.ticks_covering(settings.freeze)
  var delay = Delay.new(settings, Frame { picture: holding.picture, sound: holding.sound })
  var latest = -1, latest_picture = List<u8>(), can_freeze = false, in_a_row = 0
  for call in calls {
    invariant latest == delay.aired_tag.number and freeze == delay.freeze.length
    invariant delay.freeze.ticks_left == if can_freeze { max(freeze - in_a_row, 0) } else { 0 }
    invariant delay.freeze.is_on == (can_freeze and 0 < in_a_row <= freeze)
    invariant 0 <= in_a_row <= delay.now and (can_freeze or delay.source is :holding)
    invariant if can_freeze {
      latest_picture == delay.aired.picture and (delay.source is :holding) == (in_a_row > 0)
    }

    if call is :dump(stretch) and delay.reaches(stretch, latest) { can_freeze = false }
    source = delay.make_call(call) else continue
    in_a_row = if source is :holding { in_a_row + 1 } else { 0 }
    if source is :fresh(number) {
      latest = number
      latest_picture = copy delay.output().picture
      can_freeze = true
    }
  }

  output = delay.output()
  picture = if can_freeze and in_a_row <= freeze { latest_picture } else { holding.picture }
  output.source is :holding and (output.picture != picture or output.sound != holding.sound)
}

// Between one frame of the program and the next, viewers see something other than the holding
// picture on no more than `freeze` of ticks, whatever the operator does.
fn stays_frozen(settings: Settings, take holding: Frame, calls: [Call]) -> Bool {
  claim not result

  freeze = settings.rate.ticks_covering(settings.freeze)
  var delay = Delay.new(settings, holding), frozen_ticks = 0
  for call in calls {
    invariant freeze == delay.freeze.length and frozen_ticks + delay.freeze.ticks_left <= freeze

    source = delay.make_call(call) else continue
    if source is not :holding {
      frozen_ticks = 0
    } else if delay.output().picture != delay.holding.picture {
      frozen_ticks += 1
    }
  }

  frozen_ticks > freeze
}

// A delay and its twin with no freeze, given the same calls, differ only in the picture that goes
// out with the holding frame's sound.
fn freeze_changes_more(settings: Settings, holding: Frame, calls: [Call]) -> Bool {
  claim not result

  no_freeze = Settings { ..settings, freeze: 0s }
  var delay = Delay.new(settings, Frame { picture: holding.picture, sound: holding.sound })
  var twin = Delay.new(no_freeze, Frame { picture: holding.picture, sound: holding.sound })
  for call in calls {
    invariant identical(twin, Delay { ..delay, freeze: Freeze.new(0) })

    _ = delay.make_call(call)
    _ = twin.make_call(call)

    // Settling what each chose first shortens the proof.
    prove twin.source == delay.source and identical(twin.search, delay.search)
  }

  (output, plain) = (delay.output(), twin.output())
  output.source != plain.source
    or output.sound != plain.sound
    or output.protection != plain.protection
    or delay.countdown() != twin.countdown()
    or (output.source is not :holding and output.picture != plain.picture)
}
