// What the laws about whole sessions share. The laws themselves are in laws/, by subject:
// - commands.stet: what a dump or a mute keeps off the air, and how much can be dumped.
// - spares.stet: what a spare can hold.
// - airing.stet: that every other frame airs, unaltered, in order and on time.
// - covers.stet: the floor, the dwell, rebuilds and the countdown.
// - freezes.stet: which picture is frozen, and for how long.
// - repeats.stet: the spacing, the search's patience, and movement.
// - recovery.stet: the pace at which the protection comes back.
//
// Each law is a function that's named for a failure. It returns whether it saw that failure, and
// claims that it never does. Nothing runs them: they're only there to be proved. Most make any
// calls in any order, and watch what airs. A session can stop after any call, so what a law finds
// at the end of one holds all the way through.
part of airdelay

type Call = receive(List<u8>, List<i16>) | tick | dump(Stretch) | mute(Stretch) | rebuild | resume

// Makes a call, and returns the source of what aired if it was a tick.
fn Delay.make_call(edit self, call: Call) -> Source? {
  // The laws below are quicker to prove from these than from the calls' code.
  claim (result is not none) == (call is :tick) and @now == old @now + Int(call is :tick)
  claim if result is some(:repeat(number)) { old @can_repeat and old @source == :fresh(number) }
  claim if @can_repeat { @source == (result else old @source) }
  claim if @can_repeat and result is none { old @can_repeat }
  claim @freeze.length == old @freeze.length and identical(@holding, old @holding)
  claim if result is some(:fresh(_)) {
    not @aired_tag.needs_wipe
  } else {
    is_named = call is :dump(stretch) and (old self).reaches(stretch, @aired_tag.number)
    @aired_tag.needs_wipe == (old @aired_tag.needs_wipe or is_named)
      and @aired.picture == old @aired.picture
  }

  claim every i in 0..old @tags.size {
    number = (old self).number_at(i)
    @is_waiting(number)
      or result == :fresh(number)
      or (call is :dump(stretch) and (old self).reaches(stretch, number))
  }

  match call {
    :receive(picture, sound) => {
      var frame = Frame { picture, sound }
      _ = @receive(edit frame) catch _ { return none }
    }
    :dump(stretch) => _ = @dump(stretch) catch _ { return none }
    :mute(stretch) => _ = @mute(stretch) catch _ { return none }
    :rebuild => @rebuild()
    :resume => @resume()
    :tick => {
      @tick()
      return @output().source
    }
  }

  none
}

spec fn Delay.is_waiting(self, number: Int) -> Bool {
  any i in 0..@tags.size { @number_at(i) == number }
}

// Whether a command for this stretch would be accepted, and would apply to this frame.
fn Delay.reaches(self, stretch: Stretch, number: Int) -> Bool {
  stretch.to <= @next_number() and stretch.has(number)
}
