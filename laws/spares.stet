// The law that what's dumped or muted never comes back in a spare.
part of airdelay

// Once a stretch has been dumped, however late, no spare has a picture or a sound that only came in
// during it. Once it has been muted, none has such a sound.
fn comes_back_in_a_spare(
  settings: Settings,
  take holding: Frame,
  cut: Frame,
  stretch: Stretch,
  calls: [Call],
  edit frame: Frame,
) -> Bool fails Rejected {
  claim if succeeds { not result }

  var delay = Delay.new(settings, holding), fate = Fate { stretch }
  for call in calls {
    invariant fate.stretch == stretch and delay.keeps_track_of(cut, fate)

    if call.brings_in(cut) and not stretch.has(delay.now) { return false }
    delay.follow_call(call, cut, edit fate)
  }

  _ = delay.receive(edit frame)
  (fate.is_dumped and cut.has_picture(frame.picture))
    or ((fate.is_dumped or fate.is_muted) and cut.has_sound(frame.sound))
}

// What the operator has done to a stretch so far.
type Fate { stretch: Stretch, is_dumped: Bool = false, is_muted: Bool = false }

// Makes a call, and notes what it does to the stretch.
fn Delay.follow_call(edit self, call: Call, cut: Frame, edit fate: Fate) {
  proved require @keeps_track_of(cut, fate)
  proved require fate.stretch.has(@now) or not call.brings_in(cut)

  claim @keeps_track_of(cut, fate)

  is_accepted = fate.stretch.to <= @next_number()
  _ = @make_call(call)
  if is_accepted and call == :dump(fate.stretch) { fate.is_dumped = true }
  if is_accepted and call == :mute(fate.stretch) { fate.is_muted = true }
}

fn Call.brings_in(self, cut: Frame) -> Bool {
  self is :receive(picture, sound) and (cut.has_picture(picture) or cut.has_sound(sound))
}

// Zeros are no frame's own, since that's what a wiped buffer holds.
fn Frame.has_picture(self, picture: [u8]) -> Bool {
  picture == @picture and @picture.any(sample => sample != 0)
}

fn Frame.has_sound(self, sound: [i16]) -> Bool {
  sound == @sound and @sound.any(sample => sample != 0)
}

spec fn Delay.keeps_track_of(self, cut: Frame, fate: Fate) -> Bool {
  (not (fate.is_dumped or fate.is_muted) or fate.stretch.to <= @next_number())
    and @aired_tag.accounts_for(@aired, cut, fate)
    and every i in 0..@tags.capacity() { @tags.slot(i).accounts_for(@frames.slot(i), cut, fate) }
}

// A buffer that has any of `cut` is tagged as part of the stretch, and has shared its fate.
spec fn Tag.accounts_for(self, frame: Frame, cut: Frame, fate: Fate) -> Bool {
  is_tagged = fate.stretch.has(@number) and (@needs_wipe or not fate.is_dumped)
  (is_tagged or not cut.has_picture(frame.picture))
    and ((is_tagged and not fate.is_muted) or not cut.has_sound(frame.sound))
}
