type Length = Int where 0 <= it <= 10_000

fn sound_captured_over(take sound: List<i16>) -> List<i16> {
  var studio = Studio.new(), spare = Frame { picture: [], sound }
  studio.capture(0, edit spare)
  spare.sound
}

test "a capture makes the same sound, whatever the spare had" (length: Length, stale: i16) {
  sound = sound_captured_over(List.filled(length, stale))
  expect sound.size == 1920 and sound == sound_captured_over(blank_frame().sound)
}
