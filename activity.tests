import random

fn plain_movement(before: [u8], after: [u8]) -> Int {
  var total = 0
  for i in 0..after.size { total += (Int(before[i]) - Int(after[i])).abs() }
  if after.is_empty() { 0 } else { total * 256 / after.size }
}

fn plain_loudness(sound: [i16]) -> Int {
  if sound.is_empty() { 0 } else { sound.sum(sample => Int(sample).abs()) / sound.size }
}

test "both measures agree with plain loops, around the ends of vectors and runs" {
  size = each(0, 1, 31, 32, 33, 1023, 1024, 1025, 5000)
  var rng = random.new(u64(size))
  before = List.filled_by(size, _ => u8(rng.below(256)))
  after = List.filled_by(size, _ => u8(rng.below(256)))
  sound = List.filled_by(size, _ => i16(rng.below(65_536) - 32_768))
  expect movement(before, after) == plain_movement(before, after)
  expect loudness(sound) == plain_loudness(sound)
}

test "stillness and silence score nothing" (picture: List<u8>) {
  expect movement(picture, picture) == 0
  expect loudness(List.filled(picture.size, i16(0))) == 0
}

test "the highest scores don't overflow" {
  expect movement(List.filled(5000, u8(0)), List.filled(5000, u8(255))) == 255 * 256
  expect loudness(List.filled(5000, i16(-32_768))) == 32_768
}
