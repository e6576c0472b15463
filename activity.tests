import random

fn plain_movement(before: [u8], after: [u8]) -> Int {
  var total = 0
  for i in 0..after.size { total += (Int(before[i]) - Int(after[i])).abs() }
  if after.is_empty() { 0 } else { total * 256 / after.size }
}

fn plain_loudness(sound: [i16]) -> Int {
  if sound.is_empty() { 0 } else { sound.sum(sample => Int(sample).abs()) / sound.size }
}

test "both measures agree with plain loops, around the ends of vectors and runs" {
  size = each(0, 1, 31, 32, 33, 1023, 1024, 1025, 5000)
  var rng = random.new(u64(size))
  before = List.filled_by(size, _ => u8(rng.below(256)))
  after = List.filled_by(size, _ => u8(rng.below(256)))
  sound = List.filled_by(size, _ => i16(rng.below(65_536) - 32_768))
  expect movement(before, after) == plain_movement(before, after)
  expect loudness(sound) == plain_loudness(sound)
}

test "stillness and silence score nothing" (picture: List<u8>) {
  expect movement(picture, picture) == 0
  expect loudness(List.filled(picture.size, i16(0))) == 0
}

test "the highest scores don't overflow" {
  expect movement(List.filled(5000, u8(0)), List.filled(5000, u8(255))) == 255 * 256
  expect loudness(List.filled(5000, i16(-32_768))) == 32_768
}

test "the largest picture that's read whole has no sample left out" {
  set_time_limit(120s)
  size = 256 * 1024
  var rng = random.new(1)
  before = List.filled(size, u8(0))
  after = List.filled_by(size, _ => u8(rng.below(256)))
  expect movement(before, after) == plain_movement(before, after)
}

test "a change to the whole of a large picture is measured exactly" {
  expect movement(List.filled(1_000_003, u8(9)), List.filled(1_000_003, u8(6))) == 3 * 256
}

test "a change to a sixteenth of a 1440p picture is seen" {
  // In planar 4:2:2, the first half of the samples are the picture's brightness.
  before = List.filled(2560 * 1440 * 2, u8(0))
  var after = List.filled(before.size, u8(0))
  for row in 400..760 { after[row * 2560 + 800..row * 2560 + 1440].fill(255) }

  exact = 255 * 256 / 32
  expect exact / 2 < movement(before, after) < exact * 2
}

// Whether any run reads part of a block of a picture. Its measures are in samples and rows.
fn is_watched(width: Int, height: Int, left: Int, top: Int, across: Int, down: Int) -> Bool {
  for band in top * band_count / height..=(top + down - 1) * band_count / height {
    (from, to) = run_in_band(width * height, band)
    for row in max(top, from / width)..min(top + down, to / width + 1) {
      if from < row * width + left + across and row * width + left < to { return true }
    }
  }

  false
}

test "no block of an eighth of a picture's width and height goes unwatched" {
  (width, height) = each((1440, 576), (2560, 720), (3840, 1080), (4096, 2048), (7680, 2160))
  for row in 0..=28 {
    for column in 0..=28 {
      left = column * width / 32
      expect is_watched(width, height, left, row * height / 32, width / 8, height / 8)
    }
  }
}
