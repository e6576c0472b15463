import random

fn plain_change(before: [u8], after: [u8], grain: Int) -> Int {
  var total = 0
  for i in 0..after.size {
    total += max((Int(before[i]) - Int(after[i])).abs() - grain, 0)
  }

  if after.is_empty() { 0 } else { total * 256 / after.size }
}

fn plain_loudness(sound: [i16]) -> Int { sound.map(sample => Int(sample).abs()).max() else 0 }

test "both measures agree with plain loops, around the ends of vectors and runs" {
  size = each(0, 1, 31, 32, 33, 1023, 1024, 1025, 5000)
  var rng = random.new(u64(size))
  before = List.filled_by(size, _ => u8(rng.below(256)))
  after = List.filled_by(size, _ => u8(rng.below(256)))
  sound = List.filled_by(size, _ => i16(rng.below(65_536) - 32_768))
  grain = u8(each(0, 4, 200))
  expect picture_change(before, after, grain) == plain_change(before, after, grain)
  expect loudness(sound) == plain_loudness(sound)
}

test "stillness and silence score nothing" (picture: List<u8>) {
  expect picture_change(picture, picture, grain: 0) == 0
  expect loudness(List.filled(picture.size, i16(0))) == 0
}

test "a change only counts by how far it exceeds the grain" {
  (change, grain, score) = each((4, 4, 0), (7, 4, 768), (8, 4, 1024), (4, 0, 1024), (255, 255, 0))
  (low, high) = (List.filled(4, u8(0)), List.filled(4, u8(change)))
  expect picture_change(low, high, u8(grain)) == score
    and picture_change(high, low, u8(grain)) == score
}

test "the grain comes off each sample, and not off their mean" {
  expect picture_change([100, 100, 100, 100], [100, 200, 100, 100], grain: 4) == 6144
  expect picture_change([100, 100, 100, 100], [104, 200, 96, 103], grain: 4) == 6144
}

test "one click sets a sound's loudness, wherever it is" {
  click = each(i16(768), -768, 769, -769, -32_768)
  var sound = List.filled(1920, i16(0))
  sound[each(0, 1, 15, 16, 255, 256, 1000, 1918, 1919)] = click
  expect loudness(sound) == Int(click).abs()
}

expect loudness([]) == 0

test "the highest scores don't overflow" {
  expect picture_change(List.filled(5000, u8(0)), List.filled(5000, u8(255)), grain: 0) == 255 * 256
  expect loudness(List.filled(5000, i16(-32_768))) == 32_768
}

test "the largest picture that's read whole has no sample left out" {
  set_time_limit(120s)
  size = 256 * 1024
  var rng = random.new(1)
  before = List.filled(size, u8(0))
  after = List.filled_by(size, _ => u8(rng.below(256)))
  expect picture_change(before, after, grain: 0) == plain_change(before, after, grain: 0)
}

test "a change to the whole of a large picture is measured exactly" {
  (before, after) = (List.filled(1_000_003, u8(9)), List.filled(1_000_003, u8(6)))
  grain = each(0, 2, 3)
  expect picture_change(before, after, u8(grain)) == (3 - grain) * 256
}

test "a change to a sixteenth of a 1440p picture is seen" {
  // In planar 4:2:2, the first half of the samples are the picture's brightness.
  before = List.filled(2560 * 1440 * 2, u8(0))
  var after = List.filled(before.size, u8(0))
  for row in 400..760 { after[row * 2560 + 800..row * 2560 + 1440].fill(255) }

  exact = 255 * 256 / 32
  expect exact / 2 < picture_change(before, after, grain: 0) < exact * 2
}

// A pixel has `across` samples in the picture's first plane, and `halves` half samples in all.
table Layout | across: Int | halves: Int {
  gray       | 1           | 2
  planar_420 | 1           | 3
  planar_422 | 1           | 4
  planar_444 | 1           | 6
  packed_422 | 2           | 4
  rgb        | 3           | 6
  rgba       | 4           | 8
}

const resolutions = [
  (640, 480),
  (720, 480),
  (720, 486),
  (720, 576),
  (960, 540),
  (1280, 720),
  (1440, 1080),
  (1920, 540),
  (1920, 1080),
  (1920, 1088),
  (2048, 1080),
  (2048, 2048),
  (2560, 1440),
  (3840, 2160),
  (4096, 2160),
  (7680, 4320),
]

// Whether any run reads part of a block of a picture. Its measures are in samples and rows.
fn is_watched(size: Size, width: Int, left: Int, top: Int, across: Int, down: Int) -> Bool {
  for band in top * width * band_count / size..=(top + down - 1) * width * band_count / size {
    (from, to) = run_in_band(size, band)
    for row in max(top, from / width)..min(top + down, to / width + 1) {
      if from < row * width + left + across and row * width + left < to { return true }
    }
  }

  false
}

test "no block of an eighth of a picture's width and height goes unwatched" {
  (pixels, height) = each(resolutions)
  layout = each(Layout.all)
  (size, width) = (pixels * height * layout.halves / 2, pixels * layout.across)
  for row in 0..=28 {
    for column in 0..=28 {
      left = column * width / 32
      expect is_watched(size, width, left, row * height / 32, width / 8, height / 8)
    }
  }
}
