// Measures how much a repeat of a frame would be noticed. The two measures are scaled so that they
// can be added: a camera's noise and a quiet room score some hundreds, and a pan or a voice scores
// thousands.

// Sums are taken a run at a time, so that they fit in narrow vector lanes.
const run_size = 1024

// Returns the mean difference between two pictures' samples, in 256ths of a level.
pub simd fn movement(before: [u8], after: [u8]) -> Int {
  require before.size == after.size

  if after.is_empty() { return 0 }
  var total = 0
  for start in 0..after.size by run_size {
    end = min(start + run_size, after.size)
    total += difference(before[start..end], after[start..end])
  }

  total * 256 / after.size
}

// Returns the mean magnitude of a sound's samples.
pub simd fn loudness(sound: [i16]) -> Int {
  if sound.is_empty() { return 0 }
  var total = 0
  for start in 0..sound.size by run_size {
    total += magnitude(sound[start..min(start + run_size, sound.size)])
  }

  total / sound.size
}

inline fn difference(before: [u8], after: [u8]) -> u32 {
  require before.size == after.size, after.size <= run_size

  var total: u32 = 0
  for i in 0..after.size { total += u32((i32(before[i]) - i32(after[i])).abs()) }
  total
}

inline fn magnitude(sound: [i16]) -> u32 {
  require sound.size <= run_size

  var total: u32 = 0
  for sample in sound { total += sample.abs() }
  total
}
