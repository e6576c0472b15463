// Measures how much a repeat of a frame would be noticed. The two measures are scaled so that they
// can be added: a quiet room scores some hundreds, and a pan or a voice scores thousands.

// Sums are taken a run at a time, so that they fit in narrow vector lanes.
const run_size = 256

// Reading the whole of a large picture would cost as much as copying it. So it's cut into this many
// bands, and one run of each is read.
const band_count = 1024

// How much the picture changed on the last two frames that came in, even if they've been dumped.
pub data RecentChanges { last: u16 = 0, before_last: u16 = 0 }

// Notes the next frame's change, and returns its movement, which is the largest of the three. Some
// feeds send each picture two or three times, so one that hasn't changed may not be still.
pub fn RecentChanges.note(edit self, change: u16) -> u16 {
  movement = max(change, max(@last, @before_last))
  @before_last = @last
  @last = change
  movement
}

// Returns the mean of how far each sample's change exceeds `grain`, in 256ths of a level. It's
// exact for pictures of up to 256 KiB, and an estimate for larger ones.
pub simd fn picture_change(before: [u8], after: [u8], grain: u8) -> u16 {
  require before.size == after.size

  // At any size, changes within the grain are never movement.
  spec is_still = every i in 0..after.size { (Int(before[i]) - after[i]).abs() <= grain }

  claim if is_still { result == 0 }

  if after.is_empty() { return 0 }
  var total = 0, count = 0
  for band in 0..band_count {
    invariant 0 <= total <= 255 * count

    (from, to) = run_in_band(after.size, band)
    total += excess_change(before[from..to], after[from..to], grain)
    count += to - from
  }

  u16(total * 256 / count)
}

inline fn run_in_band(picture_size: Size, band: Int) -> (Int, Int) {
  require 0 <= band < band_count

  start = picture_size * band / band_count
  end = picture_size * (band + 1) / band_count
  if end - start <= run_size { return (start, end) }

  // Whatever fixed step the offsets took, the runs would line up in stripes at some picture's
  // width, and miss all that's between. Squares modulo a prime have no such step.
  from = start + (end - start - run_size) * (band * band * 157 % 1031) / 1031
  (from, from + run_size)
}

// Returns the largest magnitude of any of a sound's samples, or 0 if it has none.
pub simd fn loudness(sound: [i16]) -> u16 {
  // However much of a sound is silent, it's as loud as its loudest sample, and no louder.
  claim every sample in sound { Int(sample).abs() <= result }
  claim result == 0 or any sample in sound { Int(sample).abs() == result }

  var peak: u16 = 0
  for sample in sound { peak = max(peak, sample.abs()) }
  peak
}

inline fn excess_change(before: [u8], after: [u8], grain: u8) -> u16 {
  require before.size == after.size, after.size <= run_size

  claim result <= 255 * after.size

  var total: u16 = 0
  for i in 0..after.size {
    change = max(before[i], after[i]) - min(before[i], after[i])
    total += change.saturating_sub(grain)
  }

  total
}
