// A simulated studio. A presenter paces and talks in front of a noisy camera, and pauses now and
// then.
import airdelay { Frame }
import random

pub const frames_per_second = 25

const width = 64
const height = 36
const presenter_width = 12
const samples_per_frame = 48_000 / frames_per_second

pub type Studio { noise: random.Rng = random.new(1), strides: Int = 0 }

pub fn Studio.new() -> Studio { Studio {} }

pub fn blank_frame() -> Frame { Frame.blank(width * height, samples_per_frame) }

// The pauses come every three seconds, and vary in length.
pub fn is_pause(number: Int) -> Bool { number % 75 >= 50 - number / 75 % 3 * 12 }

// Draws and records the frame with this number, over whatever the buffers held.
pub fn Studio.capture(edit self, number: Int, edit frame: Frame) {
  if not is_pause(number) { @strides += 1 }
  room = width - presenter_width
  left = (@strides % (2 * room) - room).abs()
  for at in 0..frame.picture.size {
    shade = if left <= at % width < left + presenter_width { 200 } else { 40 }
    frame.picture[at] = u8(shade + @noise.below(3))
  }

  volume = if is_pause(number) { 100 } else { 6000 }
  frame.sound.clear()
  for _ in 0..samples_per_frame { frame.sound.push(i16(@noise.below(2 * volume) - volume)) }
}
