// Decides when the picture that aired last stands in for the holding picture.

import ./rate { Ticks }

pub type Freeze {
  pub readonly length: Ticks,
  pub readonly is_on: Bool = false,  // Whether the picture is frozen now.

  // For how many more ticks it may be. There are none until a frame has aired.
  pub readonly ticks_left: Ticks = 0,
} where ticks_left <= length

pub fn Freeze.new(length: Ticks) -> Freeze { Freeze { length } }

// Counts a tick, which chose either the holding frame or a frame of the program.
pub fn Freeze.count_tick(edit self, is_holding: Bool) {
  @is_on = is_holding and @ticks_left > 0
  if @is_on { @ticks_left -= 1 }
  if not is_holding { @ticks_left = @length }
}

// Ends any freeze, and rules out another until the next frame airs.
pub fn Freeze.forbid(edit self) { self = Freeze.new(@length) }
