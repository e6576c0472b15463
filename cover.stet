// Decides how long the holding frame covers for a frame that it's too soon to air.
//
// A cover starts when the oldest waiting frame hasn't waited the `floor`, or in a rebuild the whole
// delay. It ends once that frame has, and the holding frame has been up for the `dwell`.

import ./rate { Ticks }

pub type Cover {
  pub readonly delay_ticks: Size,
  pub readonly floor: Size,  // The fewest ticks that any frame waits.
  pub readonly dwell: Ticks,
  pub readonly is_on: Bool = false,  // Whether a cover has started, and no frame has aired since.
  pub readonly dwell_left: Ticks,    // The dwell, less the holding frame's latest ticks in a row.

  // Every frame waits the whole delay until one with at least this number has aired. At 0 that's
  // just the first, so that a program starts out fully protected. A rebuild moves it on.
  pub readonly full_wait_until: Int = 0,
}

pub fn Cover.new(delay_ticks: Size, floor: Ticks, dwell: Ticks) -> Cover {
  Cover { delay_ticks, floor: min(floor, delay_ticks), dwell, dwell_left: dwell }
}

// Returns how many ticks, starting with this one, have to hold back a frame that has `waited` so
// long. `last_aired` is the number of the frame before it, or -1 if it's the first.
pub fn Cover.ticks_left(self, waited: Size, last_aired: Int) -> Size {
  require waited <= @delay_ticks

  least_wait = if last_aired < @full_wait_until { @delay_ticks } else { @floor }
  too_soon_by = max(least_wait - waited, 0)
  if too_soon_by == 0 and not @is_on { return 0 }

  // The dwell can make a cover longer, but it can't make a frame later than the delay.
  min(max(too_soon_by, @dwell_left), @delay_ticks - waited)
}

// Counts a tick. One that chose the holding frame because nothing was waiting counts toward the
// dwell, but neither starts a cover nor ends one.
pub fn Cover.count_tick(edit self, is_holding: Bool, is_covered: Bool) {
  @is_on = is_holding and (@is_on or is_covered)
  @dwell_left = if is_holding { max(@dwell_left - 1, 0) } else { @dwell }
}

// Starts a rebuild, which lasts until a frame with at least this number has aired.
pub fn Cover.rebuild(edit self, until: Int) { @full_wait_until = until }

pub fn Cover.resume(edit self) { @full_wait_until = 0 }

// Whether nothing has changed but how far a rebuild reaches.
pub spec fn Cover.differs_only_in_rebuild(self, before: Cover) -> Bool {
  identical(self, Cover { ..before, full_wait_until: @full_wait_until })
}
