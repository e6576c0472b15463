// Keeps track of how far a recovery is behind its promised pace.
//
// Each missing frame is due back within `spacing`, twice `patience` and two ticks. Waiting for calm
// frames may put the recovery behind that, by no more than one `delay` in all.

import ./rate { Ticks }

type TicksEach = Int where 2 <= it <= 3 * (1 << 60) + 2

pub type Pace {
  pub readonly ticks_each: TicksEach,  // For each missing frame.
  pub readonly delay_ticks: Size,

  // How many ticks the recovery is behind, counting from whichever tick makes that most.
  pub readonly lag: Size = 0,
}

pub fn Pace.new(spacing: Ticks, patience: Ticks, delay_ticks: Size) -> Pace {
  Pace { ticks_each: spacing + 2 * patience + 2, delay_ticks }
}

// Returns how many ticks can go by without a repeat, before the next frame would be won back more
// than one `delay` behind the pace.
pub fn Pace.time_left(self) -> Int { @ticks_each + @delay_ticks - 1 - @lag }

// Counts a tick that began with so many frames `waiting`, the oldest of which had `waited` so long.
// It wins a frame back if none of them airs.
pub fn Pace.count_tick(edit self, waiting: Size, waited: Size?, wins_frame: Bool) {
  // The pace is only promised while the protection is short, and every frame from the oldest that's
  // waiting to this tick's own is there.
  is_promised = waiting <= @delay_ticks and waited is some(ticks) and waiting == ticks + 1

  if not is_promised {
    @lag = 0
  } else if wins_frame {
    // It's promised afresh from every tick, so getting ahead of it saves nothing up for later.
    @lag = max(@lag + 1 - @ticks_each, 0)
  } else {
    @lag += 1
  }
}

// Forgets any lag, since the pace is only promised from the latest dump or mute.
pub fn Pace.restart(edit self) { @lag = 0 }
