// Chooses which frames to repeat while the delay is short, from their activity alone.
//
// A search starts once the spacing since the last repeat has passed. For `patience` frames, only a
// calm one will do. Some programs are never calm, so after that the search settles for the calmest
// that it can find in as many frames again, unless there's time to wait for a calm one that has
// come in by then.

import ./rate { Ticks }

pub type Search {
  pub readonly spacing: Ticks,
  pub readonly patience: Ticks,
  pub readonly calm: Int,                  // The most activity that counts as still and quiet.
  pub readonly last_repeat: Size? = none,  // The tick that it went out on.

  // How many of its chances this search has used up, and the lowest activity that it passed.
  passed: Int = 0,
  lowest_passed: Int = Int.max_value(),
} where 0 <= passed <= 2 * patience

pub fn Search.new(spacing: Ticks, patience: Ticks, calm: Int) -> Search {
  claim result.spacing == spacing and result.patience == patience and result.calm == calm
  claim result.chances_left() == 2 * patience

  Search { spacing, patience, calm }
}

// Offers a frame for a repeat on the tick `now`, and returns whether to repeat it. `upcoming` gives
// the activity of each of the `waiting` frames that will follow it. The search only outlasts its
// patience for a calm frame among the first `time_left` of those.
pub fn Search.offer(
  edit self,
  now: Size,
  activity: Int,
  waiting: Size,
  time_left: Int,
  upcoming: pure fn(Int) -> Int,
) -> Bool {
  // No frame is repeated if that would rule out a calmer one that's in sight.
  spec in_sight = min(waiting, (old self).chances_left())

  claim if result {
    every i in 0..min(in_sight, @spacing) { activity <= upcoming(i) }
  }

  // A busy frame is a last resort, and then it's the calmest that's in sight.
  claim if result and activity > @calm {
    old @passed >= @patience and every i in 0..in_sight { activity <= upcoming(i) }
  }

  spec in_reach = min(waiting, time_left)

  claim if result and activity > @calm {
    every i in 0..in_reach { upcoming(i) > @calm }
  }

  // A calm frame is taken, unless there's a calmer one within the spacing.
  spec is_calmest = every i in 0..min(waiting, old @spacing) { activity <= upcoming(i) }

  claim if (old self).is_rested(now) and activity <= @calm and is_calmest { result }

  // Every search starts with all of its patience, and only outlasts it to reach a calm frame.
  claim if result { @chances_left() == 2 * @patience }
  claim if (old self).is_rested(now) and not result {
    @chances_left() == max((old self).chances_left() - 1, 0)
      and ((old self).chances_left() > 0
        or (activity > @calm and any i in 0..in_reach { upcoming(i) <= @calm }))
  }

  // No patience is spent until the spacing has passed.
  claim if not (old self).is_rested(now) { not result and identical(self, old self) }

  if not @is_rested(now) { return false }

  is_chosen = @is_best_chance(activity, waiting, time_left, upcoming)
  if is_chosen {
    @last_repeat = now
    @restart()
  } else {
    if @chances_left() > 0 { @passed += 1 }
    @lowest_passed = min(@lowest_passed, activity)
  }

  is_chosen
}

// Ends this search, so that the next owes nothing to it. The spacing still holds.
pub fn Search.restart(edit self) {
  self = Search { spacing: @spacing, patience: @patience, calm: @calm, last_repeat: @last_repeat }
}

// Leaves this search at least one `patience` in which to settle on a frame.
pub fn Search.top_up(edit self) { @passed = min(@passed, @patience) }

// Whether a repeat on this tick would keep the spacing.
pub fn Search.is_rested(self, now: Size) -> Bool {
  if @last_repeat is some(last) { now - last >= @spacing } else { true }
}

// Returns how many more frames this search may pass over, unless it's waiting for a calm one.
pub fn Search.chances_left(self) -> Int { 2 * @patience - @passed }

fn Search.is_best_chance(
  self,
  activity: Int,
  waiting: Size,
  time_left: Int,
  upcoming: pure fn(Int) -> Int,
) -> Bool {
  in_sight = min(waiting, @chances_left())

  // A calm frame only gives way to a calmer one within the spacing.
  if activity <= @calm {
    return is_lowest(activity, min(in_sight, @spacing), upcoming)
  }

  if @passed < @patience { return false }

  // A calm frame that will air in time is worth the wait, however little patience is left.
  if @is_any_calm(min(waiting, time_left), upcoming) { return false }

  // After a large dump there's little to look ahead at, so the frames behind have to stand in for
  // the ones that haven't come in.
  is_promising = in_sight == @chances_left() or activity <= @lowest_passed
  is_promising and is_lowest(activity, in_sight, upcoming)
}

fn Search.is_any_calm(self, count: Int, upcoming: pure fn(Int) -> Int) -> Bool {
  for index in 0..count {
    if upcoming(index) <= @calm { return true }
  }

  false
}

fn is_lowest(activity: Int, count: Int, upcoming: pure fn(Int) -> Int) -> Bool {
  for index in 0..count {
    if upcoming(index) < activity { return false }
  }

  true
}

// Whether the search has all its patience, and remembers no frame.
pub spec fn Search.is_unspent(self) -> Bool { @passed == 0 and @lowest_passed == Int.max_value() }
