// Laws about the pace at which the protection comes back, and what may be repeated to keep it.
part of airdelay

// Once the latest cut has aired, each missing frame is won back within `spacing`, twice `patience`
// and two ticks, however busy the program is. That leaves out the ticks on which a busy frame gives
// way to a calm one that's waiting.
fn recovers_too_slowly(edit delay: Delay, program: [Frame]) -> Bool fails Rejected {
  require delay.is_unbroken()

  claim if succeeds { not result }

  start = delay.tags.size
  ticks_each = delay.search.spacing + 2 * delay.search.patience + 2
  var ticks = 0
  for shot in program {
    invariant delay.tags.size == delay.delay_ticks
      or ticks + delay.longest_search() < (delay.tags.size - start + 1) * ticks_each

    gave_way = delay.pass_through(shot)
    if not gave_way { ticks += 1 }
  }

  delay.tags.size < min(delay.delay_ticks, start + ticks / ticks_each)
}

// A tick with a frame, or one of the commands that don't start the pace afresh.
type Cue = frame(Frame) | rebuild | resume

// However the pauses fall, waiting for calm frames puts the recovery no more than one `delay`
// behind its pace in all. That holds from any tick after the latest cut has aired, and for any
// number of the missing frames.
fn falls_behind_pace(edit delay: Delay, program: [Cue]) -> Bool fails Rejected {
  require delay.is_unbroken()

  claim if succeeds { not result }

  start = delay.tags.size
  ticks_each = delay.search.spacing + 2 * delay.search.patience + 2
  var ticks = 0
  for cue in program {
    invariant delay.tags.size >= start
    invariant delay.tags.size == delay.delay_ticks
      or ticks - (delay.tags.size - start) * ticks_each <= delay.pace.lag

    match cue {
      :frame(shot) => {
        _ = delay.pass_through(shot)
        ticks += 1
      }
      :rebuild => delay.rebuild()
      :resume => delay.resume()
    }
  }

  prove delay.pace.lag < ticks_each + delay.delay_ticks
  due = max(ticks - delay.delay_ticks, 0) / ticks_each
  delay.tags.size < min(delay.delay_ticks, start + due)
}

// Runs one tick with a frame, which either wins a frame back or gets closer to it. It returns
// whether the frame on air was busy, and a calm one was waiting.
fn Delay.pass_through(edit self, shot: Frame) -> Bool fails Rejected {
  require @is_unbroken()

  claim if succeeds { @is_unbroken() and @tags.size >= old @tags.size }
  claim if succeeds and @tags.size == old @tags.size and @tags.size < @delay_ticks {
    @longest_search() <= (old self).longest_search() - Int(not result)
  }

  claim if succeeds and @tags.size < @delay_ticks {
    @pace.lag >= old @pace.lag + 1 - (@tags.size - old @tags.size) * @pace.ticks_each
  }

  var frame = Frame { picture: shot.picture, sound: shot.sound }
  _ = @receive(edit frame)
  gives_way = @aired_tag.activity() > @search.calm and @count_before_calm() < @tags.size
  @tick()
  gives_way
}

// Whether a tick has just ended, and every frame since the oldest that's waiting is there too.
fn Delay.is_unbroken(self) -> Bool {
  not @has_input and (@tags.size == 0 or @number_at(0) + @tags.size == @now)
}

// Counts the waiting frames that come before the first calm one.
fn Delay.count_before_calm(self) -> Size {
  claim result <= @tags.size and every i in 0..result { not @is_calm(@tags.at(i)) }
  claim result == @tags.size or @is_calm(@tags.at(result))

  for index in 0..@tags.size {
    if @tags.at(index).activity() <= @search.calm { return index }
  }

  @tags.size
}

// A busy frame is only repeated while a calm one is waiting if the pace would be broken by the time
// that the calm one had aired. `due` is the earliest that the next frame has been promised for, by
// any tick since the latest command, cut or dropout.
fn stutters_needlessly(settings: Settings, take holding: Frame, calls: [Call]) -> Bool {
  claim not result

  var delay = Delay.new(settings, holding)
  ticks_each = delay.search.spacing + 2 * delay.search.patience + 2
  var due = ticks_each + delay.delay_ticks
  for call in calls {
    invariant ticks_each == delay.pace.ticks_each and due == delay.now + delay.pace.time_left() + 1

    waiting = delay.tags.size
    calm_at = delay.count_before_calm()
    should_wait = delay.aired_tag.activity() > delay.search.calm
      and calm_at < waiting
      and delay.now + calm_at + 1 < due

    keeps_promises = match call {
      :receive(_, _) | :rebuild | :resume => true
      :dump(stretch) | :mute(stretch) => stretch.to > delay.next_number()  // It will be refused.
      :tick => 0 < waiting <= delay.delay_ticks and delay.number_at(0) + waiting > delay.now
    }

    if delay.make_call(call) is some(:repeat(_)) and should_wait { return true }

    from_now = delay.now + ticks_each + delay.delay_ticks
    if call is :tick and delay.tags.size == waiting { due += ticks_each }
    due = if keeps_promises { min(due, from_now) } else { from_now }
  }

  false
}
