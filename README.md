# airdelay
airdelay is a broadcast safety delay, written as a Stet package for other programs to import. It runs a live program a few seconds late, so that an operator can dump or mute a stretch before it airs. After a dump, it wins the time back by repeating frames where movement and sound are lowest. It can also put up a holding frame, so that the program never airs unprotected, and freeze the picture so that a short gap is hardly seen.

## Terms
- A **frame** is one picture and its sound. The **holding frame** is one that you supply, such as a station's logo, to air when the program can't.
- A **tick** is one step of your station's clock, so at 25 frames a second it lasts 40 ms. At most one frame comes in on each tick, and exactly one goes out.
- The **protection** is how much of the program has come in and is still waiting to air, and so can still be dumped.
- A **dump** throws away a stretch of waiting frames, and a **mute** erases just their sound.
- A **cut** is the place where the program skips because of a dump. A **dropout** is one or more ticks on which no frame came in.
- A **repeat** airs a frame a second time while a new one comes in, which wins back one frame of protection.
- A **search** is how the delay chooses the next repeat. It looks for a **calm** frame, which is still and quiet, and settles for a **busy** one if it has waited too long.
- A **cover** airs the holding frame while the protection builds up behind it.
- A **spare** is the used or blank buffer that you get back in exchange for each frame, to capture the next one into. Buffers are swapped in and out like this so that no picture is copied.

## Running the example
This program delays ten seconds of a show by two seconds, and dumps one second of it on tick 100.

```stet
import studio/airdelay { Delay, Frame, Rate, Settings }

// Stands in for your camera and microphone.
fn capture(edit frame: Frame, level: i16) {
  frame.picture.fill(128)

  // A spare's sound may be any length, so every capture sets its own.
  frame.sound.clear()
  frame.sound.grow_to(1920, level)
}

fn main() {
  settings = Settings { rate: Rate { frames: 25 }, delay: 2s, spacing: 200ms }
  holding = Frame.blank(picture_size: 64 * 36, sound_size: 1920)
  var delay = Delay.new(settings, holding)
  var frame = Frame.blank(picture_size: 64 * 36, sound_size: 1920)

  for now in 0..250 {
    capture(edit frame, level: 0)
    _ = delay.receive(edit frame)  // This leaves a spare in `frame`.

    if now == 100 and delay.dump(delay.last(1s)) is :late(_) { Log.line("some of that aired") }

    delay.tick()
    output = delay.output()  // Air output.picture and output.sound here.
    if now % 50 == 0 {
      Console.print("{output.source}: {output.protection} of protection")
    }
  }
}
```

It's in example/main.stet, and you can run it from this folder:

```sh
stet run example/main.stet
```

It prints what's on air on every 50th tick:

```text
holding: 40ms of protection
fresh(0): 2s of protection
fresh(50): 1s of protection
fresh(120): 1.2s of protection
fresh(160): 1.6s of protection
```

The holding frame airs while the delay fills, and `fresh(0)` is frame 0 airing for the first time. The dump then costs a second of protection, which repeats start to win back once the cut has reached the air.

**Every capture sets its own sound's length.** The package can't know how long the next sound will be, and airs whatever length it's given. A spare's sound comes back with the length of the last frame that was in that buffer, even a dumped or muted one, or with the holding frame's length if the buffer hasn't been used yet.

To use the package in your own project, run `stet add DIR studio/airdelay` there, where DIR is this folder.

For a longer example, demo/main.stet runs a simulated studio through a delay, and draws what airs. Build it with `stet build demo/main.stet -o tmp/demo`, and run `tmp/demo`.

## Calls
The package has no clock of its own. On each of your ticks, `receive` the frame that came in, if there was one, call `tick`, and air the `output`. A frame's number is the tick that it came in on, counted from 0.

| Call | What it does |
|-|-|
| `Delay.new(settings, holding)` | Allocates every buffer: about one frame for each tick of the delay. The holding frame airs until the first frame has had the whole delay, during a cover, and whenever there's nothing else. |
| `receive(edit frame)` | Takes a frame, leaves a spare in its place, and returns its number. It fails if the picture isn't the holding picture's size, or if a frame has already come in on this tick. Sound can be any length. |
| `tick()` | Chooses what goes out: the next frame, a repeat or the holding frame. |
| `output()` | Lends that picture and sound, and gives their `source` and the `protection`. |
| `protection()` | Returns how much of the program is waiting, and so can still be dumped. |
| `last(span)` | Returns the last `span` of the program: all that came in during that time, and if a dropout or a dump has left it short, enough older waiting frames to make it up. For any other, write `Stretch { from, to }` with frame numbers. It leaves out `to`, which has to be one more than the last frame that you mean. |
| `dump(stretch)`, `mute(stretch)` | Skips the stretch's waiting frames, or erases their sound. The result is `:in_time(frames)`, or `:late(frames)` if the output had already reached the stretch. If the stretch runs into the future, they fail and change nothing. |
| `rebuild()` | Wins the whole delay back at once. Every frame must wait the whole `delay`, until one that came in after the latest `rebuild` has aired. So every cut and dropout before that frame is covered. |
| `resume()` | Calls a rebuild off, and otherwise does nothing. The `floor` and the `dwell` still hold, and the program's first frame still waits the whole `delay`. |
| `countdown()` | Returns how many more ticks will choose the holding frame if no command follows, as a time that's rounded down. It's none unless the output's `source` is `:holding` and a frame is waiting. |

## Settings
Each default is in parentheses. Every span, here or in `last`, is rounded up to whole ticks.

| Setting | What it means |
|-|-|
| `rate` | The frame rate. 29.97 is `Rate { frames: 30_000, seconds: 1001 }`. Each of the two is from 1 to 1,000,000. |
| `delay` | How late the program runs when it has all its protection. |
| `spacing` | The least time from one repeat to the next. |
| `calm` (768) | The most that a still, quiet frame's movement and loudness add up to. Movement is described below, and loudness is the sound's peak: the largest magnitude of any of its 16-bit samples, or 0 if it has none. So one click makes a frame loud. Raise `calm` for a noisy room. |
| `grain` (4) | How many levels, from 0 to 255, a sample may change by between frames without counting as movement. So a slow fade can count as still, and a noisier camera needs a higher `grain`. |
| `patience` (3s) | How long to wait for a calm frame, before settling for a busy one in as long again. A calm frame that has already come in is waited for even then, if the pace allows. |
| `floor` (0s) | No frame airs sooner than this after it came in. One that's longer than `delay` counts as `delay`. |
| `dwell` (1s) | The least time that a cover leaves the holding frame up, unless a frame has waited the whole `delay`. |
| `freeze` (0s) | The longest that the picture which aired last stays up in place of the holding picture. |

## How it behaves
**A frame's movement** is the largest change among itself and the two frames that were received before it, if there are any, even dumped ones. Its change is the mean of how far each of the picture's 8-bit samples changes beyond `grain`, in 256ths of a level. So a feed that sends each picture two or three times still counts as moving. But a picture that's sent four times can count as still, and the first two frames after any movement count as moving.

**A cover** starts on any tick when the oldest waiting frame hasn't waited as long as it must: the `floor`, or the whole `delay` in a rebuild. So it falls on the cut or the dropout itself. The holding frame goes out with its own sound, while frames go on coming in. It ends once that frame has waited long enough, and the ticks just before have chosen the holding frame for `dwell` in a row. Ticks with nothing waiting count toward that, but neither start a cover nor end one. A frame that has waited the whole `delay` airs whatever the `dwell`. Repeats then win back the rest.

**A freeze** shows the program's picture that aired last when a tick chooses the holding frame, for a cover or because nothing is waiting. After `freeze` of such ticks in a row, the holding picture goes out until the program is back. Only a tick that airs a frame of the program starts the count afresh. Only the picture changes: the sound is the holding frame's, the `source` is `:holding`, and the tick counts toward the `dwell` and the countdown, and not as a repeat. There's nothing to freeze before the first frame has aired, or from the moment that a late dump names the one that aired last, so then the holding picture goes out.

**The pace of recovery** is `spacing`, twice `patience` and two ticks for each missing frame. Repeats start when the cut reaches the air. Count from any tick after the latest cut or dropout has aired, with a frame on every tick and no more dumps or mutes. From there, n missing frames come back within n times the pace, plus one `delay` in all for waiting for pauses. If a calm frame would air too late for that, a busy one is repeated first. A frame that a cover wins counts toward the pace, and neither `rebuild` nor `resume` starts it afresh.

## Limits
- A delay that's too large for memory can be accepted, and then takes its memory as frames come in. So it can run out partway through a program. Allow one picture and its sound for each tick of the delay: seven seconds of 8K 4:2:2 at 59.94 frames a second need 28 GB.
- `:late` means only that some of the stretch may have aired. If you dump a stretch again after the output has passed it, you get `:late(0)` even though none of it aired.
- After a large dump there's little to look ahead at, so a loud frame can be repeated.
- `receive` wipes a dumped frame before it hands it back as a spare. Wiping an 8K spare can take most of a tick at 59.94 frames a second, or overrun it.
- A feed that keeps losing frames can lose all its protection above the `floor`.
- At the floor, one lost frame can bring up the holding frame for a whole `dwell`.
- A gap that's just longer than `freeze` still shows the holding picture briefly, whatever the `dwell`.

## What's proved
These hold for any frames, any frame rate and any order of calls, with each span rounded up to whole ticks. `stet prove --thorough` checks them. The laws about whole sessions are in laws/, and proved.stet has an index to them.

### Dumps, mutes and protection
- After a dump, `output` never gives a frame of that stretch, and after a mute, whatever it gives of that stretch is silent. That covers repeats, frozen pictures, and a command that lands between `tick` and `output`.
- After a dump, however late, `receive` never hands back a picture or a sound of that stretch as a spare, and after a mute, never a sound. Neither can reach the spare that you already hold, so don't `receive` a frame that you only partly captured.
- The protection that's reported is all that's waiting. `dump(last(protection()))` is in time, catches that much and leaves nothing, for any delay of under 36,000 years.
- `last` reaches just as far back as is said above, and a dump or a mute reports just how many of its stretch's frames were waiting.

### What airs
- Every frame that's received and isn't dumped airs, in order, and no later than `delay` after it came in. The first to air waits just that long.
- A frame airs with the picture and the sound that it came in with, or as much silence if it was muted.
- Each tick's output is the next frame, the latest frame again or the holding frame, whose picture a freeze may replace. With no `floor` and no `rebuild`, a tick chooses the holding frame only if nothing is waiting, or the first frame hasn't had its delay.

### Covers and the countdown
- No frame airs until it has waited the `floor`, or the whole `delay` during a rebuild.
- While a frame is waiting, a tick chooses the holding frame just when the rules for a cover say so, or the first frame hasn't had its delay. Such a tick spends no patience, and doesn't count for the spacing.
- There's a countdown just when the output's `source` is `:holding` and a frame is waiting. If no command follows, that frame airs exactly when the countdown said, whether or not more come in.
- `rebuild` and `resume` leave the output and the waiting frames alone.

### Freezes
- The holding frame always goes out with its own sound. For the first `freeze` of its ticks in a row, it shows the picture that aired last, if there is one and no dump has named it. Otherwise it shows the holding picture, so no command can make a freeze last longer.
- After the same calls, a delay with a `freeze` and one without give the same source, sound, protection and countdown, and the same picture unless the source is `:holding`. So every frame airs on the same tick.

### Spacing and pace
- Repeats never come closer together than the spacing. A frame is repeated at most once, on the tick after it first airs.
- Once the latest cut or dropout has aired, the protection comes back at the pace of recovery, however busy the program is. Only waiting for calm frames puts it behind, and by at most one `delay` in all. That limit holds across a `rebuild` or a `resume` that comes before a tick's frame. The proof needs a frame on every tick, and no more dumps or mutes, so a feed that keeps losing frames can lose all its protection above the `floor`.

### Movement and loudness
- Each frame is scored as it comes in, from its own sound and its movement, which is just the largest change among itself and the two frames that were received before it. A change is measured from the program's picture before it, even if that's dumped later. A frame is calm if its score is at most `calm`, and otherwise busy.
- A frame's loudness is just its peak, so silent channels never make it seem quieter. A waiting frame that's muted has a loudness of 0.
- A picture of any size has a change of 0 if none of its samples changes by more than `grain`. That real movement is noticed is only tested.

### Which frame is repeated
- When a repeat is needed and allowed, a calm frame is repeated unless a calmer one is waiting within the spacing. It's only sure to give way to that one if the search would reach it within twice `patience`.
- A busy frame is repeated only once the search has used up its `patience`. Once a frame has aired after waiting the whole `delay`, however that was won, the next search has all its `patience` and owes nothing to an earlier one. A cover that wins back only part leaves the search as it was.
- After a dump that catches a waiting frame, the search has at least one `patience` left. So the next repeat is never of a busy frame while a calmer one is waiting within the first `patience` of frames to air after that dump. A search with more left goes on as it was, and no other command changes one.
- No busy frame is repeated while a calm one is waiting, unless waiting for it to air would put the recovery more than one `delay` behind its pace.

### Memory and panics
- `receive`, `tick`, `output`, `dump`, `mute`, `rebuild`, `resume` and `countdown` never allocate, so they make no new picture. Nor do they change the picture of a frame that's waiting or on air, or the holding one, and `receive` hands back its spare untouched or wiped.
- No index or sum can fail. The package can still run out of memory, and it can panic if the delay is too long to count in ticks or in a Duration, or after 2^56 ticks. Your own code panics if it makes a negative span, a `Rate` that's out of range, or a `Stretch` that runs backward or starts below 0.

The proofs stop at `output`. Ticking on time is up to you, and no command can take back what you've already sent to air.

## What's only tested
`stet test --thorough --scripts` runs the tests.
- Tests check the size of a frame's change when some sample changes by more than `grain`, and that the other samples then add nothing to it. A picture of over 256 KiB is sampled, so a small movement can be missed. Blocks of an eighth of its width and height are tested to be seen at a grid of positions, at 16 common resolutions in seven layouts. At 8K, one between those positions can be missed.
- Tests check that no picture is copied into a buffer that already exists. A plain model checks what every spare holds, and test/no_copies.stet checks that a `receive`, each kind of tick, a frozen `output`, a `rebuild`, a `resume`, and a dump or a mute, in time or late, typically takes less than half as long as one copy of a 64 MiB picture. It would miss a copy on a rarer path.
- The model checks that a spare is blank or has aired, and how long its sound is.
- Tests check that the example and the demo capture a whole sound into any spare.
- Tests check that repeats land in a program's pauses with the default `calm`, but only on the demo's simulated studio and the shows in tests/repeats.tests.

tests/rules.tests runs generated sessions against that model, at 23.976, 25, 29.97, 59.94 and generated frame rates, with and without covers and freezes, and with spans that aren't whole ticks.

## Speed
bench/main.stet times three minutes at 59.94 frames a second, with 16 channels of sound and a delay of seven seconds. On one x86-64 core, a tick's calls typically take 150 µs for HD and 240 µs for UHD. The slowest tick took 1.4 ms for HD and 5 ms for UHD, and muting all seven seconds takes 2 ms.
