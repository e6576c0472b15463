# airdelay
A broadcast safety delay, as a Stet package. It runs a live program a few seconds late, so that an operator can dump or mute a stretch before it airs. After a dump, it wins the time back by repeating frames where movement and sound are lowest. Frames and their audio wait in a ring of buffers that are swapped in and out, so no picture is copied.

Add it with `stet add DIR studio/airdelay`, where DIR is this folder.

```stet
import studio/airdelay { Delay, Frame, Rate, Settings }

fn main() {
  settings = Settings { rate: Rate { frames: 25 }, delay: 2s, spacing: 200ms }
  holding = Frame.blank(picture_size: 64 * 36, sound_size: 1920)
  var delay = Delay.new(settings, holding)
  var frame = Frame.blank(picture_size: 64 * 36, sound_size: 1920)

  for now in 0..250 {
    frame.picture.fill(128)  // Capture all of the picture and the sound here.
    frame.sound.fill(0)
    _ = delay.receive(edit frame)  // This leaves a spare in `frame`.

    if now == 100 and delay.dump(delay.last(1s)) is :late(_) { Log.line("some of that aired") }

    delay.tick()
    output = delay.output()  // Air output.picture and output.sound here.
    if now % 50 == 0 { Console.print("{output.source}: {output.protection} of protection") }
  }
}
```

demo/main.stet runs a simulated studio through a delay, and draws what airs. Build it with `stet build demo/main.stet -o tmp/demo`, and run `tmp/demo`.

## Calls
The package has no clock of its own. On each of your ticks, `receive` the frame that came in, if there was one, call `tick`, and air the `output`. A frame's number is the tick that it came in on, counted from 0.

| Call | What it does |
|-|-|
| `Delay.new(settings, holding)` | Allocates every buffer: about one frame for each tick of the delay. The holding frame airs until the first frame has had the whole delay, and whenever there's nothing else. |
| `receive(edit frame)` | Takes a frame, leaves a spare in its place, and returns its number. It fails if the picture isn't the holding picture's size, or if a frame has already come in on this tick. Sound can be any length. |
| `tick()` | Chooses what goes out: the next frame, a repeat or the holding frame. |
| `output()` | Lends that picture and sound, and gives their `source` and the `protection`. |
| `protection()` | Returns how much of the program is waiting, and so can still be dumped. |
| `last(span)` | Returns the last `span` of the program: all that came in during that time, and if a dropout or a dump has left it short, enough older waiting frames to make it up. For any other, write `Stretch { from, to }` with frame numbers. It leaves out `to`, which has to be one more than the last frame that you mean. |
| `dump(stretch)`, `mute(stretch)` | Skips the stretch's waiting frames, or erases their sound. The result is `:in_time(frames)`, or `:late(frames)` if the output had already reached the stretch. If the stretch runs into the future, they fail and change nothing. |

| Setting | What it means |
|-|-|
| `rate` | The frame rate. 29.97 is `Rate { frames: 30_000, seconds: 1001 }`. Each of the two is from 1 to 1,000,000. |
| `delay` | How late the program runs when its margin is full. |
| `spacing` | The least time from one repeat to the next. |
| `calm` (768) | The most that a still, quiet frame's movement and loudness add up to. Movement is the mean of how far each of the picture's 8-bit samples changes beyond `grain`, in 256ths of a level, and loudness is the sound's peak: the largest magnitude of any of its 16-bit samples, or 0 if it has none. So one click makes a frame loud. Raise `calm` for a noisy room. |
| `grain` (4) | How many levels, from 0 to 255, a sample may change by between frames without counting as movement. So a slow fade can count as still, and a noisier camera needs a higher `grain`. |
| `patience` (3s) | How long to wait for a calm frame, before settling for a busy one in as long again. A calm frame that has already come in is waited for even then, if the pace allows. |

**The pace of recovery** is `spacing`, twice `patience` and two ticks for each missing frame. Repeats start when the cut reaches the air. Count from any tick after the latest cut or dropout has aired, with a frame on every tick and no more dumps or mutes. From there, n missing frames come back within n times the pace, plus one `delay` in all for waiting for pauses. If a calm frame would air too late for that, a busy one is repeated first.

## What's proved
These hold for any frames, any frame rate and any order of calls, with each span rounded up to whole ticks. proved.stet has the laws about whole sessions.
- After a dump, `output` never gives a frame of that stretch, and after a mute, whatever it gives of that stretch is silent. That covers repeats, and a command that lands between `tick` and `output`.
- After a dump, however late, `receive` never hands back a picture or a sound of that stretch as a spare, and after a mute, never a sound. Neither can reach the spare that you already hold, so don't `receive` a frame that you only partly captured.
- Every frame that's received and isn't dumped airs, in order, and no later than `delay` after it came in. The first to air waits just that long.
- A frame airs with the picture and the sound that it came in with, or as much silence if it was muted.
- Each tick's output is the next frame, the latest frame again or the holding frame. A tick chooses the holding frame only if nothing is waiting, or the first frame hasn't had its delay.
- Repeats never come closer together than the spacing. A frame is repeated at most once, on the tick after it first airs.
- The protection that's reported is all that's waiting. `dump(last(protection()))` is in time, catches that much and leaves nothing, for any delay of under 36,000 years.
- `last` reaches just as far back as is said above, and a dump or a mute reports just how many of its stretch's frames were waiting.
- From any tick after the latest cut or dropout has aired, the margin comes back at the pace of recovery, and at most one `delay` behind it, however busy the program is and however its pauses fall. Only waiting for a calm frame puts it behind. That needs a frame on every tick, and no more commands.
- Each frame is scored as it comes in, from its own sound and the program's picture before it, even if that's dumped later. Going by those scores, the search for a repeat never picks a frame if a calmer one is waiting within both the spacing and what's left of twice `patience`. It picks a calm frame if no calmer one is waiting within the spacing. It picks a busy frame only once its patience has run out, and never while a calm one is waiting, unless waiting until that had aired would put the recovery more than one `delay` behind its pace.
- A frame's loudness is just its peak, so silent channels never make it seem quieter. A waiting frame that's muted has a loudness of 0.
- A picture of any size has no movement if none of its samples changes by more than `grain`.
- `receive`, `tick`, `output`, `dump` and `mute` never allocate, so they make no new picture. Nor do they change the picture of a frame that's waiting or on air, or the holding one, and `receive` hands back its spare untouched or wiped.
- No index or sum can fail. It can still panic if the delay is too long to fit in memory or in a Duration, or after 2^56 ticks. Your own code panics if it makes a negative span, a `Rate` that's out of range, or a `Stretch` that runs backward or starts below 0.

The proofs stop at `output`. Ticking on time is up to you, and no command can take back what you've already sent to air.

## What's only tested
- The score for movement when some sample changes by more than `grain`, and that the others then add nothing to it. A picture of over 256 KiB is sampled, so a small movement can be missed. Blocks of an eighth of its width and height are tested to be seen, at 16 common resolutions in seven layouts.
- That no picture is copied into a buffer that already exists. The model checks what every spare holds, and test/no_copies.stet checks that a `receive`, each kind of tick, and a dump or a mute, in time or late, typically takes less than half as long as one copy of a 64 MiB picture. It would miss a copy on a rarer path.
- That a spare is blank or has aired.
- That repeats land in a program's pauses with the default `calm`, and only on the demo's simulated studio and the shows in tests/show.tests.

tests/rules.tests also runs generated sessions against a plain model, at 23.976, 25, 29.97, 59.94 and generated frame rates, and with spans that aren't whole ticks.

## Speed
bench/main.stet times three minutes at 59.94 frames a second, with 16 channels of sound and a delay of seven seconds. On one x86-64 core, a tick's calls typically take 150 µs for HD and 240 µs for UHD. The slowest tick took 1.4 ms for HD and 5 ms for UHD, and muting all seven seconds takes 2 ms.
