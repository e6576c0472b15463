# Notes

## Rules that must always hold
1. Nothing that I dump ever airs, and no sound that I mute is heard.
2. Every frame that I don't dump airs, in order, with its own sound.
3. One frame goes out on every tick, even if it has to be the holding picture.
4. No picture is ever copied.
5. If it says that I have so many seconds of protection, I can still dump that many.
6. After a dump my delay comes back, and never grows past what I chose. However the pauses fall, it comes back at the promised pace, at most one `delay` behind it.
7. What no cover wins comes back where the program is stillest and quietest. No busy frame is repeated while a calm one is waiting, unless the pace needs it.
8. Repeats never come closer together than the spacing that I chose.
9. A dump that catches a frame never leaves less than my `patience` in which to choose the next repeat. Once my delay is whole again, the next dump gets all of my `patience`. The delay is whole again once a frame has aired after waiting all of it.
10. A frame counts as moving at least as much as the picture changed on it, or on either of the two before it, but changes within my `grain` never count. Silent channels never make a frame seem quieter.
11. No frame airs until I've had my `floor` to dump it, or my whole `delay` during a rebuild. A cover lasts just as long as those and my `dwell` need, and no longer.
12. If I give no more commands, the program is back exactly when the countdown said.
13. No picture stays frozen for longer than my `freeze`, and a freeze changes only the picture. Every frame airs on the same tick, with the same sound, source, protection and countdown, whatever my `freeze` is.

## Other rules
### Protection and commands
- Protection is rounded down to the microsecond.
- Between `receive` and `tick`, the new frame is already waiting: it can be dumped or muted, and it counts as protection.
- Neither a dump nor a mute can be undone.
- A late dump or mute still acts on the part of its stretch that's waiting, and on the frame that the latest tick chose: `output` then gives the holding frame, or silence. That frame isn't counted as caught, since it may have aired.
- If a dump between `receive` and `tick` leaves nothing waiting, that one tick airs the holding frame, or a repeat if the search picks one, even with a `floor` or in a rebuild. Such a repeat wins nothing back. It counts for the spacing, but not toward the `dwell`.
- A spare is wiped only if a dump has named its frame, and otherwise silenced only if a mute has.

### Repeats
- A repeat carries its frame's own sound. A frame isn't repeated if a dump or a mute names it after it first airs.
- Repeats only happen on ticks when a frame comes in, so a program that has ended drains without any. They also make up for frames that never came.
- A calm frame gives way only to a calmer one that the search can still reach. So a fading pause that was long waited for can get a repeat on its first frame.
- If the first calm frame that's waiting would air too late for the pace, the search doesn't hold on until the last tick that it could. It takes the calmest busy frame that its patience finds.
- Every dump or mute that's accepted, even of an empty stretch, starts the pace afresh, with a whole `delay` to spend on waiting. So does a tick with no frame.
- A frame's change is measured from the newest waiting picture, or with none waiting from the frame that aired last, and never from the holding picture. The very first is measured from zeros. A dropout, however long, doesn't make the last two changes count for any less, and a rejected frame has none.

### Covers
- After a dump of everything, or a dropout that empties the delay, the program goes out live only with a `floor` of 0, no rebuild and no cover under way.
- A frame that's received before `rebuild`, even on the same tick, doesn't end that rebuild.
- Covers and rebuilds go by what each tick chose. If a late dump puts the holding frame in a frame's place, that tick doesn't count toward the `dwell`, and the frame still ends its cover or rebuild. There's a countdown then if a frame is waiting, which is 0 unless the next tick will start a cover.
