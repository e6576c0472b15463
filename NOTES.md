# Notes

## Open questions about the spec
- Is the delay whole again, for rule 16, on a cover's last tick? The protection already reads full then, but the search only starts afresh one tick later, when a frame airs after waiting the whole `delay`. So a dump of that frame in between is only sure of rule 17's one `patience`.

## Rules that must always hold
1. Nothing that I dump ever airs, and no sound that I mute is heard.
2. Every frame that I don't dump airs, in order, with its own sound.
3. One frame goes out on every tick, even if it has to be the holding picture.
4. Repeats never come closer together than the spacing that I chose.
5. If it says that I have so many seconds of protection, I can still dump that many.
6. After a dump my delay comes back, and never grows past what I chose. What no cover wins comes back where the program is stillest and quietest.
7. No picture is ever copied.
8. Silent channels never make a frame seem quieter, and changes within my `grain` never count as movement.
9. However the pauses fall, my delay comes back at the promised pace, at most one `delay` behind it.
10. No busy frame is repeated while a calm one is waiting, unless that pace needs it.
11. No frame airs until I've had my `floor` to dump it, or my whole `delay` during a rebuild.
12. A cover lasts just as long as my `floor`, my `dwell` and my rebuild need, and no longer.
13. If I give no more commands, the program is back exactly when the countdown said.
14. No picture stays frozen for longer than my `freeze`.
15. A freeze changes nothing else. Every frame airs on the same tick as without it, and the sound, the source, the protection and the countdown are the same.
16. Once my delay is whole again, the next dump gets all of my `patience`.
17. A dump that catches a frame never leaves less than my `patience` in which to choose the next repeat.
18. A frame counts as moving at least as much as the picture changed on it, or on either of the two before it.

## Other rules
- Every span, in the settings or in `last`, is rounded up to whole ticks. Protection is rounded down to the microsecond.
- Between `receive` and `tick`, the new frame is already waiting: it can be dumped or muted, and it counts as protection.
- A frame is repeated at most once, straight after it airs, and not at all if a dump or a mute names it in between. A repeat carries its frame's own sound.
- A calm frame gives way only to a calmer one within the spacing that the search can still reach. So a fading pause that was long waited for can get a repeat on its first frame.
- If the first calm frame that's waiting would air too late for the pace, the search doesn't hold on until the last tick that it could. It takes the calmest busy frame that its patience finds.
- Every dump or mute that's accepted, even of an empty stretch, starts the pace afresh, with a whole `delay` to spend on waiting. So does a tick with no frame. `rebuild` and `resume` don't.
- Repeats only happen on ticks when a frame comes in, so a program that has ended drains without any. They also make up for frames that never came.
- If a dump between `receive` and `tick` leaves nothing waiting, that one tick airs the holding frame, or a repeat if the search picks one. Such a repeat wins nothing back, and still counts for the spacing. That's so even with a `floor` or in a rebuild, since a tick with nothing waiting starts no cover. The repeat doesn't count toward the `dwell`.
- After a dump of everything, or a dropout that empties the delay, the program goes out live only with a `floor` of 0, no rebuild and no cover under way.
- A frame that's received before `rebuild`, even on the same tick, doesn't end that rebuild.
- Covers and rebuilds go by what each tick chose. If a late dump puts the holding frame in a frame's place, that tick doesn't count toward the `dwell`, and the frame still ends its cover or rebuild. There's a countdown then if a frame is waiting, which is 0 unless the next tick will start a cover.
- A late dump or mute still acts on the part of its stretch that's waiting, and on the frame that the latest tick chose: `output` then gives the holding frame, or silence. That frame isn't counted as caught, since it may have aired.
- By rule 1, a dumped picture is never frozen. A late dump that names the frame that aired last ends its freeze at once, even between ticks, or keeps it from starting. No older picture takes its place, so the holding picture goes out until the program is back. A mute leaves a freeze alone.
- A frame's change is measured as it comes in, from the newest waiting picture, or with none waiting from the frame that aired last. It's never measured from the holding picture. The very first is measured from zeros. A dropout, however long, doesn't make the last two changes count for any less, and a rejected frame has none.
- Neither a dump nor a mute can be undone. A muted frame counts as quiet when repeats are chosen.
- A spare holds an old frame that has aired, or zeros, and never one that a dump has named, even a late one. Its sound is erased if a mute has named it. No other spare is wiped or silenced.
