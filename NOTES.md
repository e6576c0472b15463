# Notes

## Open questions about the spec
- **What is heard during a repeat?** The repeated frame's own sound, once more. Nothing is stretched or crossfaded.
- **What if there's never a still, quiet moment?** The margin is rebuilt anyway, but slowly, from the calmest frames that can be found. A setting, `patience`, says how long to look. A pause that's already in the delay is waited for even after that, so fewer repeats land in speech, and the margin comes back more slowly.
- **When is the holding picture "necessary"?** While the delay first fills, and whenever there's no frame to air. After a dump of everything, or a dropout that empties the delay, the program goes out live with no protection. The alternative is to stay on the holding picture until the delay has filled again.
- **May the program run later than `delay` while its margin is rebuilt?** No, by rule 6. The frames from before a cut are that late already, so repeats wait until they've aired. The price is that protection starts to come back up to one `delay` later than it could.
- **Are "the last few seconds" those of the clock or of the program?** Whichever reaches further back, so that rule 5 holds after a dropout or an earlier dump. So two dumps of the last 3 s, one straight after the other, cut 6 s.
- **Should every spare be wiped?** Only dumped ones are. No command can reach the spare that the caller already holds, so a capture that fills only part of it can send some of an aired frame out again. Wiping them all would cost a write of the whole picture on every tick.
- **Should "still and quiet" adapt to the program?** It's one fixed number, `calm`, set against means. With the default, a voice on one of 16 channels over a still picture counts as calm, and with camera noise of 5 levels either way no pause does. Either way, repeats land in speech until `calm` is set to suit. The alternatives are to go by the sound's peak, and to learn the noise floor.
- **Should a calm frame give way to a calmer one?** It does, within the spacing. So a pause that fades steadily gets one repeat, at its end. Taking any calm frame would win the margin back sooner.

## Rules that must always hold
1. Nothing that I dump ever airs, and no sound that I mute is heard.
2. Every frame that I don't dump airs, in order, with its own sound.
3. One frame goes out on every tick, even if it has to be the holding picture.
4. Repeats never come closer together than the spacing that I chose.
5. If it says that I have so many seconds of protection, I can still dump that many.
6. After a dump my delay comes back, where the program is stillest and quietest, and never grows past what I chose.
7. No picture is ever copied.

## Other rules
- Every span, in the settings or in `last`, is rounded up to whole ticks. Protection is rounded down to the microsecond.
- Between `receive` and `tick`, the new frame is already waiting: it can be dumped or muted, and it counts as protection.
- A frame is repeated at most once, straight after it airs, and not at all if a dump or a mute names it in between.
- Repeats only happen on ticks when a frame comes in, so a program that has ended drains without any. They also make up for frames that never came.
- If a dump between `receive` and `tick` leaves nothing waiting, that one tick airs the holding frame, or a repeat if the search picks one. Such a repeat wins nothing back, and still counts for the spacing.
- When the source comes back after the holding picture, it goes out live, and the margin is rebuilt by repeats.
- A late dump or mute still acts on the part of its stretch that's waiting, and on the frame that the latest tick chose: `output` then gives the holding frame, or silence. That frame isn't counted as caught, since it may have aired.
- A frame's movement is measured as it comes in, from the newest waiting picture, or with none waiting from the frame that aired last. It's never measured from the holding picture. The very first is measured from zeros.
- Neither a dump nor a mute can be undone. A muted frame counts as quiet when repeats are chosen.
- A spare holds an old frame that has aired, or zeros, and never one that a dump has named, even a late one. Its sound has that old frame's length, and is erased if a mute has named it.
