# Reviews

## 2027-01-08, at 25efbf9
I found two small bugs, both in which frame gets repeated. Nothing that was dumped or muted aired, no frame was lost, and nothing panicked.

### What I tried
All of it ran in built callers that aren't committed.
- README's example in a new project, the demo, and the benchmark for HD and UHD.
- 3,000 random sessions (1.9 million calls) against a new model in Python. They had seven frame rates, including both extremes, spans from 0 to the longest, lost and doubled frames, empty sound, and every command on either side of `receive`. Each output, protection, countdown and command's answer matched, and no spare had a dumped or muted sound. The model checked that each repeat was allowed, but not that it was the best.
- Shows with known pauses, with and without an earlier dump or rebuild, and an hour on a lossy feed.
- Movement against a plain loop on 3,000 pictures of up to 256 KiB, and a search for blind spots in larger ones.
- Empty pictures, one of the wrong size, an hour's delay, and keeping an `output` across a dump, which doesn't compile.

The cases below run at 25 frames a second, with a `delay` of 7 s, a `spacing` of 200 ms, and the other settings at their defaults. A frame comes in on every tick. Its picture is four samples of 100, and its sound is one sample, which is 5000 for speech. A command "at" a tick comes before that tick's frame.

### Bugs
**1. After a `rebuild`, the next dump can repeat speech at once, even an hour later.**
- Input: speech up to frame 90,024, and then silence. Dump the last 3 s at tick 250, and `rebuild` at tick 425. The protection is a full 7 s from tick 499 to tick 89,999. Dump all of it at tick 90,000.
- Right answer: the first repeat is of silent frame 90,025, on tick 90,026. README says that `patience` (3 s) is how long it waits for a calm frame, and this pause is only 1 s away. That's what it does without the dump and the rebuild of an hour before.
- What it did: it repeated speech, frame 89,824, on tick 90,000, with no wait at all.

**2. A pause that was long waited for gets a repeat on its first frame, though calmer ones are next.**
- Input: speech, except that frame 400 has a sound of 700, and frame 401 has 0. Dump the last 3 s at tick 250.
- Right answer: frame 401 is repeated. NOTES.md says "A calm frame gives way to a calmer one within the spacing, so a pause that fades steadily gets one repeat, at its end." The pace leaves time for it. (README's proved rule is narrower, and allows what happened, so the owner may prefer to change the note.)
- What it did: it repeated frame 400 on tick 501, and never frame 401. If frames 400 to 449 fade from 700 by 10 each, it repeats both 400 and 449, while the same fade at frame 300 gets just the one at its end. With a `patience` of 0, the fade at frame 400 gets 13 repeats.

### For the owner to decide
These are gaps that README.md or NOTES.md names. I saw each one, and don't count them as bugs.
- **A lossy feed uses up the protection.** With unbroken speech, and one frame lost every 2 s, the protection is 0 after 15 minutes, without any dump. The program then airs live, since the default `floor` is 0.
- **A dump that's one frame too long cancels the freeze.** With a `floor` of 2 s and a `freeze` of 1 s, dumping the last 7 s at tick 250 freezes the picture. Dumping 7.04 s goes straight to the holding picture. So a dump button of a fixed length gets no freeze when it reaches back to the frame on air.
- **The holding picture can still flash for one tick.** It does on tick 450 with a `floor` of 7 s, a `freeze` of 1 s, and frames 250 to 275 lost. With the defaults, it does if all the protection is dumped between `receive` and `tick`, which is where README's example dumps.
- **A picture can stand still for one tick more than `freeze`.** With a `floor` of 2 s, a `freeze` of 1 s and a silent show, dump all the protection between tick 250's `receive` and `tick`. Frame 74 is repeated, and then frozen for 25 more ticks.
- **At the floor, one lost frame costs a second of the holding frame.** With a `floor` of 2 s, dump everything at tick 250, and lose frame 310. Ticks 360 to 384 are covered.
- **At 8K, a block of an eighth of the width and height can go unseen.** In a 7680 × 4320 planar 4:2:2 picture, a block of 960 × 540 at column 2100 and row 1626 goes from 0 to 255, and the movement is 0. At column 1000 it's 732. Of the tested formats, only 8K in planar 4:2:2 and 4:4:4 has such a spot.
