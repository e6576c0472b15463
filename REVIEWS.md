# Reviews
Since these were written, bugs 1, 3 and 4, the silenced program and the doubled pictures have been fixed. For bug 2, NOTES.md was corrected. The owner chose to leave the rest as it is.

## 2027-01-08, at 25efbf9
I found two small bugs, both in which frame gets repeated. Nothing that was dumped or muted aired, no frame was lost, and nothing panicked.

### What I tried
All of it ran in built callers that aren't committed.
- README's example in a new project, the demo, and the benchmark for HD and UHD.
- 3,000 random sessions (1.9 million calls) against a new model in Python. They had seven frame rates, including both extremes, spans from 0 to the longest, lost and doubled frames, empty sound, and every command on either side of `receive`. Each output, protection, countdown and command's answer matched, and no spare had a dumped or muted sound. The model checked that each repeat was allowed, but not that it was the best.
- Shows with known pauses, with and without an earlier dump or rebuild, and an hour on a lossy feed.
- Movement against a plain loop on 3,000 pictures of up to 256 KiB, and a search for blind spots in larger ones.
- Empty pictures, one of the wrong size, an hour's delay, and keeping an `output` across a dump, which doesn't compile.

The cases below run at 25 frames a second, with a `delay` of 7 s, a `spacing` of 200 ms, and the other settings at their defaults. A frame comes in on every tick. Its picture is four samples of 100, and its sound is one sample, which is 5000 for speech. A command "at" a tick comes before that tick's frame.

### Bugs
**1. After a `rebuild`, the next dump can repeat speech at once, even an hour later.**
- Input: speech up to frame 90,024, and then silence. Dump the last 3 s at tick 250, and `rebuild` at tick 425. The protection is a full 7 s from tick 499 to tick 89,999. Dump all of it at tick 90,000.
- Right answer: the first repeat is of silent frame 90,025, on tick 90,026. README says that `patience` (3 s) is how long it waits for a calm frame, and this pause is only 1 s away. That's what it does without the dump and the rebuild of an hour before.
- What it did: it repeated speech, frame 89,824, on tick 90,000, with no wait at all.

**2. A pause that was long waited for gets a repeat on its first frame, though calmer ones are next.**
- Input: speech, except that frame 400 has a sound of 700, and frame 401 has 0. Dump the last 3 s at tick 250.
- Right answer: frame 401 is repeated. NOTES.md says "A calm frame gives way to a calmer one within the spacing, so a pause that fades steadily gets one repeat, at its end." The pace leaves time for it. (README's proved rule is narrower, and allows what happened, so the owner may prefer to change the note.)
- What it did: it repeated frame 400 on tick 501, and never frame 401. If frames 400 to 449 fade from 700 by 10 each, it repeats both 400 and 449, while the same fade at frame 300 gets just the one at its end. With a `patience` of 0, the fade at frame 400 gets 13 repeats.

### For the owner to decide
These are gaps that README.md or NOTES.md names. I saw each one, and don't count them as bugs.
- **A lossy feed uses up the protection.** With unbroken speech, and one frame lost every 2 s, the protection is 0 after 15 minutes, without any dump. The program then airs live, since the default `floor` is 0.
- **A dump that's one frame too long cancels the freeze.** With a `floor` of 2 s and a `freeze` of 1 s, dumping the last 7 s at tick 250 freezes the picture. Dumping 7.04 s goes straight to the holding picture. So a dump button of a fixed length gets no freeze when it reaches back to the frame on air.
- **The holding picture can still flash for one tick.** It does on tick 450 with a `floor` of 7 s, a `freeze` of 1 s, and frames 250 to 275 lost. With the defaults, it does if all the protection is dumped between `receive` and `tick`, which is where README's example dumps.
- **A picture can stand still for one tick more than `freeze`.** With a `floor` of 2 s, a `freeze` of 1 s and a silent show, dump all the protection between tick 250's `receive` and `tick`. Frame 74 is repeated, and then frozen for 25 more ticks.
- **At the floor, one lost frame costs a second of the holding frame.** With a `floor` of 2 s, dump everything at tick 250, and lose frame 310. Ticks 360 to 384 are covered.
- **At 8K, a block of an eighth of the width and height can go unseen.** In a 7680 × 4320 planar 4:2:2 picture, a block of 960 × 540 at column 2100 and row 1626 goes from 0 to 255, and the movement is 0. At column 1000 it's 732. Of the tested formats, only 8K in planar 4:2:2 and 4:4:4 has such a spot.

## 2027-01-08, a second review, at 219b6de
I found one more small bug, and a second way to reach bug 1 above. Both are about which frame gets repeated. I saw no dumped frame or muted sound air, and no panic.

### What I tried
I looked where the review above didn't, in built callers that aren't committed.
- Whether each repeat is the best one. In 1,500 shows with short planted pauses and many ties, all 15,787 repeats fell on the expected frames. I also tried programs that are never calm, a pause that's dumped, doubled pictures, and a recovery that a cover ends.
- 500 stretches, each dumped or muted whole, and then frame by frame, twice over in a shuffled order. The output was the same. I also tried a button that's pressed three times, or held for 12 s.
- Two operators' tasks sharing a delay with the task that airs it, each dumping a stretch that it marked some ticks before.
- One click at every position, in 135 lengths of sound and at the edge of `calm`, in the optimized build.
- Memory and the slowest ticks from HD to 8K, the time with a `patience` or a `spacing` of ten minutes, and `stet release --scripts`, which passes.
- Copying a `Delay`, writing through an `output` and reaching its rings, none of which compiles.

The cases below use the same show as the review above.

### Bugs
**3. If a dump takes away the pause that was being waited for, whatever is on air is repeated, even a shout.**
- Input: speech, except that frame 419 has a sound of 30,000, and frames 490 to 499 have 0. Dump the last 0.4 s at tick 250, and the last 4 s at tick 585.
- Right answer: a frame with a sound of 5000 is repeated. By NOTES.md's rule 6, the delay "comes back where the program is stillest and quietest". Frames 420 to 484 are waiting, all of them quieter, and the dump has just started the pace afresh. (README's proved rules allow what happened, since twice the `patience` has gone by.)
- What it did: it repeated frame 419, the loudest of the show, on tick 585. Without the pause, or without the second dump, that frame isn't repeated.

**4. Bug 1 doesn't need a `rebuild`: a cover at the `floor` does it too.**
- Input: a `floor` of 6.5 s, and speech up to frame 9,189, and then silence. Dump the last 0.4 s at ticks 250, 335 and 9,000. Ticks 490 to 509 are covered, and the protection is a full 7 s from tick 509 to tick 8,999.
- Right answer: the first repeat is of silent frame 9,190, on tick 9,356, as it is without the first two dumps. That pause comes in 1 s after the cut airs, which is within the `patience`. README names only a `rebuild` as a way to lose the wait.
- What it did: it repeated speech, frame 8,989, on tick 9,165, as soon as the cut reached the air.

### For the owner to decide
I saw each of these, and don't count them as bugs.
- **A holding frame with no sound can silence the program.** README says that sound can be any length, but not that the first spares take the holding frame's length. In the demo, pass `Frame.blank(64 * 36, 0)` as the holding frame. Its capture fills the spare that it's given, as README's example does, so about 99 frames in 100 then air with no sound, and no call fails.
- **A delay that doesn't fit in memory is accepted.** With 8K 4:2:2 pictures (66,355,200 samples) at 59.94 frames a second, 7 s needs 28 GB. With 25 GB and no swap, `Delay.new` returned in 10 ms with 12 MB in use, and each tick then took 66 MB more. Even an hour was accepted. So README's panic for a delay that's too long can't be relied on, and memory would run out some seconds into the program. I stopped after 101 ticks.
- **After a dump of everything, the loudest frame can be repeated.** Take speech in which frame 260 has a sound of 1000, and frames 398 and 399 have 30,000, and dump all the protection at tick 250. Tick 399 repeats frame 398. With random sounds from 1000 to 30,000, 108 of 1,521 repeats were in the louder half after dumps of 7 s, and none of 1,525 after dumps of 6 s.
- **Doubled pictures count as still.** In a silent show, make picture n four samples of (n / 2 × 60) % 256, with the division rounded down, as when a source has half the station's frame rate. From frame 300 it's still. Dump the last 0.4 s at tick 250. All ten repeats land in the movement, while still frames are waiting. With n in place of n / 2, none does.
- **Sending a dump again can raise a false alarm.** Dump `Stretch { from: 100, to: 150 }` at ticks 250 and 300. The second gives `:late(0)`, for which README's example would log "some of that aired", though none of it did.
- **At 8K, wiping a dumped spare takes most of a tick.** After a dump of 1 s at 59.94 frames a second, the next 60 ticks typically took 12 ms in place of 0.25 ms. One took 26 ms, and a tick lasts 16.7 ms. No HD or UHD tick overran.
