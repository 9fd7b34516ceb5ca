# Reviews

## 2027-01-08, of d01abee

Two bugs, both about how soon the preview responds. I found no wrong color, lost sample or panic.

### What I tried
All of it was on real threads or `work_once`, from a project that imports the package.
- 10,446 random sessions, with odd picture, tile and block sizes, extreme weights, regions and focus points, and random changes, qualities and calls of `offer_again`. Workers failed, panicked and ran out of time. Every refined version that was taken matched a plain model, bit for bit in its colors, and every picture was completed.
- Workers ended again and again by limits on CPU time and memory, at 3840 by 2160. The picture was completed.
- The calls' times at that size with busy workers. The worst of 200 was 0.35 ms for `offer_again`, and 0.16 ms for `set_quality`.
- Drags over uneven samplers, a moving focus with tiles from 4 to 32 pixels, bursts of large scenes, README.md's example, and the demo at the edges of its options.

### Bugs

**1. One slow tile under the focus freezes the whole picture during a drag.**
- **Input:** 1920 by 1080, default options, one worker, and the focus at (976, 528). Each sample in the tile from (960, 512) to (992, 544) takes 1.5 ms, so its coarse pass takes 24 ms. All other samples take next to no time. A change of the whole picture comes every 16 ms, 600 times, and the display takes the tiles before the next. That's an architect dragging a glass lamp, and watching it.
- **Right answer:** the other 2,039 tiles keep being drawn, since a step has time for all of them. NOTES.md says that in a long drag "slower tiles don't hold up the rest". With no focus, the same drag draws them all within 9 steps, and 340 in a step on average.
- **What it did:** in those 10 s it drew 8 of the 2,040 tiles. In 586 of the 600 steps it drew nothing, not even the watched tile. In a longer drag, the rest had all been drawn once after 6,437 steps, which is over 100 s.
- **With three workers,** and four slow tiles from (960, 512) to (1024, 576) with the focus in their middle, 583 of 600 steps drew nothing. The average was 7 tiles in a step, against 669 with no focus. With a move every 1 ms, samples of 0.1 ms are slow enough: 3 tiles in a step, against 728.

**2. When changes touch no tile, a burst of eight can wait for old scenes to be freed.** This one is minor.
- **Input:** 64 by 64, default options, and two workers. From sample 8 on, each call of the sampler takes 3.2 ms, so a pass takes 0.8 s. During those passes come three bursts of eight changes, 150 ms apart. Each has a new scene of 300,000 small lists, and the region from (-50, 0) to (-1, 10), as for an object that's off the picture.
- **Right answer:** no call waits for a scene to be freed, by NOTES.md's rules 8 and 9. The workers are running, and the picture is covered throughout. With the region from (0, 0) to (10, 10), each of the 24 calls takes under 0.03 ms.
- **What it did:** the last seven calls of the third burst each took about 1.8 ms, in all three runs, where the first 17 took at most 0.04 ms.

### For the owner to decide
These look deliberate, but could hurt a user.
- **`offer_again` leaves a hole where a change has just restarted a tile.** Complete a 64 by 32 picture, change the right tile, do its coarse pass and take it. The call and a take then give only the left tile, and after a stop that's so for good. The ticket asks for every tile that was ever refined. In a drag, that hole is the area around the lamp. NOTES.md already asks about this.
- **A sampler that always fails at one pixel stops the whole picture,** for a caller who catches the failure and carries on. At 640 by 360, with that pixel under the focus, 100,000 calls of `work_once` all failed, and none of the 240 tiles was drawn. If it fails only from sample 4 on, no tile is completed. NOTES.md tells callers how to survive a panic, and doesn't mention this. Should such a tile lose its place?
- **A target can stop a tile far too dark, with a noise of 0.** One pixel's samples are 0.1, but 50 for one in 64, starting at number 40. With a target of 0.002 it's complete at 16 samples and 0.1. Without one it's 0.88. README.md warns of this.
- **One infinite sample makes its pixel NaN** until a change restarts the tile, as NOTES.md allows. The pixels beside it are right.
- **A lone worker answers late while it frees a large scene.** A second change, 4 ms after the response to the first, was answered in 18 ms, against 0.1 ms with two workers. README.md says so, and it's the demo's default on two cores.

## 2027-01-08, of 3ecf09d

A second review of the same code, so the two bugs above are still open. Three more, all about which tiles get their coarse response, and when. I found no wrong color, lost sample, panic or leak.

### What I tried
All of it was from a project that imports the package, on real threads or `work_once`.
- Drags with other changes between the moves, drags over a large slow object, and the same change given to a new scheduler and to one that had finished a picture.
- 3,000 random pictures of odd sizes, comparing `draw` with `color_at` on screens wider than the picture, coarse blocks with the samples at their middles, and `noise()` with a two-pass sum. The noise was within 4 parts in 10 million.
- Memory over a million changes, and with workers that panic or fail in each of 300 generations while holding an 8 MB scene. It didn't grow.
- A display and a worker on one thread, where no frame was 5 ms late. Work in time slices, and a sampler that waits.
- Six types of scene, including a `unique` one, a recursive one and one that holds a function, through the importer's `stet prove` and `stet release`. The package's own `stet release` passes too.

### Bugs
Each input is at 1920 by 1080 with the default options, and starts from a complete picture unless it says otherwise.

**1. An unrelated change between the moves of a drag leaves half of the dragged area undrawn, for as long as the drag lasts.**
- **Input:** one worker and no focus. Each sample takes 0.6 ms, so a coarse pass takes 9.6 ms, and its row 2.4 ms. Every 16 ms comes a change of the 64 tiles from (640, 320) to (896, 576). 8 ms after each comes a change of the region from (-50, 0) to (-1, 10), as for an animated object that's off the picture.
- **Right answer:** all 64 tiles are drawn, again and again. NOTES.md says that "a long drag reaches every tile, if a step has time for a row and that tile's coarse pass", and by its rule 2 a change costs the other tiles nothing. Without the second change, all 64 are drawn within 74 steps.
- **What it did:** in 3,600 steps, which is almost a minute, 31 of the 64 were never drawn. They were every second tile, and their neighbors were drawn about 112 times each, so the display shows stripes of the scene from before the drag.
- **It was the same,** over 600 steps, when the second change came after 3 ms, had no regions, or touched one quick tile in the corner. With three workers and the 144 tiles up to (1024, 704), 70 were never drawn, against all 144 within 58 steps.
- **It also happens when every gap between two changes has time for a row and a pass.** With samples of 0.27 ms and the second change after 10 ms, 15 of the 64 were never drawn in 600 steps. That one depends on the timing, and at 0.28 ms all were.

**2. After one change, a costly object under the focus is left to one worker, and is the last thing to be drawn.**
- **Input:** three workers, and the focus at (976, 528). One change of the whole picture brings in an object from (800, 352) to (1120, 672), whose samples take 1.5 ms each. All others take next to no time. There's no drag.
- **Right answer:** the watched tile is among the first to be drawn, and the workers share the rest. SPEC.md has threads steered toward watched tiles, and a first response that comes quickly. NOTES.md has coarse passes spreading out from the focus. A new scheduler, given the same scene and focus, draws the watched tile in 0.38 s, and covers the picture in 0.82 s.
- **What it did:** the watched tile came after 2.28 s, at the very end, and after 1,912 of the other tiles. Its own pass takes 24 ms. Meanwhile the display was given some 12,000 refinements of tiles that nobody was watching. With samples of 0.1 ms it took 152 ms, as it does with one worker, against 26 ms for a new scheduler.
- **An even sampler shows part of it.** With samples of 1 ms, a change of 16 tiles drew nothing for 256 ms and then all 16, with three workers just as with one.
- README.md gives the lengths of batches, but doesn't say that they cost this.

**3. A large slow object holds up the rest of a drag, even with no focus.** This widens the first review's bug 1, whose drag with no focus had only a few slow tiles.
- **Input:** the object of bug 2, which is 100 tiles or a twentieth of the picture, with one worker and no focus. A change of the whole picture comes every 16 ms, 600 times.
- **Right answer:** the other 1,940 tiles keep being drawn, since NOTES.md says that "slower tiles don't hold up the rest". Without the object, all 2,040 are drawn in every step.
- **What it did:** it drew 9 tiles in a step on average, and nothing in 538 of the 600 steps. A quick tile went undrawn for up to 256 steps, or 4 s. With three workers, it drew 33 in a step, and nothing in 408 steps.

### For the owner to decide
These look deliberate, but could hurt a user.
- **The focus starves the edge of a small dragged area, even with an even sampler.** Take bug 1's drag with no second change, and put the focus in the area's middle, as the demo does. After 10 s, only 16 of the 64 tiles have been drawn, and the last takes 35 s, against 1.2 s with no focus. That follows from the score, since a round counts all of the picture's tiles.
- **Work in time slices never finishes if a pass is longer than a slice.** Call `work` under `tasks.within(8ms, …)` once a frame, at 128 by 64 with `max_samples` 32 and samples of 2 µs. After 1,000 frames every tile is still at 8 samples, with no warning, since each cancel drops the pass. With `samples_per_pass` 1, it's complete in 86 frames. README.md doesn't mention this.
- **One call of `work_once` can last for a whole drag.** It took 4.8 s in a drag of that length, which outran the worker while it had a refinement paused. README.md calls it "one piece" of the work, so a loop that checks something between calls would hang.
- **A cancel in a pass's last row doesn't drop the pass,** though one in any other row does. So a sampler that waits, and just returns when its wait is canceled, gets that row counted as black, in a tile that's then complete. Such a sampler has to fail instead, which README.md doesn't say.
