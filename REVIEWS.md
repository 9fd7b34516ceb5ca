# Reviews

## 2027-01-08, of d01abee

Two bugs, both about how soon the preview responds. I found no wrong color, lost sample or panic.

### What I tried
All of it was on real threads or `work_once`, from a project that imports the package.
- 10,446 random sessions, with odd picture, tile and block sizes, extreme weights, regions and focus points, and random changes, qualities and calls of `offer_again`. Workers failed, panicked and ran out of time. Every refined version that was taken matched a plain model, bit for bit in its colors, and every picture was completed.
- Workers ended again and again by limits on CPU time and memory, at 3840 by 2160. The picture was completed.
- The calls' times at that size with busy workers. The worst of 200 was 0.35 ms for `offer_again`, and 0.16 ms for `set_quality`.
- Drags over uneven samplers, a moving focus with tiles from 4 to 32 pixels, bursts of large scenes, README.md's example, and the demo at the edges of its options.

### Bugs

**1. One slow tile under the focus freezes the whole picture during a drag.**
- **Input:** 1920 by 1080, default options, one worker, and the focus at (976, 528). Each sample in the tile from (960, 512) to (992, 544) takes 1.5 ms, so its coarse pass takes 24 ms. All other samples take next to no time. A change of the whole picture comes every 16 ms, 600 times, and the display takes the tiles before the next. That's an architect dragging a glass lamp, and watching it.
- **Right answer:** the other 2,039 tiles keep being drawn, since a step has time for all of them. NOTES.md says that in a long drag "slower tiles don't hold up the rest". With no focus, the same drag draws them all within 9 steps, and 340 in a step on average.
- **What it did:** in those 10 s it drew 8 of the 2,040 tiles. In 586 of the 600 steps it drew nothing, not even the watched tile. In a longer drag, the rest had all been drawn once after 6,437 steps, which is over 100 s.
- **With three workers,** and four slow tiles from (960, 512) to (1024, 576) with the focus in their middle, 583 of 600 steps drew nothing. The average was 7 tiles in a step, against 669 with no focus. With a move every 1 ms, samples of 0.1 ms are slow enough: 3 tiles in a step, against 728.

**2. When changes touch no tile, a burst of eight can wait for old scenes to be freed.** This one is minor.
- **Input:** 64 by 64, default options, and two workers. From sample 8 on, each call of the sampler takes 3.2 ms, so a pass takes 0.8 s. During those passes come three bursts of eight changes, 150 ms apart. Each has a new scene of 300,000 small lists, and the region from (-50, 0) to (-1, 10), as for an object that's off the picture.
- **Right answer:** no call waits for a scene to be freed, by NOTES.md's rules 8 and 9. The workers are running, and the picture is covered throughout. With the region from (0, 0) to (10, 10), each of the 24 calls takes under 0.03 ms.
- **What it did:** the last seven calls of the third burst each took about 1.8 ms, in all three runs, where the first 17 took at most 0.04 ms.

### For the owner to decide
These look deliberate, but could hurt a user.
- **`offer_again` leaves a hole where a change has just restarted a tile.** Complete a 64 by 32 picture, change the right tile, do its coarse pass and take it. The call and a take then give only the left tile, and after a stop that's so for good. The ticket asks for every tile that was ever refined. In a drag, that hole is the area around the lamp. NOTES.md already asks about this.
- **A sampler that always fails at one pixel stops the whole picture,** for a caller who catches the failure and carries on. At 640 by 360, with that pixel under the focus, 100,000 calls of `work_once` all failed, and none of the 240 tiles was drawn. If it fails only from sample 4 on, no tile is completed. NOTES.md tells callers how to survive a panic, and doesn't mention this. Should such a tile lose its place?
- **A target can stop a tile far too dark, with a noise of 0.** One pixel's samples are 0.1, but 50 for one in 64, starting at number 40. With a target of 0.002 it's complete at 16 samples and 0.1. Without one it's 0.88. README.md warns of this.
- **One infinite sample makes its pixel NaN** until a change restarts the tile, as NOTES.md allows. The pixels beside it are right.
- **A lone worker answers late while it frees a large scene.** A second change, 4 ms after the response to the first, was answered in 18 ms, against 0.1 ms with two workers. README.md says so, and it's the demo's default on two cores.
