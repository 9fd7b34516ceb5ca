# Notes

## Rules that must always hold
1. Samples from before a change are never mixed into a tile that it affected. The other tiles keep their exact counts, and their work in progress.
2. Every coarse pass is handed out before any refinement. After that, the tile with the highest score for noise, focus and waiting goes first.
3. A change waits for at most one row of each worker's refinement before its coarse passes start. That's what SPEC.md's "quickly" means.
4. In a long drag, tiles that are too slow for a step don't hold up the rest, wherever the focus is. Every other tile is reached, if a step has time for a row and its coarse pass, whatever changes elsewhere.
5. No pass is handed out for a tile that has enough, and left alone, every tile becomes complete. Progress calls the picture complete just when every tile has enough, and no worker has a pass that will add to it. No new version is then made until the scene or the quality changes.
6. The display gets the latest finished version of each tile, never half of a pass, and never a tile twice in one take. Workers don't wait while it draws.
7. No pass is counted or shown if its worker was canceled while it was sampling that pass.
8. While workers are running, neither a call of the scheduler in a burst of up to eight changes, nor the coarse response to the last, waits for an old scene to be freed, whatever the regions. Old scenes are freed once that response is out, or sooner by a worker that it doesn't need. If bursts keep coming while every worker has coarse passes to do, the response comes first, so beyond 16 old scenes `change` frees the oldest.
9. Changing the quality, however often, loses no sample and repeats none. A tile with n samples has, bit for bit, the colors of an uninterrupted render of n samples.
10. Offering the picture again takes no sample, and alters no count, wait, order of work or progress. For a complete picture, the next take then gives back every pixel, bit for bit.

## Other rules

### Changes and the display
- Regions and the focus may be off the picture. A change with an empty region, or none, still replaces the scene and counts as a generation.
- The display may be given a whole tile from before the last change, marked with its generation, until the tile's coarse pass has finished. `offer_again` offers such a tile too, if it's refined.
- A version that a pass makes replaces one that the display hasn't taken, even if that was offered again.
- There's one display: each time that a version is offered, it's given to only one call of `take_finished`.

### The order of work
- Tiles with equal scores go in no promised order.
- A tile that's still in line for a coarse pass keeps its place through further changes.
- A refinement can start while other workers are still finishing coarse passes.
- A stop, or a change that touches any tile, ends a batch of coarse passes early, and those that weren't begun go back in line.
- Batches are measured in rows of a refinement at the `max_samples` that holds when they go out.
- `new` panics if the two weights added up, times the number of tiles, reach 2^47, since a score could then overflow. That takes over a billion tiles.

### Samples and quality
- Coarse samples aren't counted, or mixed into a pixel's mean.
- Noise takes two samples to measure. Until then it counts as 1 for a coarse tile, and 0.5 for one with a single sample.
- A sample that isn't finite stays in its pixel until the tile restarts, and the tile scores as fully noisy. So does one with a sample too large to square, from about 1e18. Their `noise()` isn't finite.
- A new quality begins no generation. A complete tile that no longer has enough starts a new wait, and sleeping workers wake for it, while any other tile keeps its wait. A pass that's out, or paused, goes on at its size, and its tile is judged when it comes back.
- A change of quality can move the ends of a tile's passes. So the tile may stop at another count than in a fresh render, and its noise at the same count may differ in the last bits.
- After a stop, a new quality still judges every tile again, so progress follows it.
- `Options` can't be the key of a Map or a Set, since it holds a float.

### Workers
- A worker lets the other tasks on its thread run between rows, and between a batch's passes. So one that shares its thread with a busy task gets little of the time.
- A panic in the sampler ends the program. To survive one, call `tasks.isolated` inside the sampler, which makes it a failure, or around `work`. The passes of a worker that a panic or a limit ends go back in line, as soon as another worker is idle or between passes. Until then they count as out, so their tiles aren't complete.

### Old scenes
- For a lone worker, a burst is a run of changes less than 1 ms apart. It does no refining until 1 ms after the response to the last, or until 16 old scenes are held.
- A worker pauses its refinement, between rows, to free old scenes. If more than eight are held before the response is out, a worker that has no coarse pass left to take frees the extra ones.
- If it's a worker that brings back a 17th scene, that worker frees the oldest, outside the lock.
- If a change comes while a worker is freeing old scenes, or waiting to, a refinement that it hasn't begun goes back in line.
- After a stop, a worker frees the old scenes as it returns, even if the picture isn't covered.
