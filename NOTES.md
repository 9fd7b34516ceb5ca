# Notes

## Open questions about the spec
- **Is the speed of short samplers worth a new grant?** Calling a sampler as ordinary code favors those that run a whole loop for each pixel. It makes bench/session.stet take a third longer than calling it from AVX-512 code, and a loop that stops at its first hit two or three times as long, unless the caller marks it `simd`. The scheduler could time both ways and choose, but every importer would have to grant it `Clock`.

## Rules that must always hold
1. Samples from before a change are never mixed into a tile that it affected.
2. A change costs the other tiles nothing: they keep their exact counts, and their work in progress.
3. Every coarse pass is handed out before any refinement.
4. After that, the tile with the highest score for noise, focus and waiting goes first. The score is a weighted sum, counted in rounds of waiting, and the caller can set the weights.
5. No tile is forgotten. Left alone, each ends with exactly the samples that were asked for, none of them twice.
6. The display gets the latest finished version of each tile, never half of a pass, and workers don't wait while it draws.
7. "Quickly" means within a row: a change waits for at most one row of each worker's refinement before its coarse passes start.
8. While workers are running, neither a call of the scheduler in a burst of up to eight changes, nor the coarse response to the last, waits for an old scene to be freed.
9. Old scenes are freed once that response is out, and no run of changes holds them without limit.

## Other rules
- The display may be given a whole tile from before the last change, marked with its generation, until the tile has been drawn again.
- Noise above white scores as 1. Callers scale their samples, and there's no option for white.
- For a lone worker, a burst is a run of changes less than 1 ms apart. It does no refining until 1 ms after the response to the last, or until 16 old scenes are held.
- Coarse passes are ordered by the same score, so they spread out from the focus. Ties go in no promised order.
- A tile that's still in line for a coarse pass keeps its place through further changes. So does one whose coarse pass a change cuts short, if it began late, after another pass of the same generation had finished. So a long drag reaches every tile, if a step has time for a row and that tile's coarse pass, and slower tiles don't hold up the rest.
- A refinement can start while other workers are still finishing coarse passes.
- A worker lets the other tasks on its thread run between rows. So one that shares its thread with a busy task gets little of the time.
- A change or a stop cuts a long batch of coarse passes short, and those that weren't begun go back in line.
- Coarse samples aren't counted, or mixed into a pixel's mean.
- Noise takes two samples to measure. Until then it counts as 1 for a coarse tile, and 0.5 for one with a single sample.
- A clean tile still gets all of `max_samples`, only later.
- A sample that isn't finite stays in its pixel until the tile restarts, and the tile scores as fully noisy. So does one with a sample too large to square, from about 1e18. Their `noise()` isn't finite.
- Regions and the focus may be off the picture. A change with an empty region, or none, still replaces the scene and counts as a generation.
- `new` panics if the two weights added up, times the number of tiles, reach 2^47, since a score could then overflow. That takes over a billion tiles.
- If a change comes while a worker is freeing old scenes, or waiting to, a refinement that it hasn't begun goes back in line.
- After a stop, a worker frees the old scenes as it returns, even if the picture isn't covered.
- There's one display: each version is given to only one call of `take_finished`.
- A panic in the sampler ends the program. To survive one, call `tasks.isolated` inside the sampler, which makes it a failure, or around `work`. The passes of a worker that a panic or a limit ends go back in line, as soon as another worker is idle or between passes.
