# Notes

## Open questions about the spec
- **How do noise, focus and waiting add up?** The spec doesn't say. Here they're a weighted sum, counted in rounds of waiting, and the caller can set the weights.
- **How quick is "quickly"?** The spec gives no time. Here it means that a change waits for at most one row of each worker's refinement before its coarse passes start.
- **May the display be given a tile from before the last change?** Here it may, whole and marked with its generation, until the tile has been drawn again. Otherwise a display that looks just after each step of a drag would never get anything.

## Rules that must always hold
1. Samples from before a change are never mixed into a tile that it affected.
2. A change costs the other tiles nothing: they keep their exact counts, and their work in progress.
3. Every coarse pass is handed out before any refinement.
4. After that, the tile with the highest score for noise, focus and waiting goes first.
5. No tile is forgotten. Left alone, each ends with exactly the samples that were asked for, none of them twice.
6. The display gets the latest finished version of each tile, never half of a pass, and workers don't wait while it draws.
7. After a change, workers turn to it within a row.
