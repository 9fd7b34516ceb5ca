# previews

A scheduler for progressive pictures. Worker threads refine tiles from coarse blocks to many samples, going first where the picture is noisy or watched. When the scene changes, only the tiles that it affects start again, and they get a coarse response before anything else is refined.

## Using it

Add the package with `stet add DIR local/previews`, and grant it `may use tasks` in your package.stet.

```stet
import cores
import local/previews { Options, Point, Quality, Region, Row }
import shading { Rgb, gray }
import tasks

data Scene { lamp_x: Int }

locked port Preview = previews.Scheduler<Scene>

// Takes one sample of each pixel that it's asked for. A real one would trace rays.
fn sample(scene: Scene, row: Row, edit colors: [Rgb]) {
  for at, edit color in colors {
    color = gray(if (row.x(at) - scene.lamp_x).abs() < 50 { 1.0 } else { 0.1 })
  }
}

fn lit_by(lamp_x: Int) -> Region {
  Region { left: lamp_x - 50, top: 0, right: lamp_x + 50, bottom: 360 }
}

fn display_until_complete(edit screen: [Rgb], exposure: F32 = 1.0) {
  while tasks.sleep(16ms) is :woke {
    progress = Preview.progress()
    for tile in take Preview.take_finished() {
      tile.draw(edit screen, 640, color => color * exposure)
    }

    if progress.is_complete() { break }
  }
}

fn edit_and_display() {
  // Move the lamp. The regions have to cover every pixel that now looks different.
  Preview.change(Scene { lamp_x: 400 }, [lit_by(100), lit_by(400)])
  Preview.set_focus(Point { x: 400, y: 180 })

  var screen = List.filled(640 * 360, shading.black)
  display_until_complete(edit screen)

  // Raise the draft to a final picture. Each tile carries on from the samples that it has.
  Preview.set_quality(Quality { max_samples: 1024, target_noise: 0.002, min_samples: 64 })
  display_until_complete(edit screen)

  Console.print("under the lamp: {screen[400].g}")

  // The exposure slider moves. The display has kept no tiles, so it asks for them again.
  Preview.offer_again()
  display_until_complete(edit screen, exposure: 0.5)

  Console.print("at half the exposure: {screen[400].g}")
  Preview.stop()
}

fn main() {
  draft = Options { width: 640, height: 360, max_samples: 32, target_noise: 0.02 }
  with Preview = previews.new(draft, Scene { lamp_x: 100 }) {
    cores.each(4, core => {
      if core == 0 { edit_and_display() } else { previews.work(Preview, sample) }
    })
  }
}
```

| Call | What it does |
|-|-|
| `previews.work(Preview, sampler)` | Works until it's stopped or canceled, and sleeps when there's nothing to do. If the sampler fails, so does this, and the pass is left for another worker. So is a pass that a cancel interrupts, so a sampler whose wait is canceled can just return. |
| `previews.work_once(Preview, sampler)` | Does one piece of that work, for a loop of your own. |
| `Preview.change(scene, regions)` | Replaces the scene and restarts the tiles that the regions touch, in one step. |
| `Preview.set_focus(point)` | Moves the focus, or removes it with `none`. |
| `Preview.set_quality(quality)` | Sets `max_samples`, `target_noise` and `min_samples` in one step, and judges every tile again. No samples are lost. |
| `Preview.take_finished()` | Returns the latest version of each tile that has finished a pass, or been offered again, since the last call. It only swaps a list, so workers don't wait while you draw. |
| `Preview.offer_again()` | Offers the refined tiles to `take_finished` again, for a display that has to draw everything anew. No sample is taken. |
| `Preview.progress()` | Counts the changes so far, the tiles that are up to date, and those that are complete. |
| `Preview.stop()` | Makes the workers return, for good. |

A `Tile` has a `region`, a count of `samples` (0 while it's coarse), the `generation` of the scene that its oldest samples came from, `noise()`, `color_at(x, y)` and `draw`.

Keep all that the sampler reads in the scene that you pass to `change`. That's what lets a worker finish with the old scene while others start on the new one. Put its large parts in `Frozen`s, so that each new scene shares those that didn't change.

## The order of work

A tile gets a coarse pass, and then 1, 2, 4, 8, 16, 24… samples for each pixel. Coarse passes go first, and [long drags](#long-drags) have more on their order. Among the rest, the highest score goes first:

    score = rounds waited + noise_weight × noise + focus_weight × closeness

A round is as many passes as there are tiles. Noise is the estimated error of a tile's pixels, where white is 1, and anything more counts as 1. So scale your samples for the display. Closeness is 1 for the tile under the focus, and 0.5 at `focus_radius` from it.

| Option | Default | |
|-|-|-|
| `tile_size` | 32 | Pixels along a tile's side |
| `block_size` | 8 | Pixels along a coarse block's side |
| `max_samples` | 256 | A tile with this many samples for each pixel has enough, from 1 to 65,536 |
| `target_noise` | none | So does one with no more noise than this, from 0 to 1 |
| `min_samples` | 16 | The samples that it takes to meet the target, from 2 to 65,536 |
| `samples_per_pass` | 8 | The most that one pass adds to a pixel, from 1 to 65,536 |
| `noise_weight` | 100 | So 1% of noise is worth a round of waiting |
| `focus_weight` | 4 | |
| `focus_radius` | 128 | In pixels |

More than 65,536 samples are refused, here and in the demo's `--samples`, since a mean is an F32 and would drift.

Between rows, a worker drops a pass that a change has outdated. If its own tile wasn't affected, it pauses, does the coarse passes that are waiting, and carries on. Coarse passes are tiny, so they go out in batches. After each change, a batch is at most as long as such a row, as in a new picture, and they grow to eight as passes finish. A worker looks for a change after each pass of a batch. Once a change has wasted one, they start from a single pass, so a slow sampler still answers a quick drag.

## Long drags

A change that touches no tile makes no difference to which coarse passes go out. When a change cuts a coarse pass short, that sets the tile's standing until it next finishes one, and standing counts before the score:

1. **A tile that had less than a whole step** goes first in the next one, and those that were cut short more than once lead.
2. **The usual tiles** come next. Only they go out in batches.
3. **A slow tile,** for which a whole step wasn't enough, goes last, even under the focus. In case it's no longer slow, one gets the first turn in every 16th step, and in the step after one has finished.

So the quick tiles keep being drawn, and each is reached if a step has time for a row and its coarse pass. The scheduler has no clock, which sets some limits:

- **It takes a try to learn that a tile is slow,** and little else may be drawn meanwhile. That's about a step for each tile of a slow object, so about 2 s for 100 tiles with a move every 16 ms. A tile on its own can take the length of its pass, and three steps more. It's learned anew once the tile has finished a pass.
- **A slow tile may wait for the drag to end.** One that has stopped being slow waits for time to spare, or for its turn among the slow ones.
- **A turn that fails costs one worker a step or two.** Turns come sooner if changes elsewhere also cut passes short.
- **A worker finishes its row,** even of a slow tile. So a row that's longer than a step costs the other tiles that many steps.
- **The focus can hold a tile back** for `focus_weight` rounds. That's a long time if a step only has room for a few passes.

## Good enough

A tile has enough once it has `max_samples`, even if that's less than `min_samples`. With a target, it also has enough once it has `min_samples`, and its `noise()` is at most the target. Noise that isn't finite meets no target. A tile is complete when it has enough and no worker is adding to it. It's judged between passes, so a `min_samples` of 17 gives it 24.

**A tile can look clean before a rare bright sample has turned up,** as in a caustic or the reflection of a small light. It then stops too dark, whatever the target. `min_samples` is the guard against that, so raise it for such scenes, and for final pictures.

The example above raises a draft to a final picture. A `Quality` needs all three values, so to alter just one, write `Quality { ..draft.quality(), target_noise: 0.01 }`. A value that's out of range is refused where the `Options` or `Quality` is made: by the compiler if it can tell, and otherwise by a panic. To test input first, use `TargetNoise.of`, `MinSamples.of` and `SampleCount.of`.

Any thread can call `set_quality` at any time. It takes under 0.2 ms at 3840 by 2160 with default tiles, so it can follow a slider. It begins no generation, and gives the display nothing.

- **A complete tile that no longer has enough** carries on from its own samples, even if the display has dropped it. Its wait starts at the call, and sleeping workers wake for it. So don't `stop` after a draft, since nothing starts work after that.
- **A waiting tile that now has enough** is complete, and keeps all its samples, even beyond `max_samples`. Any other keeps its wait.
- **A pass that's out, or paused,** goes on at its size. Its tile is judged when it comes back.

## Drawing it all again

For a new exposure, as above, or a window that comes back, call `offer_again` and take the tiles as usual. They come in no promised order, each with the colors, samples, noise and generation that it had, so a version can be taken more than once. One take never has a tile twice, however many calls came before it.

Any thread can make the call at any time, even after a stop. It takes about 0.2 ms at 3840 by 2160 with default tiles, so it can follow a slider. It alters no count, wait, order of work or progress.

- **A complete picture** comes back whole in the next take, bit for bit.
- **A tile whose latest version is coarse** is left as it is, so the display can't draw it again until its next pass has finished. That includes one that was refined before a change, since the old scene mustn't be drawn over the new one.
- **A restarted tile whose coarse pass hasn't finished** comes back from before the change, with that generation, if its latest version is refined.
- **A pass that's out** goes on. Its version is offered when it's back, in place of one that hasn't been taken.

## Old scenes

A large scene is slow to free, so the scheduler holds up to **16** old ones until the coarse response to the last change is out. That's room for a burst of eight changes, even while another eight are held. Each worker also holds the scene of its pass, and of a refinement that it has paused.

- **One worker at a time frees them,** outside the lock, which leaves the others to answer the next change. It pauses a refinement for that, between rows. If more than eight are held before the response is out, a worker that has no coarse pass left to take frees the extra ones.
- **If no other worker is busy, it first waits for 1 ms with no change,** unless all 16 are held. So a lone worker doesn't start in the middle of a burst, but a later change can find it freeing a scene, and is answered after that one. `work_once` doesn't wait before or after its piece of work, so give a loop of your own a second worker.
- **Beyond 16, the `change` that adds one frees the oldest,** under the lock, so other calls wait meanwhile. That happens with no workers, in a drag that outruns them, or if the changes all come within one of their rows. If it's a worker that brings back a 17th, that worker frees the oldest, outside the lock.

## The demo

    stet build demo/main.stet -o tmp/demo
    tmp/demo --width 1920 --out tmp/pictures
    tmp/demo --samples 256 --noise 0.004

It drags a lamp across a synthetic room before the picture has finished, prints how soon the preview responded, and saves four pictures of the display. On a 4-core machine, with three workers and about 90 ns for a sample:

| Picture | First coarse picture | Response to a move of the lamp |
|-|-|-|
| 1920 by 1080 | 2 ms | 0.6 ms |
| 3840 by 2160 | 6 ms | 2 ms |

`--noise` sets the target, and the demo then prints the mean number of samples for a pixel of the complete picture. In the second run above, that's 54.8 of the 256.

## Time and memory

    stet build bench/session.stet -o tmp/session
    tmp/session

That plays an architect's session at 3840 by 2160: a lamp is dragged through 1,000 moves, and the picture is then left to reach 64 samples, while a display draws 60 frames a second. With three workers and a sampler of a few nanoseconds, it takes about 0.7 s on a 4-core machine with AVX-512, a third of it in the drag. bench/main.stet times the calls one by one, and bench/costly.stet times samplers that loop for each pixel.

- **Keep the default tile and block sizes** if you can. They have loops of their own, and a short sampler is often compiled into them as vector code. The colors are the same on any processor.
- **Time your sampler with and without `simd`.** It's called as ordinary code, which suits one that runs a whole loop for each pixel: as a `simd fn`, that can take ten times as long. But a loop that stops at its first hit is about twice as fast in a `simd fn`. A short sampler can gain too, if it also calls `simd512.enable()`, which takes a fifth off the session.
- **Merge regions that mostly overlap.** `change` visits each region's tiles under the lock, so 1,000 regions that each cover 3840 by 2160 take about 15 ms.
- **A pixel takes 12 bytes** from its first sample on, even once it's complete, so that it can carry on. The session's peak is about 180 MB: 100 for those, 33 for the screen, and most of the rest for versions that were replaced while the display held them. Writing `for tile in take …`, as above, frees each as it's drawn.

## What's proved, and what isn't

**The schedule** (core/schedule.stet) decides what's handed out and what's counted. These are proved of it:
- A change takes each tile that its regions overlap back to no samples, and every pass that was out for those tiles is refused from then on. Every other tile keeps its exact count, and its pass isn't withdrawn.
- A tile is waiting if it has no pass out and doesn't have enough, by the rule above. A pass is handed out whenever a tile is waiting, and none for a tile that has enough. No refinement is handed out while a tile is waiting for a coarse pass.
- Coarse passes go by standing, and then by the highest score. A slow tile only goes ahead of another on a turn, and only usual tiles share a batch. Which tiles are found to be slow, and when a turn comes, is only tested.
- Among the refinements, the highest score goes first. No refinement overtakes a tile that has waited longer by more than `noise_weight + focus_weight` rounds.
- A refinement goes out, and reaches its worker, at exactly the size that its tile is due. That's as many samples as the tile has, or 1 for its first, but no more than `samples_per_pass`, and none past the `max_samples` that holds then.
- A batch's tiles are all different. Each was waiting and no longer is, each pass carries on from its tile's count, and no other tile stops waiting.
- A finished pass adds just its own samples to its own tile's count. Its noise is stored, and its tile's wait starts again.
- A pass that's given back leaves its tile waiting, with the score that it would have had all along, unless the tile now has enough. A tile that's in line for a coarse pass keeps its wait through a change.
- A new quality judges every tile again, and alters no count, noise or generation, nor any pass that's out. A tile that stops being complete starts a new wait, and the others keep theirs.
- Handing out, finishing, giving back, a change, a new focus and a new quality all return, with no panic or endless search. That's unless memory runs out, there have been 2^56 passes or changes, or the first check below fails.

The score in those proofs takes each tile's noise and closeness as given. Working those two out is only tested, and so is where the tiles' edges are. The order of scores is proved for the schedule alone: that workers get their passes in that order, with the focus that you last set, is only tested.

**The versions of tiles** follow the schedule (previews.stet and core/shelf.stet). A version is the `Tile` that a pass makes, and its stamp is its `generation`. These are proved, for calls that return:
- An up-to-date tile's latest version, and any version that a refinement is given to add to, is of that tile, has exactly its count of samples, and is stamped no earlier than its last change. If it has samples, its `noise()` is exactly the one that the tile is judged by.
- A worker stamps a new version like the one that it added to, or else with its pass's generation.
- When a worker's passes are taken back, each that isn't outdated is either counted and offered to the display, or given back. Its tile is then waiting, unless it has enough. That every pass does get taken back is only tested.
- `take_finished` returns the latest version of each tile that has been offered since its last call, once, and nothing else takes a tile off that list.
- `offer_again` adds to that list just the tiles whose latest version has samples, and every complete tile is one of them. It alters no version, and nothing in the schedule.
- Only a change, or a pass of its own that comes back, alters a tile's count.
- `progress` calls the picture covered, or complete, just when every tile is. The counts that it gives before then are only tested.
- `set_focus` and `set_quality` reach the schedule. Nothing else alters the quality, and setting it gives the display nothing.
- Until a stop, a worker that asks for any pass gets one if a tile is waiting, and no refinement while one is waiting for a coarse pass.
- A worker that asks between rows is told to drop its pass just when there has been a stop, or a change to its own tile. It isn't told to go on refining while a coarse pass is waiting. When it asks is only tested, and so is that `stop`, and nothing else, stops the work.

**Old scenes** (core/old_scenes.stet) are proved never to number more than 16 in the scheduler, and while it holds fewer, `change` drops none of those. Until a stop, a worker that asks for one to free gets none while a tile is waiting for a coarse pass, or while one is uncovered and at most eight are held. A worker that's given coarse passes isn't asked to free any. One that asks between rows isn't told to go on refining while more than eight are held and no worker has the job of freeing them. It's only tested that `change` also keeps the scene that it replaces, that no other step frees one early, and that they're all freed in the end.

All of these proofs are about counts and stamps, and stop short of the colors. That a version's colors are the means of just its own samples, with none from before its tile's last change, is only tested. So is that they're the same, bit for bit, however the quality has changed. The proofs also take one call at a time, and are made for the types of scene in this project.

**These are checked on every call,** since no proof follows a worker's passes through what other threads do meanwhile. Only a bug in this package could fail one, which would end the program.
- A pass that comes back is outdated, or is the one that its tile is waiting for.
- Unless its pass is outdated, the version that a refinement added to still has its tile's count, and no stamp from before the tile's last change.

**The rest is only tested:** that the whole picture is completed, the means and the noise, drawing, the lengths of batches, that a drag is answered and reaches every tile, that slow tiles don't hold it up, when old scenes are freed, dropping and pausing between rows, waking, stopping and canceling workers, that a canceled pass isn't counted, a panic in the sampler, and taking back the passes of a worker that was ended.
- The tests compare the schedule and the display's list with plain models, and the means and noise with a plain version, bit for bit. They compare means of 65,536 samples with the exact ones.
- They run an editor, a display and several workers in many simulated orders, and interrupt batches with changes, failures and other workers.
- They check every pixel of pictures of many shapes, play drags of many paces that outrun the workers, and cancel or end a worker at any call of its sampler.
- They play long drags over slow tiles and amid changes elsewhere, compare the response to a change with a new picture's, and make runs of bursts amid long passes, all in simulated time.
- They change the quality in the middle of passes, and from two threads at once, and compare the colors with uninterrupted renders. On real threads, they move a slider 300 times at 3840 by 2160, and check that the call can be made in under a millisecond.
- They offer the picture again in the middle of passes, amid changes and from two threads at once, and compare the order of work with and without that. At 3840 by 2160, they check that the call can be made in under 2 ms, and that every pixel comes back.
- On real threads they put a full HD picture through 400 changes, and compare whole sessions with the pictures of the untuned code. They also check that a worker hears within a row, or a pass of its batch, of a change, a stop, or a coarse pass that another gave back, that the others take over from one that's ended, and that a burst of changes and its response don't wait for a large scene to be freed.
- A script checks that samplers which loop for each pixel take less than 1.3 times as long in the scheduler as outside it.

The times above are measured by hand.

Your own project's `stet prove` or release proves some of the schedule's claims again, which adds about 10 s the first time.

## Where things are

| Place | What it holds |
|-|-|
| previews.stet | The calls that a caller makes. |
| workers/ | The workers' loop, and their side of the lock. |
| core/ | The schedule, the tiles and the other pieces, each with its own tests beside it. |
| tests/ | The tests of the whole package, which `stet test` runs in simulated time. What they share is in tests/helpers/. |
| test/ | The scripts, for what only real threads or a real build can show. `stet test --scripts` runs each file that's directly in it, and test/programs/ has programs that they build. |
| demo/, bench/ | The demo, and the programs that measure times. |
