# previews

This package schedules a progressive picture, such as a ray tracer's preview, so that it responds at once when the scene is edited. You supply a *sampler*, which is a function that takes one sample of some pixels. Worker threads call it, and a display takes the finished tiles without stopping them.

The picture is divided into square tiles, and a *pass* is one piece of work on one tile. A tile's first pass is *coarse*, and takes one sample for each block of pixels. Its later passes are *refinements*, which bring each pixel to 1, 2, 4, 8, 16, 24… samples. Noisy and watched tiles are refined first. When the scene changes, only the tiles that it affects start again, and their coarse passes go before any refinement.

## An example

Make a project and add this package to it, where DIR is the package's folder.

    stet new lamp tool empty
    cd lamp
    stet add DIR local/previews
    echo "  may use tasks" >>package.stet

Save this program as src/main.stet. It moves a lamp while three workers draw the picture, and `stet run src/main.stet` prints `under the lamp: 1`.

```stet
import cores
import shading { Rgb, gray }
import tasks
import local/previews { Options, Point, Region, Row }

data Scene { lamp_x: Int }

locked port Preview = previews.Scheduler<Scene>

// Takes one sample of each pixel that it's asked for. A real one would trace rays.
fn sample(scene: Scene, row: Row, edit colors: [Rgb]) {
  for at, edit color in colors {
    color = gray(if (row.x(at) - scene.lamp_x).abs() < 50 { 1.0 } else { 0.1 })
  }
}

fn lit_by(lamp_x: Int) -> Region {
  Region { left: lamp_x - 50, top: 0, right: lamp_x + 50, bottom: 360 }
}

fn move_lamp_and_display() {
  // The regions have to cover every pixel that now looks different.
  Preview.change(Scene { lamp_x: 400 }, [lit_by(100), lit_by(400)])
  Preview.set_focus(Point { x: 400, y: 180 })

  var screen = List.filled(640 * 360, shading.black)
  while tasks.sleep(16ms) is :woke {
    // Asking for the progress first makes sure that the last take has the last tiles.
    progress = Preview.progress()
    for tile in take Preview.take_finished() { tile.draw(edit screen, 640, color => color) }
    if progress.is_complete() { break }
  }

  Console.print("under the lamp: {screen[400].g}")
  Preview.stop()
}

fn main() {
  options = Options { width: 640, height: 360, max_samples: 32 }
  with Preview = previews.new(options, Scene { lamp_x: 100 }) {
    cores.each(4, core => {
      if core == 0 { move_lamp_and_display() } else { previews.work(Preview, sample) }
    })
  }
}
```

Keep all that the sampler reads in the scene, so that one worker can finish with the old scene while others start on the new one. Put its large parts in `Frozen`s, so that each new scene shares those that didn't change.

## The calls

| Call | What it does |
|-|-|
| `previews.work(Preview, sampler)` | Works until it's stopped or canceled, and sleeps when there's nothing to do. If the sampler fails, so does this. A pass that fails or is canceled is left for another worker, so a sampler whose wait is canceled can just return. |
| `previews.work_once(Preview, sampler)` | Does one piece of that work, for a loop of your own. |
| `Preview.change(scene, regions)` | Replaces the scene, and restarts the tiles that the regions touch. Each change begins a new *generation*. |
| `Preview.set_focus(point)` | Says where the user is looking, or with `none` that there's no focus. |
| `Preview.take_finished()` | Returns the latest version of each tile that has finished a pass, or been offered again, since the last call. |
| `Preview.progress()` | Counts the changes so far, the tiles that are up to date or *covered*, and those that are complete. |
| `Preview.set_quality(quality)` | Changes when a tile has enough samples, and loses none of them. |
| `Preview.offer_again()` | Offers the refined tiles to `take_finished` again, and takes no sample. |
| `Preview.stop()` | Makes the workers return, for good. |

A `Tile` has a `region`, a count of `samples` (0 while it's coarse), the `generation` that its oldest samples came from, `noise()`, `color_at(x, y)` and `draw`. Noise is the estimated error of its pixels, where white is 1, so scale your samples for the display.

| Option | Default | Meaning |
|-|-|-|
| `tile_size` | 32 | The pixels along a tile's side. |
| `block_size` | 8 | The pixels along a coarse block's side. |
| `max_samples` | 256 | The most samples that a pixel needs, from 1 to 65,536. A mean is an F32, and would drift with more. |
| `target_noise` | none | The noise at which a tile can stop early, from 0 to 1. |
| `min_samples` | 16 | The fewest samples that can meet the target, from 2 to 65,536. |
| `samples_per_pass` | 8 | The most that one pass adds to a pixel, from 1 to 65,536. |
| `noise_weight`, `focus_weight` | 100, 4 | How much noise and the focus count in [the order of work](#the-order-of-work). |
| `focus_radius` | 128 | The distance in pixels at which the focus counts half. |

A value that's out of range is refused by the compiler if it can tell, and otherwise by a panic. To test input first, use `SampleCount.of`, `TargetNoise.of` and `MinSamples.of`.

### Choosing the quality

A tile has *enough* once it has `max_samples`, even if that's less than `min_samples`. With a target, it also has enough once it has `min_samples` and its noise is at most the target. Noise that isn't finite meets no target. A tile is judged between passes, so a `min_samples` of 17 gives it 24. It's *complete* when it has enough and no worker is adding to it.

Any thread can call `set_quality` at any time, for instance to raise a draft to a final picture. A `Quality` needs all three of its values, so to alter one, write `Quality { ..options.quality(), target_noise: 0.01 }`. A tile that now needs more carries on from its own samples, and one that has more than it needs keeps them. Don't `stop` after a draft, since nothing starts work after that.

### Drawing it all again

For a new exposure, or a window that comes back, call `offer_again` and take the tiles as usual. Any thread can make the call at any time, even after a stop. The tiles come in no promised order, each just as it was, and a complete picture comes back whole in the next take.

A tile whose latest version is coarse isn't offered again, so the display has to wait for its next pass. That includes a tile that was refined before a change, since the old scene mustn't be drawn over the new one.

## Limits

- **A tile can look clean before a rare bright sample has turned up,** as in a caustic. It then stops too dark, whatever the target. Raise `min_samples` for such scenes, and for final pictures.
- **A sampler that always fails at one pixel stops the whole picture,** for a caller who retries, since the pass that failed keeps its place in line.
- **Work in time slices never finishes if a pass is longer than a slice,** since each cancel drops the pass. A smaller `samples_per_pass` helps.
- **One call of `work_once` can last for a whole drag that outruns its worker,** since a refinement that it has begun waits for every coarse pass that comes meanwhile.

### Long drags

A drag may change the scene faster than the workers can answer. A change *cuts a coarse pass short* if it touches that tile while a worker has the pass. A *step* is the time from one such change to the next, wherever they are. A change that touches no tile makes no difference.

A tile's *standing* records how its coarse passes have fared since it last finished one, and decides whose goes first.

1. A tile that was cut short after less than a whole step goes first in the next one. Those that were cut short more than once lead.
2. The usual tiles come next.
3. A *slow* tile, for which a whole step wasn't enough, goes last, even under the focus.

A slow tile may stop being slow, so now and then one gets a *turn*, in which it goes ahead of all the others. A turn comes in every 16th step, and in the step after a slow tile has finished.

So the quick tiles keep being drawn, and each is reached if a step has time for a row of pixels and its coarse pass. The scheduler has no clock, which sets these limits:

- **It takes a try to learn that a tile is slow,** and little else may be drawn meanwhile. That's about a step for each tile of a slow object, so about 2 s for 100 tiles with a move every 16 ms. A tile on its own can take the length of its pass, and three steps more. It's learned anew once the tile has finished a pass.
- **A slow tile may wait for the drag to end.** One that has stopped being slow waits for time to spare, or for its turn.
- **A turn that fails costs one worker a step or two.** Turns come sooner if changes elsewhere also cut passes short.
- **A worker finishes its row,** even of a slow tile. So a row that's longer than a step costs the other tiles that many steps.
- **The focus can hold a tile back** for `focus_weight` times as many passes as there are tiles. That's a long time if a step only has room for a few.

### Old scenes

A large scene is slow to free, so the scheduler holds up to 16 old ones until every tile is covered again. That's room for a burst of eight changes while another eight are held. One worker at a time then frees them, outside the scheduler's lock. Each worker also holds the scene of its pass, and of a refinement that it has paused.

- **A lone worker answers late while it's freeing a scene.** If no other worker is busy, it first waits for 1 ms with no change, unless all 16 are held, so that it doesn't start in the middle of a burst. `work_once` doesn't wait before or after its piece of work, so give a loop of your own a second worker.
- **Beyond 16, `change` frees the oldest,** under the lock, so other calls wait meanwhile. That happens with no workers, in a drag that outruns them, or if the changes all come within one of their rows.

## Time and memory

The demo drags a lamp across a synthetic room, prints how soon the preview responded, and saves four pictures of the display.

    stet build demo/main.stet -o tmp/demo
    tmp/demo --width 1920 --out tmp/pictures

With `--samples 256 --noise 0.004` in place of those options, it reports that a pixel needed 54.8 samples on average.

bench/session.stet drags a lamp through 1,000 moves with a sampler of a few nanoseconds, and leaves the picture to reach 64 samples while a display draws 60 frames a second. bench/main.stet times single calls.

These times were measured by hand, with three workers on a shared 4-core machine with AVX-512. They can vary by half or more from run to run.

| What | Picture | Time |
|-|-|-|
| The demo's first coarse picture | 1920 by 1080 | 3 ms |
| | 3840 by 2160 | 8 ms |
| The demo's response to a move | 1920 by 1080 | 0.6 ms |
| | 3840 by 2160 | 2.5 ms |
| The whole session | 3840 by 2160 | 0.9 s, of which the drag takes 0.4 s |
| `set_quality` or `offer_again` | 3840 by 2160 | Under 0.2 ms, so either can follow a slider |

- **Keep the default tile and block sizes** if you can. They have loops of their own, and a short sampler is often compiled into them as vector code. The colors are the same on any processor.
- **A sampler can be slower in the scheduler than outside it.** The four in bench/costly.stet, which loop for each pixel, take less than 1.3 times as long. That figure only holds for those four. Another, which hashes in a loop and then tests for a lamp, took twice as long.
- **Time your sampler with and without `simd`.** One that runs a whole loop for each pixel can take ten times as long as a `simd fn`, but one whose loop stops at its first hit is about twice as fast. A short sampler can gain too, if it also calls `simd512.enable()`.
- **Merge regions that mostly overlap.** `change` visits each region's tiles under the lock, so 1,000 regions that each cover 3840 by 2160 take about 10 ms.
- **A pixel takes 12 bytes** from its first sample on, even once it's complete. The session's peak is about 180 MB, of which 100 are for those, 33 for the screen, and most of the rest for versions that the display still held. Writing `for tile in take …`, as the example does, frees each as it's drawn.
- **Your own project's `stet prove` or release takes about 10 s longer** the first time, since it proves some of this package's claims again.

## What's proved, and what's only tested

These rules are proved:

- **A change** takes each tile that its regions overlap back to no samples, and every pass that was out for those tiles is refused from then on. The other tiles keep their counts and their passes.
- **Passes go to the tiles that need them.** Until a stop, a worker that asks for any pass gets one if some tile has no pass out and doesn't have enough. It never gets one for a tile that has enough. A refinement has exactly the size that's due, and no tile is in a batch twice.
- **Coarse passes go before any refinement,** by standing and then by score. A slow tile only goes ahead of the others on a turn, and only usual tiles share a batch.
- **Refinements go by score,** and none overtakes a tile that has waited longer by more than `noise_weight + focus_weight` rounds. The next section explains scores, rounds and batches.
- **A pass that's taken back** and isn't outdated is either counted and offered to the display, or given back. One that's given back keeps its place in line, unless its tile now has enough. Only a change, or a pass of its own, alters a tile's count.
- **A covered tile's latest version** has exactly the tile's count of samples, and a generation no earlier than the tile's last change. If it has samples, its `noise()` is the one that the tile is judged by.
- **`take_finished`** returns the latest version of each tile that was offered since its last call, once. `offer_again` offers just the tiles whose latest version has samples, which include every complete tile, and alters no version, count or wait.
- **`set_quality`** judges every tile again, and alters no count, noise, generation or pass that's out. It gives the display nothing.
- **`progress`** calls the picture covered, or complete, just when every tile is.
- **A worker that asks between rows** is told to drop its pass just when there has been a stop, or a change to its own tile. It isn't told to go on refining while a coarse pass is waiting, or while more than eight old scenes are held and no worker is freeing them.
- **The scheduler holds at most 16 old scenes,** and while it holds fewer, `change` drops none of those. Until a stop, no worker is given one to free while a coarse pass is waiting, or while a tile is uncovered and at most eight are held.
- **The schedule doesn't panic or search forever** when it hands out, counts or takes back a pass, or gets a change, a focus or a quality. That's unless memory runs out, there have been 2^56 passes or changes, or the first check below fails.

The proofs are about counts and generations, and stop short of the colors. They take one call at a time, cover the calls that return, and are made for the types of scene in this project. Those of the order of work are about core/schedule.stet alone, and take each tile's noise, closeness and standing as given.

Two rules are checked on every call instead, and only a bug in this package could fail one, which would end the program. A pass that comes back is outdated, or is the one that its tile is waiting for. Unless it's outdated, the version that it added to is still up to date.

Everything else is only tested, with plain models, in simulated time and on real threads. That includes these rules:

- A version's colors are the means of just its own samples, with none from before its tile's last change, and are the same however the quality has changed.
- The noise, the closeness, the tiles' edges, drawing and the counts that `progress` gives are right.
- Workers get their passes in the schedule's order, every pass is taken back, and the whole picture is completed.
- Workers hear of a change or a stop within a row, or a pass of a batch, and a pass that fails or is canceled isn't counted. Others take over from a worker that's ended.
- A drag is answered and reaches every tile, the right tiles are found to be slow, turns come when they should, and batches have the right lengths.
- `change` keeps the scene that it replaces, nothing else frees one early, and they're all freed in the end.

## How it works

### The order of work

Among refinements, and among coarse passes of the same standing, the highest score goes first.

    score = rounds waited + noise_weight × noise + focus_weight × closeness

A *round* is as many passes as there are tiles, so by default 1% of noise is worth a round of waiting. Noise above 1 counts as 1. Closeness is 1 for the tile under the focus, and 0.5 at `focus_radius` from it.

Between rows, a worker drops a pass that a change has outdated. If its own tile wasn't affected, it pauses its refinement, does the coarse passes that are waiting, and carries on.

Coarse passes are tiny, so those of usual tiles go out in *batches*, and a worker looks for a change after each pass of one. After each change, a batch takes at most as many samples as one row of a refinement. As passes finish, batches grow to as many as eight such rows. Once a change has wasted a finished coarse pass, they start from a single pass, so that a slow sampler still answers a quick drag.

### Where things are

| Place | What it holds |
|-|-|
| previews.stet | The calls that a caller makes. |
| workers/ | The workers' loop, and their side of the lock. |
| core/ | The schedule, the tiles and the other pieces, with their own tests beside them. |
| tests/ | The tests of the whole package, which `stet test` runs in simulated time. What they share is in tests/helpers/. previews.tests has the few that make the workers' private calls. |
| test/ | The scripts, for what only real threads or a real build can show. `stet test --scripts` runs each file in it, so the programs that they only build are in tests/programs/. |
| demo/, bench/ | The demo, and the programs that measure times. |
| NOTES.md | The rules that must always hold, and the finer ones that this page leaves out. |
