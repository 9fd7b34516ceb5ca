// When old scenes are freed. A large one takes a while, so that mustn't come before the response.
import previews { Options, Region, Row, SampleCount }
import shading { Rgb, gray }
import sim
import tasks
import ./helpers/pictures { both_tiles, quick_pair }
import ./helpers/stripes { strip, stripe, tall }

type Mesh = Frozen<List<u8>>
data Scene { generation: Size = 0, meshes: List<Mesh> }

shared port Preview = previews.Scheduler<Scene>

const everything = Region { left: 0, top: 0, right: 12, bottom: 64 }

fn new_mesh() -> Mesh { Frozen.of(List.filled(1000, u8(0))) }

// Editing a mesh copies it only if something else still has it.
fn is_in_a_scene(take mesh: Mesh) -> Bool {
  sim.bytes_allocated(() => mesh.edit_value(bytes => bytes[0] = 1)) >= 1000
}

type Call = Int where 0 <= it < 500

test "a worker frees the old scene after the response to a change, and not before" (
  changed_at: Call,
) {
  set_time_limit(120s)
  var meshes: List<Mesh> = [new_mesh()], call = 0
  look_at_response = each(true, false)
  with Preview = previews.new(tall, Scene { meshes }) {
    previews.work(Preview, (scene, _, edit colors) => {
      if call == changed_at {
        Preview.change(Scene { generation: 1, meshes: [new_mesh()] }, [everything])
      }

      call += 1
      is_coarse = colors.size == 2
      if scene.generation == 1 and is_coarse == look_at_response and meshes.pop() is some(mesh) {
        expect is_in_a_scene(take mesh) == is_coarse
        Preview.stop()
      }
    })
  }
}

test "old scenes don't pile up in a drag that outruns the worker" {
  var meshes: List<Mesh> = [new_mesh()], freed = 0
  with Preview = previews.new(tall, Scene { meshes }) {
    previews.work(Preview, (scene, _, edit _colors) => {
      if scene.generation < Preview.progress().generation { return }

      // That leaves the worker's scene and the 16 before.
      if meshes.size > 17 {
        expect not is_in_a_scene(meshes.remove(0))
        freed += 1
      }

      mesh = new_mesh()
      meshes.push(mesh)
      Preview.change(Scene { generation: scene.generation + 1, meshes: [mesh] }, [everything])
      if freed == 20 { Preview.stop() }
    })
  }
}

// The test's own pointers to the meshes of each generation. Each look at a scene uses one up.
type History { looks: Size, meshes: List<List<Mesh>> = [] }

fn History.next_scene(edit self) -> Scene {
  meshes = List.filled_by(@looks, _ => new_mesh())
  @meshes.push(meshes)
  Scene { generation: @meshes.size - 1, meshes }
}

fn History.old_scenes_held(edit self) -> Int {
  var held = 0
  for generation in 0..@meshes.size - 1 {
    held += Int(is_in_a_scene(@meshes[generation].pop() else panic("there are enough looks")))
  }

  held
}

fn sample(scene: Scene, _row: Row, edit colors: [Rgb]) { colors.fill(gray(F32(scene.generation))) }

// Each change says which of the three tiles it touches.
type Burst = List<[Bool; 3]> where 1 <= it.size <= 8
type Workers = Int where 1 <= it <= 3
type Ticks = Int where 0 <= it <= 30

// A call of the sampler takes a tick. A test's sleeps are whole milliseconds, so a quicker tick is
// 0s, which lets the other tasks have a turn.
data Pace { tick: Duration = 1ms, start: Ticks = 0, gap: Ticks = 0 }

fn Pace.wait(self, ticks: Int) {
  for _ in 0..ticks { _ = tasks.sleep(@tick) }
}

fn play_burst(burst: Burst, pace: Pace, edit history: History) {
  pace.wait(pace.start)
  for touched in burst {
    pace.wait(pace.gap)
    regions = [0, 1, 2].filter(tile => touched[tile]).map(tile => stripe(tile))
    Preview.change(history.next_scene(), regions)
  }

  loop {
    expect history.old_scenes_held() == burst.size
    pace.wait(1)
    if Preview.progress().is_covered() { break }
  }

  // A refinement takes up to 32 ticks.
  _ = tasks.sleep(40ms)
  expect history.old_scenes_held() == 0
}

fn expect_no_wait(burst: Burst, pace: Pace, workers: Workers, max_samples: SampleCount) {
  var history = History { looks: 24 }
  with Preview = previews.new(Options { ..strip, max_samples }, history.next_scene()) {
    _ = tasks.all(
      () => {
        play_burst(burst, pace, edit history)
        Preview.stop()
      },
      () => tasks.each_index(workers, _ => previews.work(Preview, (scene, row, edit colors) => {
        pace.wait(1)
        sample(scene, row, edit colors)
      })),
    )
  }
}

test "a burst's old scenes are all held until its response is out, and then freed" (
  burst: Burst,
  workers: Workers,
  start: Ticks,
) {
  set_time_limit(120s)
  expect_no_wait(burst, Pace { start }, workers, each(1, 1000))
}

test "idle or busy workers hold the scenes of two or eight whole changes until the response" {
  expect_no_wait(List.filled(each(2, 8), [true; 3]), Pace { start: 30 }, 2, each(1, 1000))
}

test "a lone worker frees nothing in a burst, even if it has time to answer each change" (
  burst: Burst,
  start: Ticks,
  gap: Ticks,
) {
  set_time_limit(120s)
  expect_no_wait(burst, Pace { tick: 0s, start, gap }, 1, each(1, 40))
}

test "a worker that's the last to have an old scene doesn't free it before a response" {
  var history = History { looks: 24 }, coarse_calls = 0
  with Preview = previews.new(strip, history.next_scene()) {
    previews.work(Preview, (scene, row, edit colors) => {
      is_coarse = colors.size == 2
      if scene.generation == 0 and not is_coarse {
        // The first change leaves this refinement to go on with its scene, and the second ends it.
        region = if row.y == 0 { stripe((row.x(0) / 4 + 1) % 3) } else { everything }
        Preview.change(history.next_scene(), [region])
      } else if scene.generation == 2 {
        expect history.old_scenes_held() == if is_coarse { 2 } else { 0 }
        if is_coarse { coarse_calls += 1 } else { Preview.stop() }
      }
    })
  }

  expect coarse_calls == 6
}

test "with no worker, old scenes don't pile up, and one that starts later draws the last" {
  changes = each(17, 18, 100, 1000)
  var history = History { looks: 2 }
  with Preview = previews.new(strip, history.next_scene()) {
    for _ in 0..changes { Preview.change(history.next_scene(), [everything]) }
    expect history.old_scenes_held() <= 16

    while previews.work_once(Preview, sample) {}
    expect history.old_scenes_held() == 0
    expect Preview.progress().is_complete() and Preview.progress().generation == changes

    tiles = Preview.take_finished()
    expect tiles.size == 3
    for tile in tiles {
      expect tile.generation == changes and tile.color_at(tile.region.left, 0) == gray(F32(changes))
    }
  }
}

test "after a stop, a worker frees the old scene as it returns, though no tile is covered" {
  var history = History { looks: 2 }
  with Preview = previews.new(quick_pair, history.next_scene()) {
    Preview.change(history.next_scene(), [both_tiles])
    Preview.stop()
    expect history.old_scenes_held() == 1

    previews.work(Preview, (_, _, edit _colors) => panic("it sampled after a stop"))
    expect history.old_scenes_held() == 0 and Preview.progress().covered_tiles == 0
  }
}

// Makes a change for each list of regions, with no wait in which a worker could free a scene.
fn expect_burst_frees_none(burst: [List<Region>], edit history: History) {
  held = history.old_scenes_held()
  for regions in burst { Preview.change(history.next_scene(), regions) }
  expect history.old_scenes_held() == held + burst.size
}

test "bursts that touch no tile free no scene, and cost the long passes that are out nothing" {
  sim.set_max_delay(0ms)
  off_picture = Region { left: -50, top: 0, right: -1, bottom: 10 }
  var history = History { looks: 6 }
  with Preview = previews.new(Options { width: 64, height: 64 }, history.next_scene()) {
    (_, calls) = tasks.all(
      () => {
        for _ in 0..3 {
          _ = tasks.sleep(150ms)
          expect_burst_frees_none(List.filled(8, [off_picture]), edit history)
        }

        while not Preview.progress().is_complete() { _ = tasks.sleep(1s) }
        Preview.stop()
      },
      () => tasks.map([0, 1], _ => {
        var count = 0
        previews.work(Preview, (_, row, edit _colors) => {
          if row.sample >= 8 { _ = Timer.sleep(3200us) }
          count += 1
        })

        count
      }),
    )

    // Each tile took 4 calls for its coarse pass, and 32 for each sample.
    expect calls.sum() == 4 * (4 + 32 * 256)
    expect Preview.take_finished().map(tile => tile.samples) == [256, 256, 256, 256]
  }
}

// Up to eight changes, which all touch the same tiles.
data Edit { changes_short: Shortfall, tiles: List<Int>? }
type Shortfall = Int where 0 <= it < 8
type Edits = List<Edit> where 4 <= it.size <= 8

// A row takes 5 ms, and a refinement 320 ms. The fourth tile may be of glass, and then one more
// worker is in its coarse pass throughout.
test "however many bursts come, and whatever they touch, none of their calls frees a scene" (
  edits: Edits,
  workers: Workers,
  has_glass: Bool,
) {
  set_time_limit(120s)
  sim.set_max_delay(0ms)
  options = Options { width: 256, height: 64, tile_size: 64, block_size: 32, samples_per_pass: 1 }
  var history = History { looks: 16 }
  with Preview = previews.new(options, history.next_scene()) {
    tasks.cancel_when(
      () => for step in edits {
        _ = tasks.sleep(50ms)
        regions = (step.tiles else []).map(tile => {
          left = 64 * tile.floor_mod(3)
          Region { left, top: 0, right: left + 1, bottom: 1 }
        })

        expect_burst_frees_none(List.filled(8 - step.changes_short, regions), edit history)
      },
      () => tasks.each_index(workers + Int(has_glass), _ => {
        previews.work(Preview, (_, row, edit _colors) => {
          _ = tasks.sleep(if has_glass and row.x(0) >= 192 { 1h } else { 5ms })
        })
      }),
    )
  }
}
