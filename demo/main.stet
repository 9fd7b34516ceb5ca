// Drags a lamp across a room before its picture has finished, and reports how soon the preview
// responds. One thread is both the editor and the display, and the others are workers.
import cli
import cores
import io
import previews { Options, Progress, Region, SampleCount, Side, TargetNoise }
import shading { Rgb, vec2 }
import tasks
import ./room { Room }

locked port Preview = previews.Scheduler<Room>

const frame_time = 16ms
const first_place = vec2(5.0, 4.8)
const last_place = vec2(11.2, 4.9)

// Drags a lamp across a room, and reports how soon the preview responds.
data Command {
  width: Side = 1280,          // the picture's width in pixels
  samples: SampleCount = 128,  // the most samples that a pixel gets
  noise: TargetNoise?,         // stop refining a tile once its noise is this low
  moves: u16 = 30,             // steps in the drag; with 0 the lamp starts where it would end
  workers: Workers?,           // worker threads; by default, one for each core but the display's
  out: cli.File?,              // a folder for pictures of the display, in PPM format
}

type Workers = Int where 1 <= it <= cores.most_threads

Command is cli.Cli {}

type Pixel = [u8; 3]
data Snapshot { name: Text, pixels: List<Pixel> }

type Screen {
  width: Side,
  pixels: List<Pixel>,
  tile_samples: Map<Region, Size> = Map(),
  snapshots: List<Snapshot> = [],
}

fn encode(color: Rgb) -> Pixel { [byte_of(color.r), byte_of(color.g), byte_of(color.b)] }

// A square root is close enough to sRGB's curve, and much quicker.
fn byte_of(light: F32) -> u8 { u8((light.sqrt() * 255.0).to_int_clamped(0, 255)) }

fn Screen.refresh(edit self) {
  for tile in Preview.take_finished() {
    tile.draw(edit @pixels, @width, encode)
    @tile_samples[tile.region] = tile.samples
  }
}

// Tiles at the edges have fewer pixels, so they count for less.
fn Screen.mean_samples(self) -> F64 {
  var total = 0
  for region, samples in @tile_samples {
    total += (region.right - region.left) * (region.bottom - region.top) * samples
  }

  F64(total) / F64(@pixels.size)
}

fn Screen.snapshot(edit self, name: Str) {
  @refresh()
  @snapshots.push(Snapshot { name, pixels: @pixels })
}

// Refreshes the screen each frame until the preview has got far enough.
fn Screen.watch_until(edit self, is_enough: fn(Progress) -> Bool) {
  while not is_enough(Preview.progress()) and tasks.sleep(frame_time) is :woke { @refresh() }
}

// Returns the time from `start` until every tile is up to date with the scene.
fn time_to_cover(start: MonotonicTime) -> Duration {
  while not Preview.progress().is_covered() and tasks.sleep(100us) is :woke {}
  Clock.monotonic() - start
}

fn room_after(command: Command, move: Int) -> Room {
  left_to_go = if move == command.moves { F32(0) } else { 1.0 - F32(move) / F32(command.moves) }
  Room { width: command.width, lamp: last_place.mix(first_place, left_to_go) }
}

fn drag_lamp(command: Command, edit screen: Screen) {
  var responses = List<Duration>()
  for move in 1..=Int(command.moves) {
    (before, after) = (room_after(command, move - 1), room_after(command, move))
    start = Clock.monotonic()
    Preview.set_focus(after.lamp_pixel())
    Preview.change(after, [before.lamp_region(), after.lamp_region()])
    responses.push(time_to_cover(start))
    if move == command.moves { screen.snapshot("3-dragged") } else { screen.refresh() }
    _ = tasks.sleep(start + frame_time - Clock.monotonic())
  }

  responses.sort()
  slowest = responses.last() else return
  median = responses[responses.size / 2]
  Console.print("response to a move: {median} at the median, and {slowest} at worst")
}

fn play(command: Command, height: Side, start: MonotonicTime) -> Screen {
  Console.print("first coarse picture: {time_to_cover(start)}")
  var screen = Screen { width: command.width, pixels: List.filled(command.width * height, [0; 3]) }
  screen.snapshot("1-coarse")
  screen.watch_until(_ => Clock.monotonic() - start >= 300ms)
  screen.snapshot("2-refining")

  drag_lamp(command, edit screen)
  dropped = Clock.monotonic()
  screen.watch_until(progress => progress.is_complete())
  Console.print("complete: {Clock.monotonic() - dropped} after the lamp was put down")
  screen.snapshot("4-complete")
  if command.noise is not none {
    Console.print("mean samples for a pixel: {screen.mean_samples().to_fixed(1)}")
  }

  screen
}

fn save(screen: Screen, folder: Path) {
  io.make_folders(folder)
  for snapshot in screen.snapshots {
    var file = concat(["P6\n{screen.width} {screen.pixels.size / screen.width}\n255\n"])
    for pixel in snapshot.pixels { file.extend(pixel) }
    io.save("{folder}/{snapshot.name}.ppm", file)
  }
}

fn main() -> u8 {
  command = cli.read<Command>("demo") catch e { return cli.report(e) }
  workers = command.workers else max(cores.count() - 1, 1)
  (width, height) = (command.width, (command.width * 9).ceil_div(16))
  Console.print("{width} by {height} pixels, {workers.with_noun("worker", "workers")}")

  first_room = room_after(command, 0)
  options = Options { width, height, max_samples: command.samples, target_noise: command.noise }
  with Preview = previews.new(options, first_room) {
    Preview.set_focus(first_room.lamp_pixel())
    start = Clock.monotonic()
    cores.each(1 + workers, core => {
      if core > 0 { return previews.work(Preview, room.sample) }

      screen = play(command, height, start)
      Preview.stop()
      if command.out is some(folder) { save(screen, folder.path()) }
    })
  }

  0
}
