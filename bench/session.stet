// Times an architect's session. The first coarse picture comes up, a lamp is dragged, and the
// picture is left to complete, while a display draws 60 frames a second. It prints a checksum of
// each session's last frame, which doesn't depend on the timing, and logs the times.
import cli
import cores
import previews { Options, Point, Region, Row, SampleCount, Side }
import shading { Rgb, rgb }
import splitmix
import tasks

// Times an architect's session with a preview.
data Command {
  width: Side = 3840,
  height: Side = 2160,
  tile_size: Side = 32,
  block_size: Side = 8,
  samples: SampleCount = 64,
  moves: u16 = 1000,   // steps in the drag
  poll_us: u16 = 100,  // how long the editor sleeps between looks at the progress
  workers: u8 = 3,
  sessions: u16 = 3,
}

Command is cli.Cli {}

// The lamp lights a square around it, and the floor is noisy to the left of `shade_ends`.
data Scene { lamp: Point, reach: Int, shade_ends: Int, daylight: F32 }

locked port Preview = previews.Scheduler<Scene>

const frame_time = 16_667us

fn sample(scene: Scene, row: Row, edit colors: [Rgb]) {
  fade = 1.0 / F32(scene.reach * scene.reach)
  down = F32(row.y - scene.lamp.y)
  seed = u64((row.sample << 40) + (row.y << 20))
  for at, edit color in colors {
    x = row.x(at)
    across = F32(x - scene.lamp.x)
    var light = scene.daylight + max(1.0 - (across * across + down * down) * fade, 0.0)
    if x < scene.shade_ends {
      light *= F32(splitmix.mix(seed +% u64(x)) >> 40) / 8_388_608.0
    }

    color = rgb(0.3 + F32(x & 255) / 1024.0, 0.4, 0.2 + F32(row.y & 255) / 1024.0) * light
  }
}

// The lamp goes once around an ellipse, and the daylight changes at every 50th move.
fn scene_after(command: Command, move: Int) -> Scene {
  angle = 6.283 * F64(move) / F64(max(command.moves, 1))
  x = (F64(command.width) * (0.5 + 0.3 * angle.cos())).to_int_clamped(0, command.width)
  y = (F64(command.height) * (0.5 + 0.25 * angle.sin())).to_int_clamped(0, command.height)
  Scene {
    lamp: Point { x, y },
    reach: max((command.width * command.height / 40).isqrt(), 1),
    shade_ends: command.width / 3,
    daylight: 0.3 + F32(move / 50 % 8) / 32.0,
  }
}

// This is a tenth of the picture.
fn Scene.lit_region(self) -> Region {
  Point { x, y } = @lamp
  Region { left: x - @reach, top: y - @reach, right: x + @reach + 1, bottom: y + @reach + 1 }
}

fn wait_until(command: Command, is_ready: fn() -> Bool) {
  while not is_ready() and tasks.sleep(1us * command.poll_us) is :woke {}
}

fn drag_lamp(command: Command, start: MonotonicTime) {
  everything = Region { left: 0, top: 0, right: command.width, bottom: command.height }
  wait_until(command, () => Preview.progress().is_covered())
  covered = Clock.monotonic()

  for move in 1..=Int(command.moves) {
    (before, after) = (scene_after(command, move - 1), scene_after(command, move))
    Preview.set_focus(after.lamp)
    if move % 50 == 0 {
      Preview.change(after, [everything])
    } else {
      Preview.change(after, [before.lit_region(), after.lit_region()])
    }

    wait_until(command, () => Preview.progress().is_covered())
  }

  Log.line("first coarse picture: {covered - start}, drag: {Clock.monotonic() - covered}")
}

fn encode(color: Rgb) -> u32 {
  (byte_of(color.r) << 16) | (byte_of(color.g) << 8) | byte_of(color.b)
}

fn byte_of(light: F32) -> u32 { u32((light * 255.0).to_int_clamped(0, 255)) }

// Draws frames until the last scene is complete.
fn display(command: Command, start: MonotonicTime) {
  var screen = List.filled(command.width * command.height, u32(0)), next_frame = start
  var drawing = 0s
  loop {
    progress = Preview.progress()
    began = Clock.monotonic()
    for tile in Preview.take_finished() { tile.draw(edit screen, command.width, encode) }
    drawing += Clock.monotonic() - began
    if progress.generation == command.moves and progress.is_complete() { break }

    next_frame = max(next_frame + frame_time, began)
    if tasks.sleep(next_frame - Clock.monotonic()) is not :woke { break }
  }

  Preview.stop()
  Log.line("complete: {Clock.monotonic() - start}, of which the display drew for {drawing}")
  var checksum: u64 = 0
  for at, pixel in screen { checksum +%= u64(pixel) *% u64(at + 1) }
  Console.print("{checksum}")
}

fn main() -> u8 {
  command = cli.read<Command>("session") catch e { return cli.report(e) }
  Command { width, height, tile_size, block_size, samples, .. } = command
  options = Options { width, height, tile_size, block_size, max_samples: samples }
  for _ in 0..command.sessions {
    start = Clock.monotonic()
    first = scene_after(command, 0)
    with Preview = previews.new(options, first) {
      Preview.set_focus(first.lamp)
      cores.each(2 + Int(command.workers), core => match core {
        0 => drag_lamp(command, start)
        1 => display(command, start)
        else => previews.work(Preview, sample)
      })
    }
  }

  0
}
