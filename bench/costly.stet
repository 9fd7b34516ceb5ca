// Times a sampler that loops for each pixel, as a real tracer does, on one thread. For comparison,
// it also times the scheduler with no sampler, and the same calls of the sampler with no scheduler.
import cli
import previews { Options, Row, Side }
import shading { Rgb, gray }
import splitmix

// Times a costly sampler.
data Command {
  sampler: Sampler = :spheres,
  tile_size: Side = 32,
  steps: u16 = 100,      // the length of each pixel's loop
  coarse: Bool = false,  // stop at the first coarse picture
}

type Sampler = spheres | hashes | lights | orbits

Command is cli.Cli { sampler as "--sampler" }

data Sphere { x: F32, y: F32, z: F32, r: F32 }
data Scene { spheres: List<Sphere>, hashes: Int }

locked port Preview = previews.Scheduler<Scene>

fn sample_spheres(scene: Scene, row: Row, edit colors: [Rgb]) {
  for at, edit color in colors {
    bits = splitmix.mix(u64((row.sample << 40) + (row.y << 20) + row.x(at)))
    (x, y) = (F32(row.x(at)) + F32(bits & 255) / 256.0, F32(row.y) + F32(bits >> 56) / 256.0)
    var depth = F32(1000)
    for s in scene.spheres {
      inside = s.r * s.r - (x - s.x) * (x - s.x) - (y - s.y) * (y - s.y)
      if inside > 0.0 and s.z - inside.sqrt() < depth { depth = s.z - inside.sqrt() }
    }

    color = gray(depth / 1000.0)
  }
}

fn sample_hashes(scene: Scene, row: Row, edit colors: [Rgb]) {
  for at, edit color in colors {
    var bits = u64((row.sample << 40) + (row.y << 20) + row.x(at))
    for _ in 0..scene.hashes { bits = splitmix.mix(bits) }
    color = gray(F32(bits & 1023) / 1024.0)
  }
}

fn sample_lights(scene: Scene, row: Row, edit colors: [Rgb]) {
  for at, edit color in colors {
    (x, y) = (F32(row.x(at)) + F32(row.sample) / 16.0, F32(row.y))
    var light = F32(0)
    for s in scene.spheres {
      light += s.r / (1.0 + (x - s.x) * (x - s.x) + (y - s.y) * (y - s.y))
    }

    color = gray(light)
  }
}

fn sample_orbits(scene: Scene, row: Row, edit colors: [Rgb]) {
  for at, edit color in colors {
    var place = F32(row.x(at) + row.y + row.sample) / 2000.0
    for _ in scene.spheres { place = 3.7 * place * (1.0 - place) }
    color = gray(place)
  }
}

fn sphere(i: Int) -> Sphere {
  Sphere { x: F32(i * 37 % 640), y: F32(i * 91 % 360), z: F32(300 + i), r: 25 }
}

fn new_scene(command: Command) -> Scene {
  Scene { spheres: List.filled_by(command.steps, sphere), hashes: command.steps }
}

fn micros_for(work: fn()) -> Int {
  start = Clock.monotonic()
  work()
  (Clock.monotonic() - start).micros()
}

fn micros_to_render(command: Command, sampler: fn(Scene, Row, edit [Rgb])) -> Int {
  options = Options { width: 640, height: 360, tile_size: command.tile_size, max_samples: 16 }
  with Preview = previews.new(options, new_scene(command)) {
    micros_for(() => {
      while previews.work_once(Preview, sampler) {
        if command.coarse and Preview.progress().is_covered() { break }
      }
    })
  }
}

fn measure(command: Command, sampler: fn(Scene, Row, edit [Rgb])) {
  Console.print("together: {micros_to_render(command, sampler)} us")

  var calls = List<(Row, Size)>()
  scheduling = micros_to_render(command, (_, row, edit colors) => calls.push((row, colors.size)))
  Console.print("scheduler: {scheduling} us")

  scene = new_scene(command)
  var colors = List.filled(command.tile_size, shading.black), checksum = 0.0
  sampling = micros_for(() => {
    for (row, size) in calls {
      sampler(scene, row, edit colors[..size])
      checksum += colors[0].g
    }
  })

  Console.print("sampler: {sampling} us, with a checksum of {checksum}")
}

fn main() -> u8 {
  command = cli.read<Command>("costly") catch e { return cli.report(e) }
  match command.sampler {
    :spheres => measure(command, sample_spheres)
    :hashes => measure(command, sample_hashes)
    :lights => measure(command, sample_lights)
    :orbits => measure(command, sample_orbits)
  }

  0
}
