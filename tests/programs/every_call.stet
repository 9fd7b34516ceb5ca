// For test/importer.sh, which proves and runs this in a project of its own. It makes each of a
// caller's calls: it moves a lamp, raises a draft to a final picture, and draws that again.
import cores
import previews { Options, Point, Quality, Region, Row }
import shading { Rgb, gray }
import tasks

data Scene { lamp_x: Int }

locked port Preview = previews.Scheduler<Scene>

// Takes one sample of each pixel that it's asked for. A real one would trace rays.
fn sample(scene: Scene, row: Row, edit colors: [Rgb]) {
  for at, edit color in colors {
    color = gray(if (row.x(at) - scene.lamp_x).abs() < 50 { 1.0 } else { 0.1 })
  }
}

fn lit_by(lamp_x: Int) -> Region {
  Region { left: lamp_x - 50, top: 0, right: lamp_x + 50, bottom: 360 }
}

fn display_until_complete(edit screen: [Rgb], exposure: F32 = 1.0) {
  while tasks.sleep(16ms) is :woke {
    progress = Preview.progress()
    for tile in take Preview.take_finished() {
      tile.draw(edit screen, 640, color => color * exposure)
    }

    if progress.is_complete() { break }
  }
}

fn edit_and_display() {
  // Move the lamp. The regions have to cover every pixel that now looks different.
  Preview.change(Scene { lamp_x: 400 }, [lit_by(100), lit_by(400)])
  Preview.set_focus(Point { x: 400, y: 180 })

  var screen = List.filled(640 * 360, shading.black)
  display_until_complete(edit screen)

  // Raise the draft to a final picture. Each tile carries on from the samples that it has.
  Preview.set_quality(Quality { max_samples: 1024, target_noise: 0.002, min_samples: 64 })
  display_until_complete(edit screen)

  Console.print("under the lamp: {screen[400].g}")

  // The exposure slider moves. The display has kept no tiles, so it asks for them again.
  Preview.offer_again()
  display_until_complete(edit screen, exposure: 0.5)

  Console.print("at half the exposure: {screen[400].g}")
  Preview.stop()
}

fn main() {
  draft = Options { width: 640, height: 360, max_samples: 32, target_noise: 0.02 }
  with Preview = previews.new(draft, Scene { lamp_x: 100 }) {
    cores.each(4, core => {
      if core == 0 { edit_and_display() } else { previews.work(Preview, sample) }
    })
  }
}
