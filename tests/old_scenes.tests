// When old scenes are freed. A large one takes a while, so that mustn't come before the response.
import previews { Options, Region }
import sim
import ./stripes { strip }

type Mesh = Frozen<List<u8>>
data Scene { generation: Size = 0, mesh: Mesh }

shared port Preview = previews.Scheduler<Scene>

// There are 48 tiles, so coarse passes go out in batches.
const tall = Options { ..strip, height: 64 }
const everything = Region { left: 0, top: 0, right: 12, bottom: 64 }

fn new_mesh() -> Mesh { Frozen.of(List.filled(1000, u8(0))) }

// Editing a mesh copies it only if something else still has it.
fn is_in_a_scene(take mesh: Mesh) -> Bool {
  sim.bytes_allocated(() => mesh.edit_value(bytes => bytes[0] = 1)) >= 1000
}

type Call = Int where 0 <= it < 500

test "a worker frees the old scene after the response to a change, and not before" (
  changed_at: Call,
) {
  set_time_limit(120s)
  var meshes: List<Mesh> = [new_mesh()], call = 0
  look_at_response = each(true, false)
  with Preview = previews.new(tall, Scene { mesh: meshes[0] }) {
    previews.work(Preview, (scene, _, edit colors) => {
      if call == changed_at {
        Preview.change(Scene { generation: 1, mesh: new_mesh() }, [everything])
      }

      call += 1
      is_coarse = colors.size == 2
      if scene.generation == 1 and is_coarse == look_at_response and meshes.pop() is some(mesh) {
        expect is_in_a_scene(take mesh) == is_coarse
        Preview.stop()
      }
    })
  }
}

test "old scenes don't pile up in a drag that outruns the worker" {
  var meshes: List<Mesh> = [new_mesh()], freed = 0
  with Preview = previews.new(tall, Scene { mesh: meshes[0] }) {
    previews.work(Preview, (scene, _, edit _colors) => {
      if scene.generation < Preview.progress().generation { return }

      // That leaves the worker's scene and the one before.
      if meshes.size > 2 {
        expect not is_in_a_scene(meshes.remove(0))
        freed += 1
      }

      mesh = new_mesh()
      meshes.push(mesh)
      Preview.change(Scene { generation: scene.generation + 1, mesh }, [everything])
      if freed == 20 { Preview.stop() }
    })
  }
}
