// Times whole frames. With a word as its argument, it only times the cases that have it in their
// name.

import random
import shadows { Camera, Light, Object, Scene, rgb }
import vectors { vec3 }
import /demo/crypt { Crypt }
import ./checksum { checksum_of }

const frames = 60

// A field of 2,500 blocks under 16 lights, seen from among them.
fn field() -> Scene {
  var rng = random.new(1)
  cube = shadows.cube()
  var objects: List<Object> = [
    Object { mesh: cube, at: vec3(0.0, -0.5, 0.0), scale: vec3(200.0, 1.0, 200.0) },
  ]
  for n in 0..2500 {
    at = vec3(2.0 * F64(n % 50) - 49.0, 0.0, 2.0 * F64(n / 50) - 49.0)
    objects.push(Object { mesh: cube, at, scale: vec3(0.7, 1.0 + 3.0 * rng.float(), 0.7) })
  }

  lights = List.filled_by(16, n => {
    at = vec3(12.0 * F64(n % 4) - 18.0, 2.5, 12.0 * F64(n / 4) - 24.0)
    Light { at, reach: 12.0, color: rgb(rng.float(), rng.float(), rng.float()) }
  })

  Scene { objects, lights }
}

// Prints the median time of a frame, and a checksum that shows whether a change has moved a pixel.
fn time(name: Str, shot: fn(F64) -> (Scene, Camera)) {
  if not Env.args().all(word => name.contains(word)) { return }
  var times = List<Duration>(), checksum: u32 = 0, triangles = 0
  for n in 0..frames {
    (scene, camera) = shot(crypt.lap * F64(n) / F64(frames))
    start = Clock.monotonic()
    frame = shadows.render(scene, camera)
    times.push(Clock.monotonic() - start)
    checksum = checksum_of(frame, checksum)
    triangles = scene.objects.sum(object => object.mesh.triangles().size)
  }

  median = (times.sorted()[frames / 2].float_seconds() * 1000.0).to_fixed(1)
  Console.print("{name}, {triangles.with_commas()} triangles: {median} ms ({checksum.hex(8)})")
}

fn main() {
  (plain, fine, blocks) = (Crypt.new(32), Crypt.new(640), field())
  time("crypt 640x360", at => (plain.scene(at), crypt.camera(at, 640, 360)))
  time("crypt 1280x720", at => (plain.scene(at), crypt.camera(at, 1280, 720)))
  time("crypt 1920x1080", at => (plain.scene(at), crypt.camera(at, 1920, 1080)))
  time("fine 1280x720", at => (fine.scene(at), crypt.camera(at, 1280, 720)))
  time("field 1280x720", at => {
    (
      blocks,
      Camera { eye: vec3(at, 6.0, 20.0), target: vec3(0.0, 0.0, 5.0), width: 1280, height: 720 },
    )
  })
}
