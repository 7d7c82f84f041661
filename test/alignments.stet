// Checks that a frame doesn't stall when the eye, the lights and the meshes line up exactly. Each
// is timed against a frame that's only just out of line, so the machine's speed doesn't matter.

import shadows { Camera, Light, Mesh, Object, Scene, render }
import vectors { Vec3, vec2, vec3 }
import /bench/checksum { checksum_of }
import /tests/broken { Broken }
import /tests/scenes

data Shot { scene: Scene, camera: Camera }

fn Shot.raised(self, eye: F64, lights: F64) -> Shot {
  up = vec3(0.0, 1.0, 0.0)
  Shot {
    scene: Scene {
      ..@scene,
      lights: @scene.lights.map(light => Light { ..light, at: light.at + up * lights }),
    },
    camera: Camera { ..@camera, eye: @camera.eye + up * eye, target: @camera.target + up * eye },
  }
}

fn Shot.time(self) -> Duration {
  start = Clock.monotonic()
  _ = render(@scene, @camera)
  Clock.monotonic() - start
}

// The plain version is too slow for these frames, so each checksum is the package's own, from when
// exact geometry settled each of their pixels.
fn check(name: Str, aligned: Shot, nearby: Shot, checksum: u32) {
  sum = checksum_of(render(aligned.scene, aligned.camera))
  if sum != checksum { fail Broken { rule: "{name} has the checksum {sum.hex(8)}" } }

  // Other work on the machine can only add time, so the best of many tries is compared.
  var slow = aligned.time(), quick = nearby.time()
  start = Clock.monotonic()
  for tries in 0..1_000 {
    if (tries >= 10 and slow < quick * 5) or Clock.monotonic() - start > 20s { break }
    (slow, quick) = (min(slow, aligned.time()), min(quick, nearby.time()))
  }

  if slow >= quick * 5 {
    fail Broken { rule: "{name} takes {slow}, against {quick} nearby" }
  }
}

// One mesh of 1,600 blocks on a floor. Their tops are 1 high, as are the eye and the lantern.
fn among_blocks(eye: Vec3<F64>, lantern: Vec3<F64>) -> Shot {
  (points, triangles) = scenes.cubes_at(List.filled_by(1_600, n => {
    vec3(2.0 * F64(n % 40) - 39.0, 0.5, 2.0 * F64(n / 40) - 39.0)
  }))

  Shot {
    scene: Scene {
      objects: [Object { mesh: Mesh.new(points, triangles) }, scenes.floor(200.0)],
      lights: [Light { at: lantern, reach: F64.infinity() }],
    },
    camera: Camera { eye, target: vec3(1.0, 1.0, -4.0), width: 1920, height: 1080 },
  }
}

// A floor of 600 wedges, which meet at the origin.
fn on_round_floor(eye: Vec3<F64>) -> Shot {
  outline = [vec2(0.0, -1.0), vec2(10.0, -1.0), vec2(10.0, 0.0), vec2(0.0, 0.0)]
  Shot {
    scene: Scene {
      objects: [Object { mesh: shadows.lathe(outline, 600) }],
      lights: [Light { at: vec3(1.0, 3.0, 0.0), reach: 20.0 }],
    },
    camera: Camera { eye, target: vec3(0.0, -1.0, -1.0), width: 1920, height: 1080 },
  }
}

fn main() {
  level = among_blocks(vec3(0.0, 1.0, 0.0), vec3(0.3, 1.0, -0.2))
  check("an eye and a lantern level with the tops", level, level.raised(-0.1, -0.2), 0x66fa_c742)

  beyond = among_blocks(vec3(0.0, 1.0, 0.0), vec3(4.0, 1.0, -4.0))
  check("corners between the eye and the lantern", beyond, beyond.raised(-0.1, -0.2), 0x8457_3bbd)

  perched = among_blocks(vec3(0.5, 1.0, 0.5), vec3(0.3, 1.0, -0.2))
  check("an eye on the corner of a block", perched, perched.raised(0.1, 0.2), 0xf8eb_3fc8)

  aside = on_round_floor(vec3(2.0, 0.0, 0.0))
  check("an eye on an edge of a round floor", aside, aside.raised(0.01, 0.0), 0x0f85_2000)

  middle = on_round_floor(vec3(0.0, 0.0, 0.0))
  check("an eye on the middle of a round floor", middle, middle.raised(0.01, 0.0), 0x6820_8000)
}
