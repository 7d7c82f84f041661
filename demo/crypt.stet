// A crypt, with a caged lantern that's carried around a tomb.

import math { pi, tau }
import shadows { Camera, Color, Light, Mesh, Object, Scene, rgb }
import vectors { Vec3, vec2, vec3 }
import extra/space { Quat }
import ./props { about_y, block, capped }

// Meshes are made once, and placed again in each frame.
pub type Crypt { cube: Mesh, pillar: Mesh, urn: Mesh, ring: Mesh, flame: Mesh }

// `sides` is how finely the round things are made.
pub fn Crypt.new(sides: u16) -> Crypt {
  pillar = [(0.5, 0.0), (0.5, 0.2), (0.32, 0.4), (0.27, 3.4), (0.5, 3.7), (0.5, 4.0)]
  urn = [(0.2, 0.0), (0.14, 0.08), (0.32, 0.35), (0.36, 0.6), (0.14, 0.85), (0.22, 1.0)]
  ring = List.filled_by(13, n => {
    angle = tau * F64(n) / 12.0
    vec2(0.5 + 0.06 * angle.cos(), 0.06 * angle.sin())
  })

  Crypt {
    cube: shadows.cube(),
    pillar: capped(pillar, sides),
    urn: capped(urn, sides),
    ring: shadows.lathe(ring, sides),
    flame: capped([(0.03, -0.06), (0.05, -0.01), (0.01, 0.09)], 8),
  }
}

const stone = rgb(0.62, 0.58, 0.52)
const iron = rgb(0.1, 0.1, 0.11)

// The walk around the tomb takes this many seconds.
pub const lap = 8.0

pub fn Crypt.scene(self, seconds: F64) -> Scene {
  var scene = Scene { objects: [], ambient: rgb(0.01, 0.012, 0.022) }
  @add_room(edit scene)
  angle = tau * seconds / lap
  for tilt in [0.0, 0.5 * pi] {
    turn = about_y(2.0 * angle).times(Quat.from_rotation_vector(vec3(0.6 + tilt, 0.0, 0.0)))
    scene.objects.push(Object {
      mesh: @ring,
      at: vec3(0.0, 1.75, 0.0),
      turn,
      color: rgb(0.9, 0.65, 0.2),
    })
  }

  lantern =
    vec3(2.3 * (angle + 0.9).cos(), 1.3 + 0.1 * (4.0 * angle).sin(), 2.0 * (angle + 0.9).sin())
  @add_cage(edit scene, lantern, about_y(angle))
  @add_flame(edit scene, lantern, 9.5, rgb(1.7, 0.9, 0.32))
  @add_flame(edit scene, vec3(-5.2, 2.6, -2.0), 9.0, rgb(0.1, 0.3, 0.8))
  @add_flame(edit scene, vec3(4.9, 1.1, -4.6), 4.0, rgb(1.2, 0.25, 0.08))
  scene
}

pub fn camera(seconds: F64, width: Int, height: Int) -> Camera {
  eye = vec3(0.8 * (tau * seconds / lap).sin() - 0.7, 2.7, 5.8)
  Camera { eye, target: vec3(0.0, 1.0, 0.0), width, height }
}

fn Crypt.add_room(self, edit scene: Scene) {
  // The walls are one box, with the camera and the lights inside it.
  scene.objects.push(block(@cube, vec3(0.0, 1.9, 0.0), vec3(12.0, 4.2, 12.0), stone))
  for row in 0..8 {
    for column in 0..8 {
      at = vec3(1.5 * F64(column) - 5.25, -0.1, 1.5 * F64(row) - 5.25)
      shade = 0.4 + 0.04 * F64((row * 5 + column * 3 + row * column) % 5)
      scene.objects.push(block(@cube, at, vec3(1.47, 0.2, 1.47), rgb(shade, shade, 0.95 * shade)))
    }
  }

  for x in [-3.4, 3.4] {
    for z in [-3.6, -0.6, 2.4] {
      scene.objects.push(Object { mesh: @pillar, at: vec3(x, 0.0, z), color: stone })
    }
  }

  scene.objects.push(block(@cube, vec3(0.0, 0.35, 0.0), vec3(1.8, 0.7, 0.9), stone))
  scene.objects.push(block(@cube, vec3(0.0, 0.77, 0.0), vec3(2.0, 0.14, 1.1), stone))
  for at in [
    vec3(-2.3, 0.0, 2.4),
    vec3(-1.5, 0.0, -4.0),
    vec3(4.9, 0.0, -4.6),
    vec3(4.2, 0.0, -2.6),
  ] {
    scene.objects.push(Object { mesh: @urn, at, color: rgb(0.7, 0.35, 0.2) })
  }
}

fn Crypt.add_cage(self, edit scene: Scene, at: Vec3<F64>, turn: Quat<F64>) {
  scene.objects.push(Object {
    ..block(@cube, at + vec3(0.0, 0.24, 0.0), vec3(0.26, 0.02, 0.26), iron),
    turn,
  })

  scene.objects.push(Object {
    ..block(@cube, at - vec3(0.0, 0.24, 0.0), vec3(0.26, 0.02, 0.26), iron),
    turn,
  })

  for (x, z) in [(-0.12, -0.12), (-0.12, 0.12), (0.12, -0.12), (0.12, 0.12)] {
    bar = block(@cube, at + turn.rotate(vec3(x, 0.0, z)), vec3(0.012, 0.48, 0.012), iron)
    scene.objects.push(Object { ..bar, turn })
  }
}

fn Crypt.add_flame(self, edit scene: Scene, at: Vec3<F64>, reach: F64, color: Color) {
  scene.lights.push(Light { at, reach, color })

  // The flame is a closed mesh around the light, which it would shut in if it cast a shadow.
  glow = rgb(2.0 * color.red, 2.0 * color.green, 2.0 * color.blue)
  scene.objects.push(Object { mesh: @flame, at, glow, casts_shadow: false })
}
