// A game's level: a closed hall with pillars, barrels, crates, a gate and people who walk about.

import math { pi, tau }
import random
import shadows { Camera, Light, Mesh, Object, Scene, Texture, rgb }
import vectors { Vec3, vec2, vec3 }
import /demo/props { about_y, block, capped }

// The walk down the hall takes this many seconds.
pub const duration = 20.0

// `figure` is a person at rest, which is bent into a new mesh for each pose.
pub type Hall { fixtures: List<Object>, torches: List<Light>, figure: Mesh, cloth: Texture? = none }

const stone = rgb(0.62, 0.58, 0.52)

pub fn Hall.new() -> Hall {
  torches = List.filled_by(12, n => {
    at = vec3(if n % 2 == 0 { -11.6 } else { 11.6 }, 3.0, 10.0 * F64(n / 2) - 25.0)
    Light { at, reach: 11.0, color: rgb(1.3, 0.7, 0.3) }
  })

  outline = List.filled_by(50, n => {
    up = F64(n) / 49.0
    body = 0.1 + 0.17 * (pi * min(up / 0.84, 1.0)).sin() + 0.02 * (14.0 * up).sin()
    head = 0.05 + 0.08 * (pi * (up - 0.84) / 0.16).sin()
    (if up < 0.84 { body } else { head }, 1.8 * up)
  })

  Hall { fixtures: building() + stores(), torches, figure: capped(outline, 30) }
}

// The same hall with every object textured, and with runes that glow on the pillars.
pub fn Hall.textured() -> Hall {
  bricks = painted(512, (x, y) => y % 64 < 6 or (x + y / 64 * 64) % 128 < 6)
  planks = painted(256, (x, y) => x % 64 < 3 or y % 250 < 6)
  runes = Texture.new(128, 128, List.filled_by(128 * 128, n => {
    (x, y) = (n % 128, n / 128)
    if 50 < y < 78 and (x * x / 16 + y) % 14 < 3 { 0xffffff } else { 0 }
  }))

  var level = Hall.new()
  for edit object in level.fixtures {
    (scale, is_pillar) = (object.scale, object.color == stone and object.scale.y == 1.0)
    if is_pillar {
      (object.texture, object.glow_texture, object.glow) = (bricks, runes, rgb(0.1, 0.4, 0.8))
      object.repeat = vec2(1.0, 3.0)
    } else if object.color == stone {
      object.texture = bricks
      object.repeat = 0.5
        * if scale.y < 1.0 { scale.xz() } else { vec2(max(scale.x, scale.z), scale.y) }
    } else {
      object.texture = planks
    }
  }

  level.cloth = painted(128, (x, y) => (x / 8 + y / 8) % 2 == 0)
  level
}

// Returns a grainy gray texture with a pattern on it.
fn painted(side: Int, is_dark: fn(Int, Int) -> Bool) -> Texture {
  var rng = random.new(side)
  Texture.new(side, side, List.filled_by(side * side, n => {
    0x01_0101 * u32(rng.below(50) + if is_dark(n % side, n / side) { 100 } else { 205 })
  }))
}

// Returns the floor, the roof, the walls, the pillars and the gate.
fn building() -> List<Object> {
  cube = shadows.cube()
  var objects = List<Object>()
  for side in [-1.0, 1.0] {
    objects.push(block(cube, vec3(0.0, 2.5 + 2.75 * side, 0.0), vec3(25.0, 0.5, 61.0), stone))
    objects.push(block(cube, vec3(12.25 * side, 2.5, 0.0), vec3(0.5, 5.0, 61.0), stone))
    objects.push(block(cube, vec3(0.0, 2.5, 30.25 * side), vec3(24.0, 5.0, 0.5), stone))
  }

  outline = [(0.6, 0.0), (0.6, 0.25), (0.42, 0.5), (0.36, 4.4), (0.6, 4.75), (0.6, 5.0)]
  pillar = capped(outline, 32)
  for row in 0..10 {
    for x in [-8.5, -3.5, 3.5, 8.5] {
      objects.push(Object { mesh: pillar, at: vec3(x, 0.0, 6.0 * F64(row) - 27.0), color: stone })
    }
  }

  for bar in 0..21 {
    at = vec3(0.3 * F64(bar) - 3.0, 2.5, -18.0)
    objects.push(block(cube, at, vec3(0.05, 5.0, 0.05), rgb(0.2, 0.2, 0.22)))
  }

  objects
}

// Returns the barrels and the crates, which are strewn on both sides of the aisle.
fn stores() -> List<Object> {
  staves = List.filled_by(7, n => (0.32 + 0.1 * (pi * F64(n) / 6.0).sin(), F64(n) / 6.0))
  (barrel, cube) = (capped(staves, 24), shadows.cube())
  var rng = random.new(5)
  List.filled_by(200, n => {
    x = (2.4 + 8.6 * rng.float()) * if n % 2 == 0 { -1.0 } else { 1.0 }
    z = 58.0 * rng.float() - 29.0
    if n < 80 {
      return Object { mesh: barrel, at: vec3(x, 0.0, z), color: rgb(0.5, 0.3, 0.16) }
    }

    size = 0.5 + 0.6 * rng.float()
    crate = block(cube, vec3(x, size / 2.0, z), vec3(size, size, size), rgb(0.7, 0.52, 0.3))
    Object { ..crate, turn: about_y(tau * rng.float()) }
  })
}

pub fn Hall.scene(self, seconds: F64) -> Scene {
  var scene = Scene { objects: @fixtures, lights: @torches, ambient: rgb(0.02, 0.022, 0.035) }
  for n in 0..12 {
    angle = 0.5 * seconds + 2.4 * F64(n)
    scene.objects.push(Object {
      mesh: @pose(6.0 * seconds + F64(n)),
      at: vec3(1.9 * angle.cos(), 0.0, 4.5 * F64(n) - 26.0 + 2.0 * angle.sin()),
      turn: about_y(-angle),
      color: rgb(0.3 + 0.05 * F64(n), 0.4, 0.85 - 0.05 * F64(n)),
      texture: @cloth,
    })
  }

  scene.lights.push(Light { at: lantern(seconds), reach: 14.0, color: rgb(1.6, 1.2, 0.7) })
  scene
}

// Returns the figure, bent as it is at some phase of a stride.
fn Hall.pose(self, phase: F64) -> Mesh {
  (stride, sway) = (phase.sin(), phase.cos())
  points = @figure.points().map(point => {
    legs = max(0.9 - point.y, 0.0)
    point + vec3(0.03 * sway * point.y * point.y, 0.0, 1.8 * stride * legs * point.x)
  })

  if @cloth is not none and @figure.coordinates() is some(coordinates) {
    return Mesh.with_coordinates(points, @figure.triangles(), coordinates)
  }

  Mesh.new(points, @figure.triangles())
}

fn lantern(seconds: F64) -> Vec3<F64> {
  z = 24.0 - 50.0 * seconds / duration
  vec3(1.2 * (0.7 * seconds).sin(), 1.2 + 0.06 * (6.0 * seconds).sin(), z)
}

// A gloom that floats ahead of the lantern, and reaches most of what the camera sees.
pub fn orb(seconds: F64) -> Light {
  at = vec3(0.0, 2.2, lantern(seconds).z - 3.0)
  Light { at, reach: 10.0, color: rgb(0.9, 0.9, 0.4), is_gloom: true }
}

// The camera follows the lantern at head height, and looks from side to side.
pub fn camera(seconds: F64, width: Int, height: Int) -> Camera {
  eye = vec3(1.5 * (0.7 * seconds - 1.0).sin(), 1.7, lantern(seconds).z + 3.5)
  (yaw, pitch) = (0.9 * (0.9 * seconds).sin(), 0.15 * (1.3 * seconds).sin() - 0.08)
  Camera { eye, target: eye + vec3(yaw.sin(), pitch, -yaw.cos()), width, height }
}
