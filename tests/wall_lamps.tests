// Lights that lie on faces.

import shadows { Camera, Frame, Light, Object, Scene, render }
import vectors { Vec3, vec3 }
import extra/space { Quat }

// The middle pixel shows the origin.
const camera = Camera {
  eye: vec3(0.0, 2.0, 3.0),
  target: vec3(0.0, 0.0, 0.0),
  width: 101,
  height: 101,
}

fn block(at: Vec3<F64>, scale: Vec3<F64>) -> Object { Object { mesh: shadows.cube(), at, scale } }

fn floor() -> Object { block(vec3(0.0, -0.5, 0.0), vec3(10.0, 1.0, 10.0)) }

fn ceiling() -> Object { block(vec3(0.0, 4.5, 0.0), vec3(10.0, 1.0, 10.0)) }

fn split_ceiling() -> List<Object> {
  [-2.5, 2.5].map(x => block(vec3(x, 4.5, 0.0), vec3(5.0, 1.0, 10.0)))
}

fn lit_from(at: Vec3<F64>, objects: [Object], lens: Camera = camera) -> Frame {
  render(Scene { objects, lights: [Light { at, reach: F64.infinity() }] }, lens)
}

fn has_level(frame: Frame, level: Int) -> Bool {
  frame.pixel(50, 50).be_bytes()[1..].all(part => (Int(part) - level).abs() <= 1)
}

test "a lamp on a ceiling lights the floor, even from a seam" {
  above = each([ceiling()], split_ceiling())
  expect has_level(lit_from(vec3(0.0, 4.0, 0.0), [floor()] + above), 255)
}

test "a torch shines from either wall, and from a corner" {
  walls = [-3.5, 3.5].map(x => block(vec3(x, 2.0, 0.0), vec3(1.0, 4.0, 10.0)))
  (x, y, level) = each((-3.0, 2.0, 190), (3.0, 2.0, 190), (3.0, 4.0, 228))
  expect has_level(lit_from(vec3(x, y, 0.0), [floor(), ceiling()] + walls), level)
}

test "a lamp lights a room that's one mesh around the camera" {
  room = block(vec3(0.0, 2.0, 0.0), vec3(10.0, 4.0, 10.0))
  expect has_level(lit_from(vec3(0.0, 4.0, 0.0), [room]), 255)
}

test "a lamp shines from a sloping ceiling" {
  a = each(0.1, 0.2, 0.3, 0.4, 0.5, 0.6)
  slope = Object {
    ..block(vec3(-0.5 * a.sin(), 4.0 + 0.5 * a.cos(), 0.0), vec3(4.0, 1.0, 4.0)),
    turn: Quat.from_rotation_vector(vec3(0.0, 0.0, a)),
  }

  expect has_level(lit_from(vec3(0.0, 4.0, 0.0), [floor(), slope]), 255)
}

test "a lamp on top of a ceiling, or inside it, leaves the room black" {
  above = each([ceiling()], split_ceiling())
  frame = lit_from(vec3(0.0, each(5.0, 4.001), 0.0), [floor()] + above)
  expect frame.pixels.all(pixel => pixel == 0)
}
