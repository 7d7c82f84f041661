// Turns, targets and `up`s, of which only the direction counts.

import math { pi }
import shadows { Camera, Object, Scene, render, rgb }
import vectors { vec3 }
import extra/space { Quat }

const camera = Camera {
  eye: vec3(0.0, 0.0, 5.0),
  target: vec3(0.0, 0.0, 0.0),
  width: 160,
  height: 90,
}

fn quarter_turn() -> Quat<F64> { Quat.from_rotation_vector(vec3(0.0, pi / 2.0, 0.0)) }

fn times(turn: Quat<F64>, factor: F64) -> Quat<F64> {
  [x, y, z, w] = turn.parts
  Quat { parts: [x * factor, y * factor, z * factor, w * factor] }
}

fn glowing_cube(turn: Quat<F64>, lens: Camera = camera) -> List<u32> {
  cube = Object { mesh: shadows.cube(), turn, glow: rgb(1.0, 1.0, 1.0) }
  render(Scene { objects: [cube] }, lens).pixels
}

test "a turn doesn't stretch a cube, however long or short it is" {
  usual = glowing_cube(quarter_turn())
  expect usual.count(pixel => pixel == 0xffffff) == 324
  expect glowing_cube(times(quarter_turn(), each(2.0, 0.5, 1e-200, 1e200))) == usual
}
