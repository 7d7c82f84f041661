// Turns, targets and `up`s, of which only the direction counts.

import math { pi }
import random
import random { Rng }
import shadows { Camera, Object, Scene, render, rgb }
import vectors { vec3 }
import extra/space { Quat }
import /src/trials { any_size }
import ./ray_tracer { wrong_pixels }
import ./scenes

const camera = Camera {
  eye: vec3(0.0, 0.0, 5.0),
  target: vec3(0.0, 0.0, 0.0),
  width: 160,
  height: 90,
}

fn quarter_turn() -> Quat<F64> { Quat.from_rotation_vector(vec3(0.0, pi / 2.0, 0.0)) }

fn times(turn: Quat<F64>, factor: F64) -> Quat<F64> {
  [x, y, z, w] = turn.parts
  Quat { parts: [x * factor, y * factor, z * factor, w * factor] }
}

fn glowing_cube(turn: Quat<F64>, lens: Camera = camera) -> List<u32> {
  cube = Object { mesh: shadows.cube(), turn, glow: rgb(1.0, 1.0, 1.0) }
  render(Scene { objects: [cube] }, lens).pixels
}

test "a turn doesn't stretch a cube, however long or short it is" {
  usual = glowing_cube(quarter_turn())
  expect usual.count(pixel => pixel == 0xffffff) == 324
  expect glowing_cube(times(quarter_turn(), each(2.0, 0.5, 1e-200, 1e200))) == usual
}

// A length that has drifted a little from 1, or one of any magnitude.
fn any_length(edit rng: Rng) -> F64 {
  if rng.chance(0.3) {
    1.0 + any_size(edit rng, 1e-16, 1.0)
  } else {
    (10.0).pow(608.0 * rng.float() - 300.0)
  }
}

test "a scene looks the same to a ray tracer whatever the lengths of its turns" (seed: Int) {
  (scene, lens) = scenes.jumble(seed, 17, 11)
  var rng = random.new(seed)
  objects = scene.objects.map(object => {
    Object { ..object, turn: times(object.turn, any_length(edit rng) * [1.0, -1.0][rng.below(2)]) }
  })

  expect wrong_pixels(render(Scene { ..scene, objects }, lens), scene, lens) == []
}

test "a camera is the same however far its target is, and however long its `up` is" {
  lens = each(
    Camera { ..camera, target: vec3(0.0, 0.0, -1e200) },
    Camera { ..camera, up: vec3(0.0, 1e-200, 0.0) },
    Camera { ..camera, up: vec3(0.0, 1e200, 0.0) },
  )

  expect glowing_cube(quarter_turn(), lens) == glowing_cube(quarter_turn())
}

test "a scene looks the same to a ray tracer whatever the lengths of its camera's directions" (
  seed: Int,
) {
  (jumble, camera_in_it) = scenes.jumble(seed, 17, 11)

  // A very short way to the target can only be given from the origin.
  (scene, lens) = scenes.moved(jumble, camera_in_it, 1.0, -camera_in_it.eye)
  var rng = random.new(seed)
  (target, up) = (lens.target * (any_length(edit rng) / 8.0), lens.up * any_length(edit rng))
  expect wrong_pixels(render(scene, Camera { ..lens, target, up }), scene, lens) == []
}
