// A scene is refused only for a reason that's true of it.

import random
import shadows { Camera, CameraProblem, Color, Object, Scene, SceneProblem, render }
import vectors { Vec3, vec3 }
import extra/space { Quat }
import ./scenes

// Returns the multiple of some numbers whose length is 1, or none if they have no direction.
fn direction_of(numbers: [F64]) -> List<F64>? {
  if numbers.any(n => not n.is_finite()) or numbers.all(n => n == 0.0) { return none }
  var parts = copy numbers
  while parts.any(n => n.abs() > 1e9) { parts = parts.map(n => n * 1e-9) }
  while parts.all(n => n.abs() < 1e-9) { parts = parts.map(n => n * 1e9) }
  length = parts.sum(n => n * n).sqrt()
  parts.map(n => n / length)
}

fn heading_of(v: Vec3<F64>) -> Vec3<F64>? {
  direction_of([v.x, v.y, v.z]).map(parts => vec3(parts[0], parts[1], parts[2]))
}

fn is_in_world(at: Vec3<F64>) -> Bool { at.is_finite() and at.max_abs_component() <= 1_048_576.0 }

fn is_color(color: Color) -> Bool {
  [color.red, color.green, color.blue].all(part => 0.0 <= part <= 10_000.0)
}

fn leaves_world(object: Object) -> Bool {
  [x, y, z, w] = direction_of(object.turn.parts) else return false
  object.mesh.points().any(point => {
    not is_in_world(Quat { parts: [x, y, z, w] }.rotate(point.times(object.scale)) + object.at)
  })
}

fn is_true_of_camera(problem: CameraProblem, camera: Camera) -> Bool {
  match problem {
    :off_the_grid => not is_in_world(camera.eye)
    :bad_field_of_view => not (0.1 <= camera.field_of_view <= 179.0)
    :bad_size => [camera.width, camera.height].any(side => side < 1 or side > 65_535)
    :no_direction => {
      forward = heading_of(camera.target - camera.eye) else return true
      up = heading_of(camera.up) else return "{problem}".contains("`up` is zero or isn't finite")
      forward.cross(up).length() < 1.001e-9
    }
  }
}

fn is_true(problem: SceneProblem, scene: Scene, camera: Camera) -> Bool {
  match problem {
    :bad_camera(fault) => is_true_of_camera(fault, camera)
    :too_many_pixels => camera.width * camera.height > 268_435_456
    :bad_ambient_or_background => not [scene.ambient, scene.background].all(is_color)
    :bad_object_color(n) => not [scene.objects[n].color, scene.objects[n].glow].all(is_color)
    :bad_object_turn(n) => direction_of(scene.objects[n].turn.parts) is none
    :object_off_the_grid(n) => leaves_world(scene.objects[n])
    :bad_light_color(n) => not is_color(scene.lights[n].color)
    :bad_light_reach(n) => not (scene.lights[n].reach >= 0.0)
    :light_off_the_grid(n) => not is_in_world(scene.lights[n].at)
  }
}

const odd_factors = [
  0.0,
  -1.0,
  5e-324,
  1e-200,
  1e-162,
  1e-20,
  1e4,
  1e6,
  1e154,
  1e200,
  4e307,
  F64.infinity(),
  F64.nan(),
]

test "a scene with any odd numbers is drawn, or refused for a reason that's true of it" (
  seed: Int,
) {
  var (scene, camera) = scenes.jumble(seed, 3, 2), rng = random.new(seed)
  for _ in 0..4 {
    odd = odd_factors[rng.below(odd_factors.size)]
    (object, light) = (rng.below(scene.objects.size), rng.below(scene.lights.size))
    match rng.below(14) {
      0 => camera.eye = camera.eye * odd
      1 => camera.target = camera.target * odd
      2 => (camera.eye, camera.target) = (vec3(0.0, 0.0, 0.0), camera.target * odd)
      3 => camera.up = camera.up * odd
      4 => camera.field_of_view *= odd
      5 => (camera.width, camera.height) = ([0, 65_535, 65_536][rng.below(3)], 4_097)
      6 => scene.ambient.red *= odd
      7 => scene.objects[object].color.blue *= odd
      8 => scene.objects[object].at = scene.objects[object].at * odd
      9 => scene.objects[object].scale = scene.objects[object].scale * odd
      10 => {
        for edit part in scene.objects[object].turn.parts { part *= odd }
      }
      11 => scene.lights[light].color.green *= odd
      12 => scene.lights[light].reach *= odd
      else => scene.lights[light].at = scene.lights[light].at * odd
    }

    _ = render(scene, camera) catch problem {
      expect is_true(problem, scene, camera)
      return
    }
  }
}
