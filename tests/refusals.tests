// A scene that can't be drawn is refused, and only for a reason that's true of it.

import random
import shadows {
  Camera, CameraProblem, Color, Light, Object, Scene, SceneProblem, Texture, light_rectangle,
  render, rgb,
}
import vectors { Vec2, Vec3, vec2, vec3 }
import extra/space { Quat }
import ./scenes

const wide = Camera {
  eye: vec3(0.0, 0.0, 5.0),
  target: vec3(0.0, 0.0, 0.0),
  width: 200,
  height: 100,
  field_of_view: 90.0,
}

fn reason_for(scene: Scene, lens: Camera) -> Text {
  ("drawn {render(scene, lens).width} wide") catch problem { "{problem}" }
}

test "a bad color, position or camera is refused" {
  cube = Object { mesh: shadows.cube() }
  bad = rgb(0.0, each(-0.1, 10_001.0, F64.nan()), 0.0)
  lost = Object { ..cube, at: vec3(each(1_048_576.0, F64.nan()), 0.0, 0.0) }
  expect render(Scene { objects: [cube, lost] }, wide) fails :object_off_the_grid(1)
  for object in [Object { ..cube, color: bad }, Object { ..cube, glow: bad }] {
    expect render(Scene { objects: [object] }, wide) fails :bad_object_color(0)
  }

  expect render(Scene { objects: [], ambient: bad }, wide) fails :bad_ambient_or_background
  expect render(Scene { objects: [] }, Camera { ..wide, width: 0 }) fails :bad_camera(:bad_size)
}

test "a frame of more than 268,435,456 pixels is refused, with that limit as the reason" {
  (width, height) = each((16_384, 16_385), (65_535, 65_535))
  expect reason_for(Scene { objects: [] }, Camera { ..wide, width, height })
    == "the frame has more than 268,435,456 pixels"
}

test "a turn that's all zeros, or isn't finite, is refused for that" {
  parts = each([0.0; 4], [0.0, F64.nan(), 0.0, 1.0], [0.0, 0.0, 0.0, -F64.infinity()])
  scene = Scene { objects: [Object { mesh: shadows.cube(), turn: Quat { parts } }] }
  expect render(scene, wide) fails :bad_object_turn(0)
  expect reason_for(scene, wide).starts_with("the turn of object 0 ")
}

test "an object is refused for a texture with no coordinates, or for a bad repeat or shift" {
  texture = Texture.new(2, 2, [0xff0000, 0x00ff00, 0x0000ff, 0x808080])
  good = Object {
    mesh: shadows.cube(),
    texture,
    repeat: vec2(65_536.0, -65_536.0),
    shift: vec2(-65_536.0, 65_536.0),
  }

  bare = Object { mesh: scenes.sheet() }
  for object in [Object { ..bare, texture }, Object { ..bare, glow_texture: texture }] {
    expect render(Scene { objects: [good, object] }, wide) fails :object_without_coordinates(1)
  }

  bad = each(vec2(65_537.0, 1.0), vec2(1.0, -65_536.001), vec2(1.0, F64.nan()))
  for object in [good, bare] {
    (repeated, shifted) = (Object { ..object, repeat: bad }, Object { ..object, shift: bad })
    expect render(Scene { objects: [good, repeated] }, wide) fails :bad_object_repeat(1)
    expect render(Scene { objects: [good, shifted] }, wide) fails :bad_object_shift(1)
  }

  expect render(Scene { objects: [good, bare] }, wide).open_objects == [1]
}

test "a bad light or gloom is refused, by its place in the list" {
  good = Light { at: vec3(0.0, 1.0, 0.0), reach: 2.0 }
  (light, place) = (Light { ..good, is_gloom: each(false, true) }, each(0, 1))
  (bad, problem) = each<(Light, SceneProblem)>(
    (Light { ..light, reach: -1.0 }, :bad_light_reach(place)),
    (Light { ..light, reach: F64.nan() }, :bad_light_reach(place)),
    (Light { ..light, color: rgb(-1.0, 0.0, 0.0) }, :bad_light_color(place)),
    (Light { ..light, color: rgb(0.5, -0.5, 0.5) }, :bad_light_color(place)),
    (Light { ..light, color: rgb(0.5, 10_001.0, 0.5) }, :bad_light_color(place)),
    (Light { ..light, color: rgb(0.5, F64.nan(), 0.5) }, :bad_light_color(place)),
    (Light { ..light, at: vec3(0.0, 2e6, 0.0) }, :light_off_the_grid(place)),
  )

  scene = Scene { objects: [scenes.floor(10.0)], lights: List.filled(place, good) + [bad] }
  expect render(scene, wide) fails found and found == problem
}

test "`light_rectangle` refuses what `render` would" {
  good = Light { at: vec3(16.0, 9.0, 0.0), reach: 3.0 }
  (light, width, reason) = each(
    (Light { ..good, reach: -1.0 }, 200, "the reach of light 0 isn't 0 or more"),
    (
      Light { ..good, color: rgb(10_001.0, 1.0, 1.0) },
      200,
      "light 0 has a color with a part that isn't from 0 to 10,000",
    ),
    (
      Light { ..good, at: vec3(0.0, 2e6, 0.0) },
      200,
      "light 0 isn't within 1,048,576 units of the origin",
    ),
    (good, 0, "the frame's width or height isn't from 1 to 65,535"),
  )

  lens = Camera { ..wide, width }
  expect light_rectangle(light, lens) fails problem and "{problem}" == reason
  expect reason_for(Scene { objects: [], lights: [light] }, lens) == reason
}

test "positions are the last faults to be named, and an object's comes before a light's" {
  cube = Object { mesh: shadows.cube() }
  var scene = Scene { objects: [cube], lights: [Light { at: vec3(0.0, 2e6, 0.0), reach: 1.0 }] }
  expect reason_for(scene, wide) == "light 0 isn't within 1,048,576 units of the origin"
  scene.objects.push(Object { ..cube, at: vec3(2e6, 0.0, 0.0) })
  expect reason_for(scene, wide) == "a point of object 1 isn't within 1,048,576 units of the origin"
  scene.lights.push(Light { at: vec3(0.0, 0.0, 0.0), reach: -1.0 })
  expect reason_for(scene, wide) == "the reach of light 1 isn't 0 or more"
}

// Returns the multiple of some numbers whose length is 1, or none if they have no direction.
fn direction_of(numbers: [F64]) -> List<F64>? {
  if numbers.any(n => not n.is_finite()) or numbers.all(n => n == 0.0) { return none }
  var parts = copy numbers
  while parts.any(n => n.abs() > 1e9) { parts = parts.map(n => n * 1e-9) }
  while parts.all(n => n.abs() < 1e-9) { parts = parts.map(n => n * 1e9) }
  length = parts.sum(n => n * n).sqrt()
  parts.map(n => n / length)
}

fn heading_of(v: Vec3<F64>) -> Vec3<F64>? {
  direction_of([v.x, v.y, v.z]).map(parts => vec3(parts[0], parts[1], parts[2]))
}

fn is_in_world(at: Vec3<F64>) -> Bool { at.is_finite() and at.max_abs_component() <= 1_048_576.0 }

fn is_color(color: Color) -> Bool {
  [color.red, color.green, color.blue].all(part => 0.0 <= part <= 10_000.0)
}

fn is_in_range(pair: Vec2<F64>) -> Bool { [pair.x, pair.y].all(n => -65_536.0 <= n <= 65_536.0) }

fn leaves_world(object: Object) -> Bool {
  [x, y, z, w] = direction_of(object.turn.parts) else return false
  object.mesh.points().any(point => {
    not is_in_world(Quat { parts: [x, y, z, w] }.rotate(point.times(object.scale)) + object.at)
  })
}

fn is_true_of_camera(problem: CameraProblem, camera: Camera) -> Bool {
  match problem {
    :off_the_grid => not is_in_world(camera.eye)
    :bad_field_of_view => not (0.1 <= camera.field_of_view <= 179.0)
    :bad_size => [camera.width, camera.height].any(side => side < 1 or side > 65_535)
    :no_direction => {
      forward = heading_of(camera.target - camera.eye) else return true
      up = heading_of(camera.up) else return "{problem}".contains("`up` is zero or isn't finite")
      forward.cross(up).length() < 1.001e-9
    }
  }
}

fn is_true(problem: SceneProblem, scene: Scene, camera: Camera) -> Bool {
  match problem {
    :bad_camera(fault) => is_true_of_camera(fault, camera)
    :too_many_pixels => camera.width * camera.height > 268_435_456
    :bad_ambient_or_background => not [scene.ambient, scene.background].all(is_color)
    :bad_object_color(n) => not [scene.objects[n].color, scene.objects[n].glow].all(is_color)
    :bad_object_turn(n) => direction_of(scene.objects[n].turn.parts) is none
    :object_off_the_grid(n) => leaves_world(scene.objects[n])
    :bad_light_color(n) => not is_color(scene.lights[n].color)
    :bad_light_reach(n) => not (scene.lights[n].reach >= 0.0)
    :light_off_the_grid(n) => not is_in_world(scene.lights[n].at)
    :object_without_coordinates(n) => {
      object = scene.objects[n]
      object.mesh.coordinates() is none and (object.texture else object.glow_texture) is not none
    }
    :bad_object_repeat(n) => not is_in_range(scene.objects[n].repeat)
    :bad_object_shift(n) => not is_in_range(scene.objects[n].shift)
  }
}

const odd_factors = [
  0.0,
  -1.0,
  5e-324,
  1e-200,
  1e-162,
  1e-20,
  1e4,
  1e6,
  1e154,
  1e200,
  4e307,
  F64.infinity(),
  F64.nan(),
]

test "a scene with any odd numbers is drawn, or refused for a reason that's true of it" (
  seed: Int,
) {
  var (scene, camera) = scenes.jumble(seed, 3, 2), rng = random.new(seed)
  if each(false, true) { scene = scenes.gloomy(scene, seed) }
  for _ in 0..4 {
    odd = odd_factors[rng.below(odd_factors.size)]
    (object, light) = (rng.below(scene.objects.size), rng.below(scene.lights.size))
    match rng.below(18) {
      0 => camera.eye = camera.eye * odd
      1 => camera.target = camera.target * odd
      2 => (camera.eye, camera.target) = (vec3(0.0, 0.0, 0.0), camera.target * odd)
      3 => camera.up = camera.up * odd
      4 => camera.field_of_view *= odd
      5 => (camera.width, camera.height) = ([0, 65_535, 65_536][rng.below(3)], 4_097)
      6 => scene.ambient.red *= odd
      7 => scene.objects[object].color.blue *= odd
      8 => scene.objects[object].at = scene.objects[object].at * odd
      9 => scene.objects[object].scale = scene.objects[object].scale * odd
      10 => {
        for edit part in scene.objects[object].turn.parts { part *= odd }
      }
      11 => scene.lights[light].color.green *= odd
      12 => scene.lights[light].reach *= odd
      13 => scene.objects[object].repeat.x *= odd
      14 => scene.objects[object].shift.y = odd
      15 => scene.objects[object].texture = Texture.new(1, 1, [0])
      16 => scene.objects[object].glow_texture = Texture.new(1, 1, [0])
      else => scene.lights[light].at = scene.lights[light].at * odd
    }

    _ = render(scene, camera) catch problem {
      expect is_true(problem, scene, camera)
      return
    }
  }
}
