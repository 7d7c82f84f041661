import random
import shadows { Camera, Light, Mesh, Object, Scene, render }
import vectors { vec3 }
import extra/space { Quat }
import ./plain
import ./ray_tracer { wrong_pixels }
import ./scenes

test "a scene looks the same in a corner of the world, or blown up to fill it" (seed: Int) {
  (scene, camera) = scenes.jumble(seed, 17, 11)
  for (scale, offset) in [(1.0, vec3(1e6, -1e6, 1e6)), (50_000.0, vec3(0.0, 0.0, 0.0))] {
    (far_scene, lens) = scenes.moved(scene, camera, scale, offset)
    expect wrong_pixels(render(far_scene, lens), scene, camera) == []
  }
}

test "a mesh that's squashed flat still casts a shadow, and one with no area casts none" {
  camera = Camera { eye: vec3(0.0, 1.0, 3.0), target: vec3(0.0, 0.0, 0.0), width: 17, height: 11 }
  (scale, is_dark) =
    each((vec3(2.0, 0.0, 2.0), true), (vec3(2.0, 0.0, 0.0), false), (vec3(0.0, 0.0, 0.0), false))
  objects = [scenes.ground(), Object { mesh: shadows.cube(), at: vec3(0.0, 2.0, 0.0), scale }]
  frame = render(Scene { objects, lights: [Light { at: vec3(0.0, 4.0, 0.0), reach: 9.0 }] }, camera)
  expect (frame.pixel(8, 5) == 0) == is_dark
}

test "one mesh whose edges each have four triangles casts the shadow of two" {
  cube = shadows.cube()
  doubled = Mesh.new(cube.points(), cube.triangles() + cube.triangles())
  objects = [scenes.ground(), Object { mesh: doubled, at: vec3(0.0, 2.0, 0.0) }]
  scene = Scene { objects, lights: [Light { at: vec3(0.1, 4.0, 0.2), reach: 9.0 }] }
  camera = Camera {
    eye: vec3(0.0, 1.0, each(0.3, 3.0)),
    target: vec3(0.0, 0.0, 0.0),
    width: 17,
    height: 11,
  }

  expect wrong_pixels(render(scene, camera), scene, camera) == []
}

test "a mesh with nothing in it draws nothing" {
  scene = Scene {
    objects: [Object { mesh: Mesh.new([], []) }],
    lights: [Light { at: vec3(0.0, 0.0, 0.0), reach: 9.0 }],
  }

  camera = Camera { eye: vec3(0.0, 1.0, 3.0), target: vec3(0.0, 0.0, 0.0), width: 2, height: 1 }
  expect render(scene, camera).pixels == [0, 0]
}

const odd_numbers = [
  0.0,
  1.0,
  -1.0,
  1e-6,
  1e-300,
  0.1,
  179.0,
  524_288.0,
  -1_048_576.0,
  1e300,
  F64.infinity(),
  F64.nan(),
]

test "any numbers at all are drawn or refused, and the light's rectangle changes nothing" (
  seed: Int,
) {
  var (scene, camera) = scenes.jumble(seed, 17, 9), rng = random.new(seed)
  for _ in 0..4 {
    odd = odd_numbers[rng.below(odd_numbers.size)]
    match rng.below(10) {
      0 => camera.eye.x = odd
      1 => camera.target.y = odd
      2 => camera.up.x = odd
      3 => camera.field_of_view = odd
      4 => scene.lights[0].at.y = odd
      5 => scene.lights[0].reach = odd
      6 => scene.objects[1].at.z = odd
      7 => scene.objects[1].scale.y = odd
      8 => scene.objects[1].scale = vec3(odd, odd, odd)
      else => scene.objects[1].turn = Quat { parts: [odd, 0.0, odd, 1.0] }
    }

    frame = render(scene, camera) catch _ { return }
    expect frame.pixels == render(scene, camera, :whole_frame).pixels
  }
}

// The squares of some of these are too small or too large for a float, or only just fit.
const odd_scales = [
  5e-324, 1e-310, 1e-162, 3e-162, 1e-160, 1e-155, 1e-40, 1e-20, 1e-7, 1e7, 1e20, 1e40, 1e154, 1e160,
  1e308,
]

test "directions and turns of any length are drawn as the plain version does, or refused" (
  seed: Int,
) {
  set_time_limit(120s)
  var (scene, camera) = scenes.medley(seed, 13, 9), rng = random.new(seed)
  for _ in 0..3 {
    (scale, n) = (odd_scales[rng.below(odd_scales.size)], rng.below(scene.objects.size))
    edit object = scene.objects[n]
    match rng.below(7) {
      0 => (camera.eye, camera.target) =
        (vec3(0.0, 0.0, 0.0), scenes.any_spot(edit rng, 1.0) * scale)
      1 => camera.up = scenes.any_spot(edit rng, 1.0) * scale
      2 => camera.up = camera.target
        - camera.eye
        + scenes.any_spot(edit rng, 1.0) * [1e-9, 1e-8, 1e-6][rng.below(3)]
      3 => {
        for edit part in object.turn.parts { part *= scale }
      }
      4 => object.scale = object.scale * scale
      5 => scene.lights[0].reach = scale
      else => {
        object.mesh = Mesh.new(
          object.mesh.points().map(point => point * scale),
          object.mesh.triangles(),
        ) catch _ {
          return
        }

        object.scale = object.scale * (1.0 / scale)
      }
    }

    frame = render(scene, camera) catch _ { return }
    expect frame.pixels == plain.render(scene, camera)
  }
}

// The length of such a turn is so coarsely rounded that dividing by it doesn't make it 1.
test "an object whose turn is nearly zero still casts all of its shadow" {
  turn = Quat { parts: [-8.6e-163, 4.2e-163, 1.4e-162, 2.5e-162] }
  block = Object { mesh: shadows.cube(), at: vec3(0.0, 1.0, 0.0), turn }
  scene = Scene {
    objects: [scenes.ground(), block],
    lights: [Light { at: vec3(each(-1.5, 1.5), 2.0, 0.0), reach: each(3.0, 4.0) }],
  }

  camera = Camera { eye: vec3(0.0, 9.0, 6.0), target: vec3(0.0, 0.0, 0.0), width: 33, height: 17 }
  expect render(scene, camera).pixels == plain.render(scene, camera)
}
