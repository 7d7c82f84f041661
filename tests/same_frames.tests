import shadows { Camera, Light, Object, Scene, render, rgb }
import vectors { vec3 }
import ./plain
import ./scenes

test "a frame is the plain version's, to the last bit" (seed: Int) {
  set_time_limit(120s)
  (scene, camera) = scenes.medley(seed, 27, 17)
  expect render(scene, camera).pixels == plain.render(scene, camera)
}

test "a frame that's mostly shaded by gradients is the plain version's" (seed: Int) {
  set_time_limit(120s)
  (scene, camera) = scenes.close_up(seed, 69, 9)
  expect render(scene, camera).pixels == plain.render(scene, camera)
}

test "a frame with textures is the plain version's" (seed: Int) {
  set_time_limit(120s)
  (bare, camera) = scenes.medley_or_close_up(seed, is_close_up: seed % 3 == 0)
  scene = scenes.textured(scenes.glowing(bare, seed), seed)
  expect render(scene, camera).pixels == plain.render(scene, camera)
}

test "a frame with glooms is the plain version's" (seed: Int) {
  set_time_limit(120s)
  (bare, camera) = scenes.medley_or_close_up(seed, is_close_up: seed % 3 == 0)
  gloomy = scenes.gloomy(scenes.glowing(bare, seed), seed)
  scene = if seed % 2 == 0 { scenes.textured(gloomy, seed) } else { gloomy }
  expect render(scene, camera).pixels == plain.render(scene, camera)
}

test "a frame where the eye, the lights and the meshes line up is the plain version's" (seed: Int) {
  set_time_limit(120s)
  (bare, camera) = scenes.lined_up(seed, 25, 16 + seed.floor_mod(2))
  scene = if seed % 3 == 0 { scenes.textured(bare, seed) } else { bare }
  expect render(scene, camera).pixels == plain.render(scene, camera)
}

test "a shadow whose rim comes from a wall that's exactly edge-on is the plain version's" {
  cube = shadows.cube()
  beam = Object { mesh: cube, at: vec3(0.375, 0.375, -6.0), scale: vec3(0.25, 0.25, 8.0) }
  screen = Object { mesh: cube, at: vec3(0.0, 0.0, -6.5), scale: vec3(30.0, 30.0, 1.0) }
  scene = Scene {
    objects: [beam, screen],
    lights: [Light { at: vec3(0.0, 0.0, -1.5), reach: 30.0 }],
  }

  camera = Camera {
    eye: vec3(0.0, 0.0, 0.0),
    target: vec3(3.0, 1.5, -6.0),
    width: 24,
    height: 16,
    field_of_view: 5.0,
  }

  frame = render(scene, camera)
  expect frame.pixel(0, 0) == 0 and frame.pixel(23, 15) != 0
  expect frame.pixels == plain.render(scene, camera)
}

test "the light on a dark floor stops adding up, just as in the plain version" {
  sun = Light {
    at: vec3(0.0, 9.0, 0.0),
    reach: F64.infinity(),
    color: rgb(10_000.0, 8_192.5, 10.0),
  }

  floor = Object { ..scenes.ground(), color: rgb(2e-5, 2e-5, 2e-5) }
  scene = Scene { objects: [floor], lights: List.filled(each(2, 3), sun) }
  camera = Camera {
    eye: vec3(0.0, 5.0, 1.0),
    target: vec3(0.0, 0.0, 0.0),
    width: 64,
    height: 8,
    field_of_view: 1.0,
  }

  frame = render(scene, camera)
  expect frame.pixel(0, 0) >> 16 == 146  // That's 255 × √(16,384 × 0.00002).
  expect frame.pixels == plain.render(scene, camera)
}
