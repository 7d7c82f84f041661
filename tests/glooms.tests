// Lights that take light away.

import random
import shadows { Camera, Color, Light, Mesh, Object, Scene, Texture, light_rectangle, render, rgb }
import vectors { vec3 }
import ./ray_tracer { wrong_pixels }
import ./scenes { Stream, floor }

// The middle pixel shows the origin.
const camera = Camera {
  eye: vec3(0.0, 2.0, 3.0),
  target: vec3(0.0, 0.0, 0.0),
  width: 101,
  height: 101,
}

fn gray(amount: F64) -> Color { rgb(amount, amount, amount) }

fn lamp(amount: F64) -> Light {
  Light { at: vec3(0.0, 4.0, 0.0), reach: F64.infinity(), color: gray(amount) }
}

fn gloom(amount: F64 = 0.64) -> Light { Light { ..lamp(amount), is_gloom: true } }

fn middle_of(objects: [Object], lights: [Light], ambient: F64 = 1.0) -> u32 {
  render(Scene { objects, lights, ambient: gray(ambient) }, camera).pixel(50, 50)
}

fn middle(lights: [Light], ambient: F64 = 1.0) -> u32 { middle_of([floor(10.0)], lights, ambient) }

test "a gloom takes away what the same light would add" {
  expect middle([gloom()]) == 0x999999
  expect middle([lamp(0.64)], ambient: 0.0) == 0xcccccc
}

test "a gloom fades with distance and slant" {
  expect middle([Light { ..gloom(1.0), reach: 8.0 }]) == 0xa9a9a9
  expect middle([Light { ..gloom(1.0), reach: 4.0 }]) == 0xffffff
  expect middle([Light { ..gloom(0.8), at: vec3(3.0, 4.0, 0.0) }]) == 0x999999
}

test "red, green and blue each go down by themselves, and stop at zero" {
  expect middle([Light { ..gloom(), color: rgb(1.0, 0.2, 0.0) }], ambient: 0.36) == 0x006699
  expect middle([gloom(10_000.0)]) == 0
}

test "only a mesh that casts a shadow shelters a spot from a gloom" {
  cube = shadows.cube()
  shelter = Object { mesh: cube, at: vec3(0.0, 2.0, 0.0), scale: vec3(0.5, 0.5, 0.5) }
  expect middle_of([floor(10.0), shelter], [gloom()]) == 0xffffff

  leaky = Mesh.new(cube.points(), cube.triangles()[1..])
  for object in [Object { ..shelter, casts_shadow: false }, Object { ..shelter, mesh: leaky }] {
    expect middle_of([floor(10.0), object], [gloom()]) == 0x999999
  }
}

test "a gloom that's on the floor, or under it, takes nothing from it" {
  at = each(vec3(1.0, 0.0, 0.0), vec3(0.0, -4.0, 0.0))
  expect middle([Light { ..gloom(), at }]) == 0xffffff
}

test "glooms take from other lights, and add up" {
  lower = vec3(0.0, 3.0, 0.0)
  expect middle([Light { ..lamp(0.5), at: lower }, gloom(0.36)], ambient: 0.5) == 0xcccccc
  expect middle([gloom(0.32), Light { ..gloom(0.32), at: lower }]) == 0x999999
}

test "a gloom dims neither a glow nor the background" {
  scene = Scene {
    objects: [Object { ..floor(10.0), glow: gray(0.16) }],
    lights: [gloom(10_000.0)],
    ambient: gray(1.0),
    background: gray(0.36),
  }

  frame = render(scene, camera)
  expect frame.pixel(50, 50) == 0x666666 and frame.pixel(0, 0) == 0x999999
}

test "a texture multiplies the light that's left" {
  painted = Object { ..floor(10.0), texture: Texture.new(1, 1, [0x808080]) }
  expect middle_of([painted], [gloom(0.75)]) == 0x404040
}

test "a gloom has the rectangle of the same ordinary light" {
  light = Light { at: vec3(1.0, 1.0, 0.0), reach: 0.5 }
  rectangle = light_rectangle(Light { ..light, is_gloom: true }, camera)
  expect rectangle == light_rectangle(light, camera) and not rectangle.is_empty()
}

test "the limit on a spot's light comes after the glooms have taken theirs" {
  dark = [Object { ..floor(10.0), color: gray(2e-5) }]
  (suns, voids, level) = each(
    (3, 1, 146),  // That's 255 × √(16,384 × 0.00002),
    (3, 2, 114),  // and this is for 10,000.
    (9, 8, 114),
    (8, 8, 0),
    (1, 9, 0),
  )

  lights = List.filled(suns, lamp(10_000.0)) + List.filled(voids, gloom(10_000.0))
  expect middle_of(dark, lights, ambient: 0.0) == 0x01_0101 * level
}

test "glooms look as they do to a ray tracer, in the open or on any face" (seed: Int) {
  set_time_limit(120s)
  (jumble, lens) = scenes.jumble(seed, 21, 15)
  is_mounted = seed % 2 == 0
  scene = scenes.gloomy(if is_mounted { scenes.mounted(jumble, seed) } else { jumble }, seed)
  expect wrong_pixels(render(scene, lens), scene, lens, may_move: is_mounted) == []
}

// It may have glooms already, and may be shaded by gradients, or be too bright to add up.
fn any_shot(seed: Int) -> (Scene, Camera) {
  var rng = Stream.any_shot.rng(seed)
  var (scene, lens) = scenes.medley_or_close_up(seed, is_close_up: rng.chance(0.4))
  if rng.chance(0.5) { scene = scenes.gloomy(scene, seed) }
  if rng.chance(0.3) { scene = scenes.textured(scenes.glowing(scene, seed), seed) }
  (scene, lens)
}

// It's often just where one of the scene's lights is, and may be too faint to take a whole level.
fn any_gloom(scene: Scene, seed: Int) -> Light {
  var rng = Stream.any_gloom.rng(seed)
  choices = scene.lights + [scenes.any_light(edit rng)]
  parts = List.filled_by(3, _ => [0.0, 2e-5, 1e-3, rng.float(), 10_000.0][rng.below(5)])
  Light {
    ..choices[rng.below(choices.size)],
    color: rgb(parts[0], parts[1], parts[2]),
    is_gloom: true,
  }
}

test "adding a gloom never makes any part of a pixel brighter" (seed: Int) {
  set_time_limit(120s)
  (scene, lens) = any_shot(seed)
  before = render(scene, lens).pixels
  after = render(Scene { ..scene, lights: scene.lights + [any_gloom(scene, seed)] }, lens).pixels
  for n, pixel in after {
    for mask in [0xff0000, 0x00ff00, 0x0000ff] { expect pixel & mask <= before[n] & mask }
  }
}

test "a gloom and the same ordinary light change no pixel, in any order" (seed: Int) {
  set_time_limit(120s)
  (scene, lens) = any_shot(seed)
  orb = any_gloom(scene, seed)
  var rng = random.new(seed), lights = scene.lights + [orb, Light { ..orb, is_gloom: false }]
  rng.shuffle(edit lights)
  frame = render(Scene { ..scene, lights }, lens, each(:light_rectangles, :whole_frame))
  expect frame.pixels == render(scene, lens).pixels
}
