import random
import shadows { Camera, Light, Object, Rectangle, Scene, light_rectangle, render, rgb }
import vectors { vec3 }
import extra/space { Quat }
import /src/trials { any_direction, any_size }
import ./ray_tracer
import ./scenes

// The middle pixel shows the origin.
const camera = Camera { eye: vec3(0.0, 5.0, 5.0), target: vec3(0.0, 0.0, 0.0), width: 9, height: 9 }

fn origin_under(lights: [Light]) -> u32 {
  render(Scene { objects: [scenes.ground()], lights }, camera).pixel(4, 4)
}

test "a light fades to nothing at its reach" {
  at = vec3(0.0, 1.0, 0.0)
  expect origin_under([Light { at, reach: F64.infinity() }]) == 0xffffff
  expect origin_under([Light { at, reach: 2.0 }]) == 0xbfbfbf
  expect origin_under([Light { at, reach: each(0.999, 1e-300, 0.0) }]) == 0
}

test "a surface is only lit on the light's side" {
  expect origin_under([Light { at: vec3(0.0, -1.0, 0.0), reach: 9.0 }]) == 0
}

test "a light that lies on a floor leaves no specks on it" {
  (far, glare) = (each(1.0, 100.0), each(1.0, 10_000.0))
  light = Light { at: vec3(0.0, 0.0, 0.0), reach: 9.0, color: rgb(glare, glare, glare) }
  lens = Camera { ..camera, eye: vec3(1.0, 3.0, 4.0) * far, width: 65, field_of_view: 12.0 / far }
  frame = render(Scene { objects: [scenes.ground()], lights: [light] }, lens)
  expect frame.pixels.count(pixel => pixel != 0) == 0
}

fn level_of(light: F64) -> F64 { 255.0 * light.clamp(0.0, 1.0).sqrt() }

// The face may be turned any way or be a sliver, and the light may be on it or behind it. Snapping
// may move the light's height by 2e-6, and rounding may move a spot by a small part of its distance
// from the eye.
test "a face gets a light's true share, however close the light and however far the camera" (
  seed: Int,
) {
  var rng = random.new(seed)
  (at, turn) = (scenes.any_spot(edit rng, 9.0), Quat.from_rotation_vector(any_direction(edit rng)))
  half_width = if rng.chance(0.3) { any_size(edit rng, 1e-3, 1.0) } else { 5e5 }
  face = Object { mesh: scenes.sheet(), at, turn, scale: vec3(5e5, 1.0, half_width) }
  (normal, across) = (turn.rotate(vec3(0.0, 1.0, 0.0)), turn.rotate(vec3(0.0, 0.0, 1.0)))
  height = F64(rng.between(-1, 2).sign()) * any_size(edit rng, 5e-6, 1.0)
  glare = any_size(edit rng, 0.01, 10_000.0)
  light = Light { at: at + normal * height, reach: F64.infinity(), color: rgb(0.0, 0.0, glare) }
  lens = Camera {
    eye: light.at + (normal * 1.5 + any_direction(edit rng)) * any_size(edit rng, 3.0, 1e4),
    target: light.at,
    width: 65,
    height: 9,
    up: any_direction(edit rng),
    field_of_view: any_size(edit rng, 0.1, 5.0),
  }

  frame = render(Scene { objects: [face], lights: [light] }, lens)
  for n, pixel in frame.pixels {
    ray = ray_tracer.ray_through(lens, F64(n % 65) + 0.5, F64(n / 65) + 0.5)
    offset = ray * (normal.dot(at - lens.eye) / normal.dot(ray))
    if across.dot(lens.eye + offset - at).abs() > 0.9 * half_width { continue }
    (distance, blur) = ((lens.eye + offset - light.at).length(), 1e-5 * offset.length())
    least = level_of(glare * (height - 2e-6) / (distance + blur) - 1.0 / 65_536.0)
    most = level_of(glare * min((height + 2e-6) / max(distance - blur, height), 1.0))
    expect if height > 0.0 { least - 0.51 <= F64(pixel) <= most + 0.51 } else { pixel == 0 }
  }
}

test "lights add up, and too much light stays white" {
  lamp = Light { at: vec3(0.0, 1.0, 0.0), reach: F64.infinity(), color: rgb(0.09, 0.0, 0.02) }
  expect origin_under([lamp, lamp, lamp, lamp]) == 0x990048
  sun = Light { ..lamp, color: rgb(10_000.0, 8_192.0, 10_000.0) }
  expect origin_under(List.filled(8, sun)) == 0xffffff
}

test "the order of the lights makes no difference" (seed: Int) {
  (scene, lens) = scenes.jumble(seed, 40, 24)
  var rng = random.new(seed), lights = List.filled_by(6, _ => scenes.any_light(edit rng))
  before = render(Scene { ..scene, lights }, lens)
  rng.shuffle(edit lights)
  expect render(Scene { ..scene, lights }, lens).pixels == before.pixels
}

const wide = Camera {
  eye: vec3(0.0, 0.0, 5.0),
  target: vec3(0.0, 0.0, 0.0),
  width: 200,
  height: 100,
  field_of_view: 90.0,
}

test "a light's rectangle fits its reach closely" {
  light = Light { at: vec3(0.0, 0.0, 0.0), reach: 3.0 }  // Its edge is 37.5 pixels from the middle.
  expect light_rectangle(light, wide) == Rectangle { left: 62, top: 12, right: 138, bottom: 88 }
  around_the_eye = Light { ..light, reach: each(5.1, F64.infinity()) }
  expect light_rectangle(around_the_eye, wide)
    == Rectangle { left: 0, top: 0, right: 200, bottom: 100 }
  expect light_rectangle(
    Light { ..light, at: each(vec3(0.0, 0.0, 9.0), vec3(30.0, 0.0, 0.0)) },
    wide,
  ) == Rectangle { left: 0, top: 0, right: 0, bottom: 0 }
}

test "a light that's just out of view past a corner may still have a rectangle" {
  light = Light { at: vec3(16.0, 9.0, 0.0), reach: 3.0 }
  expect light_rectangle(light, wide) == Rectangle { left: 195, top: 0, right: 200, bottom: 2 }
  expect light_rectangle(Light { ..light, reach: 2.7 }, wide).is_empty()
}

// The light is so bright that it shows right up to its reach.
fn glaring_scene(seed: Int) -> (Scene, Camera) {
  var (scene, lens) = scenes.jumble(seed, 64, 40), rng = random.new(seed)
  lens.field_of_view = [0.1, 20.0, 60.0, 120.0, 179.0][rng.below(5)]
  at = scenes.any_spot(edit rng, 3.0)
  scene.lights = [Light { at, reach: at.y + 2.0 * rng.float(), color: rgb(10_000.0, 100.0, 1.0) }]
  (scene, lens)
}

test "limiting work to a light's rectangle never changes a pixel" (seed: Int) {
  (scene, lens) = glaring_scene(seed)
  expect render(scene, lens, :light_rectangles).pixels == render(scene, lens, :whole_frame).pixels
}

test "a light changes no pixel outside its rectangle" (seed: Int) {
  (scene, lens) = glaring_scene(seed)
  rectangle = light_rectangle(scene.lights[0], lens)
  (lit, dark) = (render(scene, lens, :whole_frame), render(Scene { ..scene, lights: [] }, lens))
  for y in 0..lens.height {
    for x in 0..lens.width {
      expect rectangle.has(x, y) or lit.pixel(x, y) == dark.pixel(x, y)
    }
  }
}
