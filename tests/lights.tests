import random
import shadows { Camera, Light, Scene, render, rgb }
import vectors { vec3 }
import ./scenes

// The middle pixel shows the origin.
const camera = Camera { eye: vec3(0.0, 5.0, 5.0), target: vec3(0.0, 0.0, 0.0), width: 9, height: 9 }

fn origin_under(lights: [Light]) -> u32 {
  render(Scene { objects: [scenes.ground()], lights }, camera).pixel(4, 4)
}

test "a light fades to nothing at its reach" {
  at = vec3(0.0, 1.0, 0.0)
  expect origin_under([Light { at, reach: F64.infinity() }]) == 0xffffff
  expect origin_under([Light { at, reach: 2.0 }]) == 0xbfbfbf
  expect origin_under([Light { at, reach: each(0.999, 1e-300, 0.0) }]) == 0
}

test "a surface is only lit on the light's side" {
  expect origin_under([Light { at: vec3(0.0, -1.0, 0.0), reach: 9.0 }]) == 0
}

test "lights add up, and too much light stays white" {
  lamp = Light { at: vec3(0.0, 1.0, 0.0), reach: F64.infinity(), color: rgb(0.09, 0.0, 0.02) }
  expect origin_under([lamp, lamp, lamp, lamp]) == 0x990048
  sun = Light { ..lamp, color: rgb(10_000.0, 8_192.0, 10_000.0) }
  expect origin_under(List.filled(8, sun)) == 0xffffff
}

test "a bad light is refused" {
  good = Light { at: vec3(0.0, 1.0, 0.0), reach: 2.0 }
  expect origin_under([
    good,
    Light { ..good, reach: each(-1.0, F64.nan()) },
  ]) fails :bad_light_reach(1)
  expect origin_under([Light { ..good, color: rgb(-1.0, 0.0, 0.0) }]) fails :bad_light_color(0)
  expect origin_under([Light { ..good, at: vec3(0.0, 2e6, 0.0) }]) fails :light_off_the_grid(0)
}

test "the order of the lights makes no difference" (seed: Int) {
  (scene, lens) = scenes.jumble(seed, 40, 24)
  var rng = random.new(seed), lights = List.filled_by(6, _ => scenes.any_light(edit rng))
  before = render(Scene { ..scene, lights }, lens)
  rng.shuffle(edit lights)
  expect render(Scene { ..scene, lights }, lens).pixels == before.pixels
}
