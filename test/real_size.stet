// Checks the rules on frames of real size, with the threads and vector code that tests don't use.

import math { pi }
import shadows { Camera, Light, Object, Scene, Texture, render, rgb }
import vectors { vec2, vec3 }
import extra/space { Quat }
import /bench/checksum { checksum_of }
import /bench/hall { Hall }
import /demo/crypt { Crypt }
import /tests/broken { Broken }
import /tests/scenes

fn check_lights(scene: Scene, camera: Camera) {
  frame = render(scene, camera)
  if frame.pixels != render(scene, camera, :whole_frame).pixels {
    fail Broken { rule: "rectangles" }
  }

  reversed = Scene { ..scene, lights: scene.lights.reversed() }
  if frame.pixels != render(reversed, camera).pixels { fail Broken { rule: "the order of lights" } }
}

// The camera looks into the shadow of a ball of 200,000 triangles, and then right through it to lit
// floor. So any crack or miscount shows as one odd pixel.
fn check_for_cracks() {
  outline = List.filled_by(201, n => {
    angle = pi * F64(n) / 200.0
    vec2(angle.sin(), angle.cos())
  })

  turn = Quat.from_rotation_vector(vec3(0.3, 0.5, 0.7))
  ball = Object { mesh: shadows.lathe(outline, 500), at: vec3(0.0, 8.0, 0.0), turn }
  scene = Scene {
    objects: [scenes.floor(99.0), ball],
    lights: [Light { at: vec3(0.0, 10.0, 0.0), reach: 99.0 }],
  }

  camera = Camera {
    eye: vec3(-9.0, 6.0, 0.0),
    target: vec3(0.0, 0.0, 0.0),
    width: 1920,
    height: 1080,
    field_of_view: 10.0,
  }

  if render(scene, camera).pixels.any(pixel => pixel != 0) {
    fail Broken { rule: "no light in a shadow" }
  }

  beyond = Camera { ..camera, target: vec3(12.0, 0.0, 0.0) }
  if render(scene, beyond).pixels.has(0) { fail Broken { rule: "no shadow in the light" } }
}

// The plain version is too slow for these frames, so the checksum is the package's own. It shows
// whether a change has moved a pixel.
fn check_the_walk() {
  level = Hall.new()
  var checksum: u32 = 0
  for second in 0..20 {
    frame = render(level.scene(F64(second)), hall.camera(F64(second), 1920, 1080))
    checksum = checksum_of(frame, checksum)
  }

  if checksum != 0xdb5d_8342 { fail Broken { rule: "the walk's pixels" } }
}

// With white textures, every tile is shaded in full, and has to match what gradients gave.
fn check_textures() {
  (level, painted) = (Hall.new(), Hall.textured())
  blank = Texture.new(5, 3, List.filled(15, u32(0xffffff)))
  for seconds in [0.5, 8.0, 14.5, 18.0] {
    (scene, camera) = (painted.scene(seconds), hall.camera(seconds, 1920, 1080))
    check_lights(scene, camera)
    objects = scene.objects.map(object => {
      Object { ..object, texture: blank, glow: rgb(0.0, 0.0, 0.0) }
    })

    if render(Scene { ..scene, objects }, camera).pixels
        != render(level.scene(seconds), camera).pixels {
      fail Broken { rule: "white textures" }
    }
  }
}

// Runs that a gloom falls on are shaded in full, and have to agree with what gradients gave.
fn check_glooms() {
  level = Hall.new()
  for seconds in [0.5, 8.0, 14.5, 18.0] {
    (scene, camera) = (level.scene(seconds), hall.camera(seconds, 1920, 1080))
    orb = hall.orb(seconds)
    cursed = Scene { ..scene, lights: scene.lights + [orb] }
    check_lights(cursed, camera)

    (before, after) = (render(scene, camera).pixels, render(cursed, camera).pixels)
    if after == before { fail Broken { rule: "a gloom takes light" } }
    for n, pixel in after {
      if [0xff0000, 0x00ff00, 0x0000ff].any(mask => pixel & mask > before[n] & mask) {
        fail Broken { rule: "a gloom never brightens" }
      }
    }

    lights = cursed.lights + [Light { ..orb, is_gloom: false }]
    if render(Scene { ..scene, lights }, camera).pixels != before {
      fail Broken { rule: "a gloom takes just a light's share" }
    }
  }
}

// One face fills the frame. It shows each texel in its place, and from far away just their average.
fn check_the_largest_texture() {
  texels = List.filled_by(4_096 * 4_096, n => u32(n))
  texture = Texture.new(4_096, 4_096, texels)
  box = Object { mesh: shadows.cube(), scale: vec3(2.0, 2.0, 2.0), texture }
  scene = Scene { objects: [box], ambient: rgb(1.0, 1.0, 1.0) }
  camera = Camera {
    eye: vec3(0.0, 0.0, 2.0),
    target: vec3(0.0, 0.0, 0.0),
    width: 4_096,
    height: 4_096,
    field_of_view: 90.0,
  }

  if render(scene, camera).pixels != texels { fail Broken { rule: "the largest texture" } }

  // The root of the average square of 0 to 255 is 147.4.
  if render(scene, Camera { ..camera, width: 1, height: 1 }).pixels != [0x939393] {
    fail Broken { rule: "the largest block" }
  }
}

fn main() {
  world = Crypt.new(32)
  for second in 0..8 {
    check_lights(world.scene(F64(second)), crypt.camera(F64(second), 1920, 1080))
  }

  for (width, height) in [(65_535, 9), (9, 65_535)] {
    check_lights(world.scene(0.0), crypt.camera(0.0, width, height))
  }

  candles = List.filled_by(200, n => {
    at = vec3(0.55 * F64(n % 20) - 5.2, 0.3, 1.1 * F64(n / 20) - 5.0)
    Light { at, reach: 2.0, color: rgb(0.3, 0.2, 0.1) }
  })

  check_lights(Scene { ..world.scene(0.0), lights: candles }, crypt.camera(0.0, 640, 360))
  check_for_cracks()
  check_the_walk()
  check_textures()
  check_glooms()
  check_the_largest_texture()
}
