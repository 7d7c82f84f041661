import random
import shadows { Camera, Frame, Light, Mesh, Object, Scene, Texture, render, rgb }
import vectors { Vec3, vec2, vec3 }
import ./ray_tracer { wrong_pixels }
import ./scenes

const red: u32 = 0xff0000
const green: u32 = 0x00ff00
const blue: u32 = 0x0000ff
const gray: u32 = 0x808080
const white: u32 = 0xffffff

fn quarters() -> Texture { Texture.new(2, 2, [red, green, blue, gray]) }

// One face of the box just fills this camera's frame.
fn box() -> Object {
  Object { mesh: shadows.cube(), scale: vec3(2.0, 2.0, 2.0), texture: quarters() }
}

const camera = Camera {
  eye: vec3(0.0, 0.0, 2.0),
  target: vec3(0.0, 0.0, 0.0),
  width: 4,
  height: 4,
  field_of_view: 90.0,
}

fn shot(object: Object, lens: Camera = camera) -> Frame {
  render(Scene { objects: [object], ambient: rgb(1.0, 1.0, 1.0) }, lens)
}

fn square(side: Int) -> Camera { Camera { ..camera, width: side, height: side } }

fn in_quarters(a: u32, b: u32, c: u32, d: u32) -> List<u32> {
  [a, a, b, b, a, a, b, b, c, c, d, d, c, c, d, d]
}

fn middle(frame: Frame) -> List<u32> {
  [frame.pixel(49, 49), frame.pixel(50, 49), frame.pixel(49, 50), frame.pixel(50, 50)]
}

test "each face of the cube shows a texture upright" {
  (eye, up) = each(
    (vec3(0.0, 0.0, 2.0), camera.up),
    (vec3(2.0, 0.0, 0.0), camera.up),
    (vec3(-2.0, 0.0, 0.0), camera.up),
    (vec3(0.0, 0.0, -2.0), camera.up),
    (vec3(0.0, 2.0, 0.0), vec3(0.0, 0.0, -1.0)),
    (vec3(0.0, -2.0, 0.0), vec3(0.0, 0.0, 1.0)),
  )

  expect shot(box(), Camera { ..camera, eye, up }).pixels == in_quarters(red, green, blue, gray)
}

test "a texture multiplies the color" {
  expect shot(Object { ..box(), color: rgb(0.25, 0.25, 0.25) }).pixels
    == in_quarters(0x800000, 0x008000, 0x000080, 0x404040)
}

test "a texture is repeated, and then shifted" {
  frame = shot(Object { ..box(), repeat: vec2(2.0, 1.0), shift: vec2(-0.5, 0.0) })
  (top, bottom) = ([green, red, green, red], [gray, blue, gray, blue])
  expect frame.pixels == [top, top, bottom, bottom].flat_map(row => row)
}

test "a checkerboard shows its texels from near, and their average from far" {
  texels = List.filled_by(64 * 64, n => if (n + n / 64) % 2 == 0 { white } else { 0 })
  board = Object { ..box(), texture: Texture.new(64, 64, texels) }
  expect shot(board, square(64)).pixels == texels
  expect shot(board, square(49)).pixels.all(pixel => pixel == white or pixel == 0)
  for side in [47, 7] {
    expect shot(board, square(side)).pixels.all(pixel => pixel == 0xb4b4b4)
  }
}

test "grout at the edge of a tile is averaged with what's beside it" {
  texels = List.filled_by(100 * 100, n => if n % 100 < 96 and n / 100 < 96 { white } else { 0 })
  tiles = Object {
    ..box(),
    texture: Texture.new(100, 100, texels),
    repeat: vec2(8.0, 8.0),
    shift: vec2(0.02, 0.02),
  }

  frame = shot(tiles, square(25))
  expect frame.pixel(0, 0) == white and frame.pixel(15, 15) == 0xe3e3e3
  expect [frame.pixel(2, 0), frame.pixel(15, 0), frame.pixel(0, 15)] == [0xf0f0f0; 3]
  expect frame.pixels.min() == 0xe3e3e3
}

test "what's left at a texture's edge belongs to the block before it" {
  stripe = Object { ..box(), texture: Texture.new(5, 1, [white, white, 0, 0, white]) }
  frame = shot(Object { ..stripe, repeat: vec2(2.0, 1.0), shift: vec2(0.1, 0.0) }, square(5))
  for row in frame.pixels.chunks(5) { expect row == [white, 0x939393, white, 0x939393, 0x939393] }
}

test "a texture that's narrower than two blocks is one block" {
  stripes = Object { ..box(), texture: Texture.new(3, 1, [white, 0, white]) }
  near = shot(Object { ..stripes, repeat: vec2(2.0, 1.0), shift: vec2(1.0 / 6.0, 0.0) }, square(3))
  expect near.pixels.all(pixel => pixel == 0xd0d0d0)
  far = shot(Object { ..stripes, repeat: vec2(100.0, 1.0) }, square(3))
  expect far.pixels.all(pixel => pixel == 0xd0d0d0)
}

// A block has at least `side` rows and columns, unless the texture has fewer.
test "a thin dark line is faint from far away, wherever it is on a texture of any size" (
  seed: Int,
) {
  var rng = random.new(seed)
  (width, height, side) = (rng.between(1, 70), rng.between(1, 70), 1 << rng.below(7))
  (column, row) = (min(rng.below(2 * width), width - 1), min(rng.below(2 * height), height - 1))
  texels = List.filled_by(width * height, n => if n % width == column or n / width == row {
    0
  } else {
    white
  })

  // The frame is one pixel, which looks at where the lines cross, and has a span of `side`.
  per_texel = vec2(1.0 / F64(width), 1.0 / F64(height))
  repeat = per_texel * F64(side)
  shift = per_texel.times(vec2(F64(column) + 0.5, F64(row) + 0.5)) - repeat * 0.5
  frame =
    shot(Object { ..box(), texture: Texture.new(width, height, texels), repeat, shift }, square(1))
  least = (1.0 - 1.0 / F64(min(side, width))) * (1.0 - 1.0 / F64(min(side, height)))
  expect 255.0 * least.sqrt() - 0.51 <= F64(frame.pixel(0, 0) & 255) < 255.0
}

test "a textured floor is lit and shadowed, and its glow has a texture of its own" {
  floor = Object { ..scenes.floor(10.0), texture: quarters() }
  var scene = Scene {
    objects: [floor],
    lights: [Light { at: vec3(0.0, 4.0, 0.0), reach: F64.infinity() }],
  }

  lens = Camera { ..square(100), eye: vec3(0.0, 2.0, 3.0), field_of_view: 60.0 }
  expect middle(render(scene, lens)) == [red, green, blue, gray]
  scene.objects.push(Object {
    mesh: floor.mesh,
    at: vec3(0.0, 2.0, 0.0),
    scale: vec3(0.5, 0.5, 0.5),
  })

  expect middle(render(scene, lens)) == [0, 0, 0, 0]
  scene.objects[0] = Object { ..floor, glow: rgb(1.0, 1.0, 1.0), glow_texture: quarters() }
  expect middle(render(scene, lens)) == [red, green, blue, gray]
}

test "a mesh keeps its coordinates when a triangle is dropped, and shows them on both sides" {
  corners = [(-1.0, -1.0), (1.0, -1.0), (1.0, 1.0), (-1.0, 1.0), (-1.0, -1.0)]
  mesh = Mesh.with_coordinates(
    corners.map(((x, y)) => vec3(x, y, 1.0)),
    [[0, 4, 1], [0, 1, 2], [4, 2, 3]],
    [
      [vec2(0.0, 0.0), vec2(0.0, 0.0), vec2(0.0, 0.0)],
      [vec2(0.0, 1.0), vec2(1.0, 1.0), vec2(1.0, 0.0)],
      [vec2(0.0, 1.0), vec2(1.0, 0.0), vec2(0.0, 0.0)],
    ],
  )

  pane = Object { mesh, texture: quarters() }
  expect mesh.open_edges().size == 4
  expect shot(pane).pixels == in_quarters(red, green, blue, gray)
  behind = Camera { ..camera, eye: vec3(0.0, 0.0, 0.0), target: vec3(0.0, 0.0, 1.0) }
  expect shot(pane, behind).pixels == in_quarters(green, red, gray, blue)
}

test "a texture wraps once around a lathe" {
  (eye, colors) = each(
    (vec3(-4.0, 0.0, 0.0), [red, green, blue, gray]),
    (vec3(4.0, 0.0, 0.0), [green, red, gray, blue]),
    (vec3(0.0, 0.0, 4.0), [green, green, gray, gray]),
  )

  mesh = shadows.lathe([vec2(1.0, -1.0), vec2(1.0, 0.5), vec2(1.0, 1.0)], 8)
  expect middle(shot(Object { mesh, texture: quarters() }, Camera { ..square(100), eye })) == colors
}

test "a crate with a seam at every corner is closed, and white textures change no pixel" {
  cube = shadows.cube()
  points = cube.triangles().flat_map(corners => corners.map(n => cube.points()[n]))
  triangles = List.filled_by(12, n => [3 * n, 3 * n + 1, 3 * n + 2])
  coordinates =
    triangles.map(([a, b, c]) => [vec2(F64(a), 0.1), vec2(0.2, F64(b)), vec2(F64(c), F64(c))])
  split = Mesh.with_coordinates(points, triangles, coordinates)
  expect points.size == 36 and split.is_closed()

  floor = scenes.floor(20.0)
  crate = Object { mesh: cube, at: vec3(0.0, 0.5, 0.0), color: rgb(0.8, 0.5, 0.2) }
  lantern = Light { at: vec3(-2.0, 2.0, 1.5), reach: 9.0, color: rgb(1.5, 1.1, 0.6) }
  scene = Scene { objects: [floor, crate], lights: [lantern], ambient: rgb(0.02, 0.02, 0.04) }
  lens = Camera { eye: vec3(1.0, 3.0, 4.0), target: crate.at, width: 640, height: 360 }

  blank = Texture.new(5, 3, List.filled(15, white))
  objects = [floor, Object { ..crate, mesh: split }].map(object => {
    Object { ..object, texture: blank, glow_texture: blank, repeat: vec2(300.0, -7.0) }
  })

  expect render(Scene { ..scene, objects }, lens).pixels == render(scene, lens).pixels
}

test "a textured jumble looks as it does to a ray tracer" (seed: Int) {
  set_time_limit(120s)
  (bare, lens) = scenes.jumble(seed, 29, 19)
  scene = scenes.textured(scenes.glowing(bare, seed), seed)
  expect wrong_pixels(render(scene, lens), scene, lens) == []
}

test "a textured floor from behind the eye to the horizon looks as it does to a ray tracer" {
  texels = List.filled_by(37 * 21, n => u32(n * 2_654_435_761 % (1 << 24)))
  floor = Object {
    ..scenes.floor(2e6),
    texture: Texture.new(37, 21, texels),
    repeat: vec2(65_536.0, -65_536.0),
  }

  scene = Scene { objects: [floor], ambient: rgb(1.0, 1.0, 1.0) }
  lens = Camera {
    ..square(41),
    eye: vec3(3.0, each(0.05, 2.0, 30.0), 2.0),
    up: vec3(0.3, 1.0, 0.0),
  }

  expect wrong_pixels(render(scene, lens), scene, lens) == []
}

// The place moves by a millionth of the texture across the frame, and is near 2^32.
test "the largest coordinates and repeat still find the right texel, however near it is" {
  (start, width) = (65_535.0 + 1.0 / F64(1 << 37), 1.0 / F64(1 << 36))
  corners = [vec3(-1.0, -9.0, 1.0), vec3(-1.0, 9.0, 1.0), vec3(1.0, 0.0, 1.0)]
  pairs = [vec2(start - width, 0.0), vec2(start - width, 0.0), vec2(start, 0.0)]
  pane = Object {
    mesh: Mesh.with_coordinates(corners, [[0, 1, 2]], [pairs]),
    texture: quarters(),
    repeat: vec2(65_535.0, 1.0),
    shift: vec2(-65_536.0, 0.25),
  }

  expect shot(pane).pixels[4..8] == [green, green, red, red]
}

test "a triangle with one place all over it shows just that texel" {
  (shift, color) = each((0.0, red), (0.5, gray), (0.499_999_999_999, red), (-1e-300, gray))
  lens = Camera { ..square(9), eye: vec3(0.3, 0.2, 1.5) }
  frame = shot(Object { ..box(), repeat: vec2(0.0, 0.0), shift: vec2(shift, shift) }, lens)
  expect frame.pixels.all(pixel => pixel == color)
}

test "white textures change no pixel of any scene, or which meshes are open" (seed: Int) {
  set_time_limit(120s)
  (scene, lens) = scenes.medley_or_close_up(seed, is_close_up: seed % 2 != 0)
  (bare, frame) = (render(scene, lens), render(scenes.textured(scene, seed, is_white: true), lens))
  expect frame.pixels == bare.pixels and frame.open_objects == bare.open_objects
}

test "the lights' rectangles and order change no textured pixel" (seed: Int) {
  set_time_limit(120s)
  (bare, lens) = scenes.medley(seed, 27, 17)
  scene = scenes.textured(bare, seed)
  pixels = render(scene, lens).pixels
  expect render(scene, lens, :whole_frame).pixels == pixels
  expect render(Scene { ..scene, lights: scene.lights.reversed() }, lens).pixels == pixels
}

test "a face that touches the eye shows the texel that's under the eye" {
  floor = Object { ..box(), at: vec3(0.0, -1.0, 0.0) }
  (x, z, color) = each((-0.3, -0.6, red), (0.001, -0.001, green), (0.9, 0.9, gray))
  lens = Camera { ..camera, eye: vec3(x, 0.0, z), target: vec3(x + 5.0, 0.0, 1.0) }
  expect shot(floor, lens).pixels == in_quarters(0, 0, color, color)
}

test "an object's two textures each have their own blocks" {
  fine = Texture.new(64, 2, List.filled_by(128, n => if n % 2 == 0 { 0x0000ff } else { 0 }))
  both = Object { ..box(), color: rgb(1.0, 1.0, 0.0), glow: rgb(1.0, 1.0, 1.0), glow_texture: fine }
  expect shot(both).pixels == in_quarters(0xff00b4, 0x00ffb4, 0x0000b4, 0x8080b4)
}

test "a very narrow lens shows the right texel at each pixel of a very high frame" {
  set_time_limit(120s)
  rows = Texture.new(1, 4_096, List.filled_by(4_096, n => if n % 2 == 0 { 0 } else { white }))
  map = Object { mesh: shadows.cube(), at: vec3(0.0, 0.0, -100.5), texture: rows }
  frame = shot(map, Camera {
    eye: vec3(0.0, 0.0, 0.0),
    target: map.at,
    width: 1,
    height: 65_000,
    field_of_view: 0.1,
  })

  expect frame.pixel(0, 768) == white

  per_pixel = 200.0 * (0.05).to_radians().tan() * 4_096.0 / 65_000.0
  for y, pixel in frame.pixels {
    expect [-0.01, 0.01].any(leeway => {
      row = 2_048.0 + (F64(y) + 0.5 + leeway - 32_500.0) * per_pixel
      pixel == rows.texels()[row.to_int_clamped()]
    })
  }
}

// The pane just fills the frame, and each pixel's middle is 1/50 of a pixel from a texel's border.
test "a very wide lens shows the right texel at each pixel of a frame that's one pixel high" {
  forward = vec3(0.31, -0.23, 0.71).normalize_or_zero()
  right = forward.cross(camera.up).normalize_or_zero()
  (middle, half_height) = (forward * 2.0, 2.0 * (89.5).to_radians().tan())
  (across, down) = (right * (3_840.0 * half_height), forward.cross(right) * half_height)
  corners = [
    middle - across - down,
    middle - across + down * 3.0,
    middle + across - down,
    middle + across + down * 3.0,
  ]
  (start, end) = (vec2(0.0, 0.0), vec2(1.0, 0.0))
  texels = List.filled_by(3_840, n => u32(n))
  pane = Object {
    mesh: Mesh.with_coordinates(
      corners,
      [[0, 1, 2], [1, 2, 3]],
      [[start, start, end], [start, end, end]],
    ),
    texture: Texture.new(3_840, 1, texels),
    shift: vec2(each(-0.48, 0.48) / 3_840.0, 0.0),
  }

  lens = Camera {
    eye: vec3(0.0, 0.0, 0.0),
    target: forward,
    width: 3_840,
    height: 1,
    field_of_view: 179.0,
  }

  expect shot(pane, lens).pixels == texels
}

test "a cube that's squashed flat shows its texture mirrored from behind" {
  (thickness, z, color) =
    each((0.0, 5.0, red), (0.0, -5.0, blue), (0.001, 5.0, red), (0.001, -5.0, red))
  sign = Object {
    ..box(),
    scale: vec3(2.0, 2.0, thickness),
    texture: Texture.new(2, 1, [red, blue]),
  }

  lens = Camera { ..square(101), eye: vec3(0.0, 0.0, z), field_of_view: 60.0 }
  expect shot(sign, lens).pixel(40, 50) == color
}

test "a textured glow is added to a textured color, and is all that a deep gloom leaves" {
  crate = Object {
    ..box(),
    texture: Texture.new(1, 2, [red, blue]),
    glow: rgb(0.36, 0.36, 0.36),
    glow_texture: Texture.new(2, 1, [white, 0]),
  }

  var scene = Scene { objects: [crate], ambient: rgb(1.0, 1.0, 1.0) }
  expect render(scene, square(2)).pixels == [0xff9999, red, 0x9999ff, blue]
  color = rgb(10_000.0, 10_000.0, 10_000.0)
  scene.lights.push(Light { at: camera.eye, reach: F64.infinity(), color, is_gloom: true })
  expect render(scene, square(2)).pixels == [0x999999, 0, 0x999999, 0]
}
