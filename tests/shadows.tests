import shadows { Camera, Frame, Light, Mesh, Object, Scene, render, rgb }
import vectors { Vec3, vec3 }
import ./ray_tracer { wrong_pixels }
import ./scenes { ground }

// A slab hangs halfway between a lamp and the ground, where its shadow runs from -2 to 2.
const lamp = Light { at: vec3(0.0, 8.0, 0.0), reach: F64.infinity() }

fn slab() -> Object {
  Object { mesh: shadows.cube(), at: vec3(0.0, 3.9, 0.0), scale: vec3(2.0, 0.2, 2.0) }
}

// Draws the objects on the ground, and checks every pixel against the ray tracer.
fn checked(objects: [Object], light: Light, eye: Vec3<F64>, target: Vec3<F64>) -> Frame {
  scene = Scene { objects: [ground()] + objects, lights: [light] }
  camera = Camera { eye, target, width: 17, height: 11 }
  frame = render(scene, camera)
  expect wrong_pixels(frame, scene, camera) == []
  frame
}

fn is_lit(objects: [Object], eye: Vec3<F64>, x: F64) -> Bool {
  checked(objects, lamp, eye, vec3(x, 0.0, 0.0)).pixel(8, 5) != 0
}

const outside = vec3(0.0, 2.0, 6.0)
const inside = vec3(0.0, 1.0, 0.5)

test "a shadow is in the same place whether the camera is outside it, inside it or on its wall" {
  eye = each(outside, inside, vec3(0.0, 2.0, 1.5), vec3(1.5, 2.0, 1.5))
  expect not is_lit([slab()], eye, 1.99) and not is_lit([slab()], eye, -1.99)
  expect is_lit([slab()], eye, 2.01) and is_lit([slab()], eye, -2.01)
}

test "a mesh with an open edge is reported, and casts no shadow" {
  cube = shadows.cube()
  leaky = Object { ..slab(), mesh: Mesh.new(cube.points(), cube.triangles()[1..]) }
  expect is_lit([leaky], each(outside, inside), 0.0)
  aside = Object { ..slab(), at: vec3(5.0, 1.0, 0.0) }
  expect checked([aside, leaky], lamp, outside, leaky.at).open_objects == [0, 2]
}

test "an object can be told to cast no shadow" {
  expect is_lit([Object { ..slab(), casts_shadow: false }], outside, 0.0)
}

test "a pixel in exactly 256 shadows is dark" {
  set_time_limit(120s)
  slabs = List.filled(256, slab())
  eye = each(outside, inside)
  expect not is_lit(slabs, eye, 1.0)
}

test "a light that's shut in a box lights only the inside" {
  box = Object { mesh: shadows.cube(), at: lamp.at, scale: vec3(3.0, 3.0, 3.0) }
  expect checked([box], lamp, outside, vec3(0.0, 0.0, 0.0)).pixels.all(pixel => pixel == 0)
  expect checked([box], lamp, vec3(1.0, 8.0, 1.0), lamp.at).pixels.all(pixel => pixel != 0)
}

test "a camera that's shut in a box sees no light from outside" {
  box = Object { mesh: shadows.cube(), at: outside }
  expect checked([box], lamp, outside, vec3(0.0, 0.0, 0.0)).pixels.all(pixel => pixel == 0)
}

test "a lantern that's held at the eye shows no shadow" {
  crate = Object { mesh: shadows.cube(), at: vec3(0.0, 0.5, 2.0) }
  frame = checked([crate], Light { ..lamp, at: outside }, outside, vec3(0.0, 0.0, 4.0))
  expect frame.pixels.all(pixel => pixel != 0)
}

test "a light that lies on a closed floor shines above it" {
  floor = Object { mesh: shadows.cube(), at: vec3(0.0, 0.5, 0.0), scale: vec3(8.0, 1.0, 8.0) }
  crate = Object { mesh: shadows.cube(), at: vec3(0.0, 1.5, 0.0) }
  light = Light { ..lamp, at: vec3(2.0, 1.0, 2.0) }
  expect checked([floor, crate], light, outside, crate.at).pixel(8, 5) != 0
}

test "a light at the corner of a box is kept from what's behind the box" {
  box = Object { mesh: shadows.cube(), at: vec3(0.5, 1.5, -0.5) }
  frame = checked([box], Light { ..lamp, at: vec3(0.0, 2.0, 0.0) }, outside, vec3(1.5, 0.0, -1.5))
  expect frame.pixel(8, 5) == 0 and frame.pixel(8, 10) != 0
}

test "a light adds nothing to a block that it lies on, even right beside it" {
  (scene, camera) = scenes.blocks(-6_228_311_386_267_465)
  expect wrong_pixels(render(scene, camera), scene, camera) == []
}

// Games line things up, so here the eye and the light are often exactly in the plane of a face or a
// wall, on the line of an edge, or at a corner, and the middle pixels look exactly along those.
test "blocks on a grid look as they do to a ray tracer" (seed: Int) {
  (scene, camera) = scenes.blocks(seed)
  expect wrong_pixels(render(scene, camera), scene, camera) == []
}

// The slabs are a fifth of a step apart. Snapping either parts them by a whole step, or joins them.
test "a gap that snapping opens between two meshes lets light through" {
  (seam, is_open) = each((0.5, true), (0.25, false))
  slabs = [-1.0, 1.0].map(side => Object {
    mesh: shadows.cube(),
    at: vec3(0.5 * side + (seam + 0.1 * side) / 1_048_576.0, 4.0, 0.0),
    scale: vec3(1.0, 0.001, 1.0),
  })

  scene = Scene {
    objects: [scenes.ground(), slabs[0], slabs[1]],
    lights: [Light { at: vec3(0.0, 4.001, 0.0), reach: F64.infinity() }],
  }

  // The thread of light is about 0.0025 wide on the ground, and a pixel is 0.002.
  lens = Camera {
    eye: vec3(0.0, 1.0, 0.0),
    target: vec3(0.0, 0.0, 0.0),
    up: vec3(0.0, 0.0, -1.0),
    width: 4,
    height: 1,
    field_of_view: 0.115,
  }

  expect render(scene, lens).pixels == [0, 0, if is_open { 0xffffff } else { 0 }, 0]
}
