import shadows { Camera, Object, Scene, render, rgb }
import vectors { vec3 }
import ./ray_tracer { wrong_pixels }
import ./scenes

const camera = Camera {
  eye: vec3(0.0, 0.0, 5.0),
  target: vec3(0.0, 0.0, 0.0),
  width: 11,
  height: 9,
}

test "the nearer object hides the farther one, whichever comes first" {
  near = Object { mesh: shadows.cube(), glow: rgb(1.0, 0.0, 0.0) }
  far = Object {
    ..near,
    at: vec3(0.0, 0.0, -3.0),
    scale: vec3(4.0, 4.0, 1.0),
    glow: rgb(0.0, 0.25, 0.0),
  }

  objects = each([near, far], [far, near])
  frame = render(Scene { objects, background: rgb(0.0, 0.0, 9.0) }, camera)
  expect [frame.pixel(5, 4), frame.pixel(7, 4), frame.pixel(10, 8)]
    == [0xff0000, 0x008000, 0x0000ff]
}

test "an empty scene is all background, at any size" {
  (width, height) = (each(1, 8, 9), each(1, 8, 17))
  frame = render(
    Scene { objects: [], background: rgb(1.0, 1.0, 0.0) },
    Camera { ..camera, width, height },
  )
  expect frame.pixels == List.filled(width * height, u32(0xffff00))
}

test "a jumble of shapes looks as it does to a ray tracer" (seed: Int) {
  (scene, lens) = scenes.jumble(seed, 29, 19)
  expect wrong_pixels(render(scene, lens), scene, lens) == []
}

test "of two faces in one plane, the later object's shows" {
  rug = Object { mesh: scenes.sheet(), scale: vec3(9.0, 1.0, 7.0), glow: rgb(1.0, 0.0, 0.0) }
  lens = Camera { ..camera, eye: vec3(0.3, 3.0, 1.0) }
  expect render(Scene { objects: [scenes.ground(), rug] }, lens).pixels
    .all(pixel => pixel == 0xff0000)
  expect render(Scene { objects: [rug, scenes.ground()] }, lens).pixels.all(pixel => pixel == 0)
}

test "no side of a block shows through a seam that runs exactly through pixels" {
  cube = shadows.cube()
  var objects = List.filled_by(4, n => Object {
    mesh: cube,
    at: vec3(F64(n) - 1.5, -0.5, 0.0),
    scale: vec3(1.0, 1.0, 99.0),
  })

  if each(false, true) { objects.reverse() }
  lights = [shadows.Light { at: vec3(0.0, 1e5, 0.0), reach: F64.infinity() }]
  lens = Camera {
    eye: vec3(each(-0.5, 0.5), 0.5, 0.0),
    target: vec3(0.0, 0.0, 0.0),
    width: 9,
    height: 9,
    field_of_view: 20.0,
  }

  expect render(Scene { objects, lights }, lens).pixels.all(pixel => pixel == 0xffffff)
}

test "a frame can be saved as a PPM file" {
  frame = render(
    Scene { objects: [], background: rgb(1.0, 0.25, 0.0) },
    Camera { ..camera, width: 2, height: 1 },
  )
  expect frame.ppm() == concat(["P6\n2 1\n255\n", [255, 128, 0, 255, 128, 0]])
}

test "each side may still be 65,535, and a light's rectangle is found in a frame of any size" {
  (width, height) = each((65_535, 1), (1, 65_535))
  expect render(Scene { objects: [] }, Camera { ..camera, width, height }).pixels.size == 65_535
  light = shadows.Light { at: camera.eye, reach: 1.0 }
  expect shadows.light_rectangle(light, Camera { ..camera, width: 65_535, height: 65_535 })
    == shadows.Rectangle { left: 0, top: 0, right: 65_535, bottom: 65_535 }
}
