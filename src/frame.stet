// Runs the passes that make a frame.

import ./body { Body }
import ./counting
import ./depth
import ./lanes { tile_size }
import ./scene { Light, Paint, Scene, SceneProblem }
import ./shading
import ./source { Coverage, Source }
import ./view { Camera, Rectangle, View }

pub type Frame {
  pub readonly width: u16,
  pub readonly height: u16,
  pub readonly pixels: List<u32>,  // Each is 0xRRGGBB, row by row from the top left.
  // The objects whose meshes are open, and so cast no shadow.
  pub readonly open_objects: List<Int>,
} where pixels.size == Int(width) * height

// Returns a pixel as 0xRRGGBB.
pub fn Frame.pixel(self, x: Int, y: Int) -> u32 {
  require 0 <= x < @width, 0 <= y < @height

  @pixels[y * @width + x]
}

// Returns the frame as a picture file, in the binary PPM format.
pub fn Frame.ppm(self) -> List<u8> {
  var file = concat(["P6\n{@width} {@height}\n255\n"])
  for pixel in @pixels { file.extend(pixel.be_bytes()[1..]) }
  file
}

pub fn render(scene: Scene, camera: Camera, coverage: Coverage) -> Frame fails SceneProblem {
  claim if succeeds {
    every n: Int {
      result.open_objects.has(n)
        == (0 <= n < scene.objects.size and not scene.objects[n].mesh.is_closed())
    }
  }

  view = View.new(camera) catch problem { fail SceneProblem.bad_camera(problem) }
  scene.check()
  placed = scene.lights.map(light => Source.place(light, view, coverage))
  sources = placed.filter_map(source => source)
  var bodies = scene.objects.map(object => Body { object })
  bodies.parallel_each((n, edit made) => {
    made = Body.place(scene.objects[n], view, sources) else fail SceneProblem.object_off_the_grid(n)
  })

  if placed.find_where(source => source is none) is some(n) { fail :light_off_the_grid(n) }
  shadows = body.shadows_of(bodies, sources.size)
  entries = depth.entries_of(bodies)
  (ambient, background) =
    (scene.ambient.parts(), Paint { color: [0.0; 3], glow: scene.background.parts() })
  width = Int(view.width)
  var pixels = List.filled(width * view.height, u32(0))
  pixels.parallel_chunks(width * tile_size, (start, edit rows) => {
    band = depth.draw_band(view, u16(start / width), entries, bodies)
    exposures = counting.expose(view, band, sources, shadows)
    shading.shade_band(view, band, exposures, ambient, background, edit rows)
  })

  open_objects =
    List.filled_by(scene.objects.size, n => n).filter(n => not scene.objects[n].mesh.is_closed())
  Frame { width: view.width, height: view.height, pixels, open_objects }
}

pub fn light_rectangle(light: Light, camera: Camera) -> Rectangle fails SceneProblem {
  view = View.new(camera) catch problem { fail SceneProblem.bad_camera(problem) }
  Scene { objects: [], lights: [light] }.check()
  source = Source.place(light, view, :light_rectangles) else fail :light_off_the_grid(0)
  source.rectangle
}
