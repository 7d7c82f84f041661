// Runs the passes that make a frame.

import ./body { Body }
import ./contact { Nook }
import ./counting
import ./depth
import ./lanes { tile_size }
import ./mesh { is_modest }
import ./rectangle { Rectangle }
import ./scene { Color, Light, Object, Paint, Scene, SceneProblem }
import ./shading
import ./source { Coverage, Source, is_on_grid }
import ./view { Camera, View }

// This many take 1 GB.
const most_pixels = 268_435_456

pub type Frame {
  pub readonly width: u16,
  pub readonly height: u16,
  pub readonly pixels: List<u32>,  // Each is 0xRRGGBB, row by row from the top left.
  // The objects whose meshes are open, and so cast no shadow.
  pub readonly open_objects: List<Int>,
} where pixels.size == Int(width) * height

// Returns a pixel as 0xRRGGBB.
pub fn Frame.pixel(self, x: Int, y: Int) -> u32 {
  require 0 <= x < @width, 0 <= y < @height

  @pixels[y * @width + x]
}

// Returns the frame as a picture file, in the binary PPM format.
pub fn Frame.ppm(self) -> List<u8> {
  var file = concat(["P6\n{@width} {@height}\n255\n"])
  for pixel in @pixels { file.extend(pixel.be_bytes()[1..]) }
  file
}

pub fn render(scene: Scene, camera: Camera, coverage: Coverage) -> Frame fails SceneProblem {
  claim if succeeds {
    every n: Int {
      result.open_objects.has(n)
        == (0 <= n < scene.objects.size and not scene.objects[n].mesh.is_closed())
    }
  }

  claim if succeeds { result.pixels.size <= 268_435_456 }
  claim if fails :too_many_pixels { camera.width * camera.height > 268_435_456 }

  // No object is drawn by a turn that has no direction.
  claim if succeeds {
    every object in scene.objects {
      object.turn.parts.all(part => part.is_finite()) and object.turn.parts.any(part => part != 0.0)
    }
  }

  claim if succeeds {
    every object in scene.objects { object.has_good_textures() }
  }

  claim if fails :object_without_coordinates(n) {
    0 <= n < scene.objects.size and scene.objects[n].lacks_coordinates()
  }

  claim if fails :bad_object_repeat(n) {
    0 <= n < scene.objects.size and not is_modest(scene.objects[n].repeat)
  }

  claim if fails :bad_object_shift(n) {
    0 <= n < scene.objects.size and not is_modest(scene.objects[n].shift)
  }

  view = View.new(camera) catch problem { fail SceneProblem.bad_camera(problem) }
  if Int(view.width) * view.height > most_pixels { fail :too_many_pixels }
  scene.check()
  if scene.lights.find_where(light => not is_on_grid(light)) is some(n) {
    // As in `check`, an object is named before a light. Only placing it shows that it's off the
    // grid.
    _ = place_bodies(scene.objects, view, [])
    fail :light_off_the_grid(n)
  }

  sources = sources_of(source.in_fixed_order(scene.lights), view, coverage)
  bodies = place_bodies(scene.objects, view, sources)

  // Placing the bodies is what finds the lights that have to move, so then it's done again.
  pixels = if moved_off_slopes(sources, bodies, view) is some(moved) {
    draw(view, place_bodies(scene.objects, view, moved), moved, scene.ambient, scene.background)
  } else {
    draw(view, bodies, sources, scene.ambient, scene.background)
  }

  open_objects =
    List.filled_by(scene.objects.size, n => n).filter(n => not scene.objects[n].mesh.is_closed())
  Frame { width: view.width, height: view.height, pixels, open_objects }
}

fn sources_of(lights: [Light], view: View, coverage: Coverage) -> List<Source> {
  proved require every light in lights { is_on_grid(light) }
  claim result.size == lights.size  // None is dropped.
  claim every placed in result {
    placed.rectangle.fits() and placed.rectangle.right <= view.width
  }

  lights.filter_map(light => Source.place(light, view, coverage))
}

fn place_bodies(objects: [Object], view: View, sources: [Source]) -> List<Body> fails SceneProblem {
  proved require every placed in sources { placed.rectangle.fits() }
  claim if succeeds {
    every made in result { made.is_sound(sources.size) }
  }

  claim succeeds or fails :object_off_the_grid(_)

  var bodies = objects.map(object => Body { object })
  bodies.parallel_each((n, edit made) => {
    made = Body.place(objects[n], view, sources) else fail SceneProblem.object_off_the_grid(n)
  })

  bodies
}

// Returns the sources with those that lie on slopes moved into the open, or none if none moves.
fn moved_off_slopes(sources: [Source], bodies: [Body], view: View) -> List<Source>? {
  proved require every made in bodies { made.is_sound(sources.size) }
  claim if result is some(moved) {
    moved.size == sources.size
      and every n in 0..moved.size { moved[n].rectangle == sources[n].rectangle }
  }

  var nooks = List.filled(sources.size, List<Nook>())
  for made in bodies {
    // No spot is in the open for a light that's shut away.
    for n in made.shut_away { nooks[n].push(Nook { faces: [], is_across: true }) }
    for volume in made.volumes {
      if not volume.nook.faces.is_empty() { nooks[volume.cast.source].push(volume.nook) }
    }
  }

  spots = List.filled_by(sources.size, n => contact.way_out(sources[n].lamp.at, nooks[n], view.eye))
  if spots.all(spot => spot is none) { return none }
  List.filled_by(sources.size, n => {
    if spots[n] is some(spot) { sources[n].cast_from(spot, view) } else { sources[n] }
  })
}

fn draw(
  view: View,
  bodies: [Body],
  sources: [Source],
  ambient: Color,
  background: Color,
) -> List<u32> {
  // This is where the frame's memory is taken.
  proved require Int(view.width) * view.height <= most_pixels
  proved require every made in bodies { made.is_sound(sources.size) }
  proved require every placed in sources {
    placed.rectangle.fits() and placed.rectangle.right <= view.width
  }

  (shadows, entries) = (body.shadows_of(bodies, sources.size), depth.entries_of(bodies))
  (width, backdrop) = (Int(view.width), Paint { color: [0.0; 3], glow: background.parts() })
  has_textures = bodies.any(made => made.object.is_textured())
  var pixels = List.filled(width * view.height, u32(0))
  pixels.parallel_chunks(width * tile_size, (start, edit rows) => {
    band = depth.draw_band(view, u16(start / width), entries, bodies)
    exposures = counting.expose(view, band, sources, shadows)
    shading.shade_band(view, band, exposures, ambient.parts(), backdrop, has_textures, edit rows)
  })

  pixels
}

// This holds of the whole frame, whichever shortcuts its pixels take.
pub proof fn order_of_lights_makes_no_difference(
  one: Scene,
  other: Scene,
  camera: Camera,
  coverage: Coverage,
) {
  require is_permutation(one.lights, other.lights), identical(one.objects, other.objects)
  require identical(one.ambient, other.ambient), identical(one.background, other.background)
  claim if render(one, camera, coverage) returns a and render(other, camera, coverage) returns b {
    a.pixels == b.pixels
  }

  source.only_one_order(one.lights, other.lights)
}

pub fn light_rectangle(light: Light, camera: Camera) -> Rectangle fails SceneProblem {
  view = View.new(camera) catch problem { fail SceneProblem.bad_camera(problem) }
  Scene { objects: [], lights: [light] }.check()
  placed = Source.place(light, view, :light_rectangles) else fail :light_off_the_grid(0)
  placed.rectangle
}
