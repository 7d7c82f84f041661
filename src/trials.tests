// Inputs that strain the error bounds: any lens and frame, and lengths of every magnitude.

import random { Rng }
import vectors { Vec3, vec3 }
import ./exact { Point }
import ./layers { Layer, Layers, Picks, Stretch }
import ./view { Camera, View }

pub const origin = Point { x: 0, y: 0, z: 0 }

pub const ahead = Camera {
  eye: vec3(0.0, 0.0, 0.0),
  target: vec3(0.0, 0.0, -1.0),
  width: 4,
  height: 2,
  field_of_view: 90.0,
}

// Each power of ten from `low` to `high` is as likely as another.
pub fn any_size(edit rng: Rng, low: F64, high: F64) -> F64 { low * (high / low).pow(rng.float()) }

pub fn any_direction(edit rng: Rng) -> Vec3<F64> {
  vec3(rng.float() - 0.5, rng.float() - 0.5, rng.float() - 0.5).normalize_or_zero()
}

pub fn any_camera(edit rng: Rng) -> Camera {
  sizes = [9, 640, 1_920, 65_535]
  Camera {
    eye: vec3(0.0, 0.0, 0.0),
    target: if rng.chance(0.2) { vec3(0.0, 0.0, -1.0) } else { any_direction(edit rng) },
    width: sizes[rng.below(4)],
    height: sizes[rng.below(4)],
    field_of_view: [0.1, 5.0, 60.0, 120.0, 179.0][rng.below(5)],
  }
}

// Its eye is at the origin.
pub fn any_view(edit rng: Rng) -> View { View.new(any_camera(edit rng)) }

pub fn any_pixel(edit rng: Rng, view: View) -> (Int, Int) {
  (rng.below(view.width), rng.below(view.height))
}

// Returns the spot on a pixel's ray that's this many steps from the eye.
pub fn along(view: View, x: Int, y: Int, distance: F64) -> Vec3<F64> {
  view.exact_ray(x, y).floats().normalize_or_zero() * distance
}

pub fn snapped(steps: Vec3<F64>) -> Point {
  Point.nearest(steps * (1.0 / exact.steps_per_unit)) else panic("it's on the grid")
}

// Returns the corners of a triangle that's hard to draw at a pixel. An edge or a corner may be on
// the pixel's ray, and it may be a sliver, nearly edge-on, or pass behind the eye.
pub fn any_triangle(edit rng: Rng, view: View, x: Int, y: Int) -> [Point; 3] {
  distance = any_size(edit rng, 1.0, 1e11)
  (spot, size) = (along(view, x, y, distance), min(distance * any_size(edit rng, 1e-6, 1e3), 1e11))
  arm = any_direction(edit rng) * size
  (a, b) = (spot + arm * [0.0, 1.0, 1.0][rng.below(3)], spot - arm * rng.float())
  near = [a.mix(b, rng.float()), spot * (2.0 * rng.float()), spot, spot][rng.below(4)]
  c = near + any_direction(edit rng) * (
    size * any_size(edit rng, 1e-11, 1.0).sqrt().powi(rng.between(0, 2))
  )

  // Now and then the pixel is well inside.
  shift = if rng.chance(0.3) { spot - (a + b + c) * (1.0 / 3.0) } else { vec3(0.0, 0.0, 0.0) }
  [snapped(a + shift), snapped(b + shift), snapped(c + shift)]
}

// The 64 pixels of the tile that has a pixel, less any that are outside the frame, with their
// lanes.
pub fn tile_around(view: View, x: Int, y: Int) -> List<(Int, Int, Int)> {
  List
    .filled_by(64, k => (k, x / 8 * 8 + k % 8, y / 8 * 8 + k / 8))
    .filter(pixel => pixel.1 < view.width and pixel.2 < view.height)
}

// A frame of 64 by 48, whose rows and columns don't line up with any axis.
pub fn skewed_view(edit rng: Rng) -> View {
  (target, up) = (any_direction(edit rng), any_direction(edit rng))
  View.new(Camera {
    eye: vec3(0.0, 0.0, 0.0),
    target,
    up,
    width: 64,
    height: 48,
    field_of_view: 90.0,
  })
}

// Returns the first pixel of each tile.
pub fn tiles_of(view: View) -> List<(Int, Int)> {
  across = Int(view.width) / 8
  List.filled_by(across * (view.height / 8), n => (n % across * 8, n / across * 8))
}

// Returns three points of a coarse lattice that are in a plane with the eye. Often one is at the
// eye, or two are in line with it.
pub fn any_lined_up(edit rng: Rng) -> [Vec3<F64>; 3] {
  (u, v) = (any_whole(edit rng), any_whole(edit rng))
  var points = [vec3(0.0, 0.0, 0.0); 3]
  for edit point in points {
    weights = any_whole(edit rng)
    point = (u * weights.x + v * weights.y) * exact.steps_per_unit
  }

  points
}

fn any_whole(edit rng: Rng) -> Vec3<F64> {
  vec3(0.0, 0.0, 0.0).map(_ => [0.0, 0.0, 1.0, -1.0, 2.0, -3.0][rng.below(6)])
}

// Each tile shows spots at just this nearness.
pub fn flat_layers(nearness: F32) -> Layers {
  layer = Layer { least: [nearness; 16], most: [nearness; 16] }
  Layers {
    near: layer,
    far: layer,
    near_pixels: [0; 16],
    far_pixels: [0; 16],
    present: Picks { near: 0, far: 0 },
    headings: [[0.0; 16]; 3],
    stretches: [Stretch { start: [0.0; 16], end: [0.0; 16], radius: [0.0; 16] }; 2],
  }
}
