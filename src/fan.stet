// Aims a camera's rays.

import vectors { Vec3 }
import ./ray { Ray, Rays, parts_per_unit, ray_length }

// Tiles at the right and the bottom may reach this many pixels past the frame.
pub const overhang = 8

// A camera's unit directions, and the size of half a pixel at a depth of 1.
pub data Lens { forward: Vec3<F64>, right: Vec3<F64>, half_pixel: F64, width: u16, height: u16 }

// The ray through the top left pixel, and what's added to it for each pixel across and down.
pub data Fan { first: Ray, per_x: Ray, per_y: Ray }

// A fan's rays are rounded to multiples of so many parts.
table Grain | parts: Int {
  coarse    | parts_per_unit
  fine      | 1
}

// Most cameras have no need of fine rays, and games rely on their frames not changing.
pub fn Fan.new(lens: Lens) -> Fan {
  coarse = lens.fan(:coarse)
  if lens.is_served_by(coarse) { coarse } else { lens.fan(:fine) }
}

pub inline fn Fan.at(self, x: Int, y: Int) -> Ray { plus(plus(@first, @per_x, x), @per_y, y) }

pub inline fn Fan.floats(self) -> Rays {
  Rays {
    first: @first.floats() * (1.0 / ray_length),
    per_x: @per_x.floats() * (1.0 / ray_length),
    per_y: @per_y.floats() * (1.0 / ray_length),
  }
}

fn Lens.fan(self, grain: Grain) -> Fan {
  scale = ray_length / (@half_pixel * F64(Int(@width) + @height + 4 * overhang)).hypot(1.0)
  half_x = rounded(@right * (@half_pixel * scale), grain)
  half_y = rounded(@forward.cross(@right) * (@half_pixel * scale), grain)
  middle = rounded(@forward * scale, grain)
  Fan {
    first: plus(plus(middle, half_x, 1 - Int(@width)), half_y, 1 - Int(@height)),
    per_x: plus(half_x, half_x, 1),
    per_y: plus(half_y, half_y, 1),
  }
}

// Whether each ray is within 1/100 of a pixel of where it should be. The corners' are the farthest
// out.
fn Lens.is_served_by(self, fan: Fan) -> Bool {
  (last_x, last_y) = (Int(@width) - 1, Int(@height) - 1)
  [(0, 0), (last_x, 0), (0, last_y), (last_x, last_y)].all(((x, y)) => {
    ray = fan.at(x, y).floats()
    pixel = 2.0 * @half_pixel * ray.dot(@forward)
    across = ray.dot(@right) / pixel - (F64(x) - F64(last_x) / 2.0)
    down = ray.dot(@forward.cross(@right)) / pixel - (F64(y) - F64(last_y) / 2.0)
    across.hypot(down) <= 0.0099
  })
}

fn rounded(v: Vec3<F64>, grain: Grain) -> Ray {
  parts = v.map(n => (n * (F64(parts_per_unit) / F64(grain.parts))).round() * F64(grain.parts))
  Ray {
    x: in_range(parts.x.to_int()),
    y: in_range(parts.y.to_int()),
    z: in_range(parts.z.to_int()),
  }
}

inline fn plus(start: Ray, step: Ray, times: Int) -> Ray {
  Ray {
    x: in_range(Int.of(i128(times) * step.x + start.x)),
    y: in_range(Int.of(i128(times) * step.y + start.y)),
    z: in_range(Int.of(i128(times) * step.z + start.z)),
  }
}

inline fn in_range(part: Int?) -> Int {
  part else panic("no ray through a tile of the frame is much longer than `ray_length`")
}
