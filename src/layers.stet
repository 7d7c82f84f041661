// Bounds on the spots that each tile shows.
//
// A tile at the rim of an object shows spots at very different depths, with many shadows between
// them that fall on neither. So each tile is split into a near layer and a far one.

import masks { Lane16, Lane64 }
import vectors { Vec3 }
import ./depth { DepthBand, run_width }
import ./lanes {
  Lanes, Row, bits_of, greater, half_tile, has_lane, lane_number, lesser, row_by, tile_size,
}
import ./raster { clearance }
import ./ray { Rays }

// For each tile of a run, the least and the most nearness at which a layer is tested for shadow.
pub data Layer { least: Row, most: Row }

pub inline fn Layer.overlaps(self, other: Layer) -> u16 {
  masks.bitmask_x16(k => greater(@least[k], other.least[k]) <= lesser(@most[k], other.most[k]))
}

// The tiles of a run whose near layer is of interest, and those whose far layer is.
pub data Picks { near: u16, far: u16 }

pub inline fn Picks.tiles(self) -> u16 { @near | @far }

// For each tile, the distances along a ray from `start` to `end`, and all within `radius` of them.
pub data Stretch { start: Row, end: Row, radius: Row }

// A plain tile has only a near layer, and the background is in neither.
pub data Layers {
  near: Layer,
  far: Layer,
  near_pixels: [u64; 16],
  far_pixels: [u64; 16],
  present: Picks,
  // A layer's spots are all close to a stretch of the ray through its tile's middle.
  headings: [Row; 3],
  stretches: [Stretch; 2],
}

pub inline fn Layers.pixels(self, picks: Picks, tile: Lane16) -> u64 {
  (if lanes.has_bit(picks.near, tile) { @near_pixels[tile] } else { 0 })
    | (if lanes.has_bit(picks.far, tile) { @far_pixels[tile] } else { 0 })
}

pub simd fn layers_of(band: DepthBand, rays: Rays) -> List<Layers> {
  claim result.size == band.runs.size

  var found = List<Layers>()
  found.reserve_exact(band.runs.size)
  for n, run in band.runs {
    near = Layer {
      least: row_by(k => run.least[k] * F32(clearance)),
      most: row_by(k => run.most[k] * F32(clearance)),
    }

    found.push(Layers {
      near,
      far: near,
      near_pixels: [u64.max_value(); 16],
      far_pixels: [0; 16],
      present: Picks { near: ~run.mixed & masks.bitmask_x16(k => run.numbers[k] != 0), far: 0 },
      headings: [[0.0; 16]; 3],
      stretches: [Stretch { start: [0.0; 16], end: [0.0; 16], radius: [0.0; 16] }; 2],
    })

    prove run.is_among(band.tiles.size, band.drawn.size)
    edit made = found[n]
    for tile in bits_of(run.mixed) {
      prove lanes.has_bit(run.mixed, tile)
      made.split(tile, band.tiles[run.numbers[tile]].nearness)
    }
  }

  for n, edit made in found { made.aim(rays, n * run_width, band.y) }
  found
}

// Works out the headings and the stretches, for the run whose first pixel is at `x` and `y`.
inline fn Layers.aim(edit self, rays: Rays, x: Int, y: Int) {
  first = rays.at(F64(x) + half_tile, F64(y) + half_tile).to_f32()
  step = (rays.per_x * F64(tile_size)).to_f32()
  widening = F32(1.01 * half_tile * (rays.per_x + rays.per_y).length_squared().sqrt())
  lengths = row_by(k => (first + step * lane_number[k]).length_squared().sqrt())
  for k in 0..16 {
    heading = (first + step * lane_number[k]) * (1.0 / lengths[k])
    (@headings[0][k], @headings[1][k], @headings[2][k]) = (heading.x, heading.y, heading.z)
  }

  @stretches = [@near.stretch(lengths, widening), @far.stretch(lengths, widening)]
}

inline fn Layer.stretch(self, lengths: Row, widening: F32) -> Stretch {
  farthest = row_by(k => 1.0 / @least[k])
  Stretch {
    start: row_by(k => lengths[k] / @most[k]),
    end: row_by(k => lengths[k] * farthest[k]),
    radius: row_by(k => widening * farthest[k]),
  }
}

inline fn Layers.split(edit self, tile: Lane16, nearness: Lanes) {
  // Each spot is in one layer, and within its bounds.
  claim if every n in nearness { 0.0 <= n <= 1e36 } {
    every k in 0..64 { @hold(tile, k, nearness[k]) }
  }

  most = lanes.most_of(k => nearness[k])
  least = lanes.least_of(k => if nearness[k] > 0.0 { nearness[k] } else { most })
  middle = 0.5 * (least + most)
  near_least = lanes.least_of(k => if nearness[k] > middle { nearness[k] } else { most })
  far_most = lanes.most_of(k => if nearness[k] > middle { least } else { nearness[k] })
  (@near.least[tile], @near.most[tile]) = (near_least * F32(clearance), most * F32(clearance))
  (@far.least[tile], @far.most[tile]) = (least * F32(clearance), far_most * F32(clearance))

  near = lanes.mask_of(k => nearness[k] > middle)
  far = lanes.mask_of(k => nearness[k] > 0.0) & ~near
  (@near_pixels[tile], @far_pixels[tile]) = (near, far)
  @present.near |= u16(near != 0) << tile
  @present.far |= u16(far != 0) << tile
  spec is_usual = every n in nearness { 0.0 <= n <= 1e36 }
  prove if is_usual { 0.0 <= most <= 1e36 and 0.0 <= least <= 1e36 }
  prove if is_usual {
    middle >= 0.0 and 0.0 <= near_least <= 1e36 and 0.0 <= far_most <= 1e36
  }

  prove if is_usual {
    every k in 0..64 { @hold(tile, k, nearness[k]) }
  } by {
    prove every k in 0..64 { @hold(tile, k, nearness[k]) } by {
      if has_lane(near, k) { lifting_keeps_order(near_least, nearness[k], most) }
      if has_lane(far, k) { lifting_keeps_order(least, nearness[k], far_most) }
    }
  }
}

proof fn lifting_keeps_order(a: F32, b: F32, c: F32) {
  require 0.0 <= a <= b <= c <= 1e36
  claim a * F32(clearance) <= b * F32(clearance) <= c * F32(clearance)
}

// Whether a pixel is in just one layer, whose bounds hold its spot. The background is in neither.
spec fn Layers.hold(self, tile: Lane16, pixel: Lane64, nearness: F32) -> Bool {
  (is_near, is_far) = (has_lane(@near_pixels[tile], pixel), has_lane(@far_pixels[tile], pixel))
  (layer, present) = if is_near { (@near, @present.near) } else { (@far, @present.far) }
  if nearness == 0.0 { return not is_near and not is_far }
  is_near != is_far
    and lanes.has_bit(present, tile)
    and layer.least[tile] <= nearness * F32(clearance) <= layer.most[tile]
}

// A spot that's worked out in F32s can be off by a small part of its distance from the eye. This
// part is larger, even with the widest lens.
pub const margin = 1e-3

// Returns the layers that may have a spot inside a ball.
pub inline fn Layers.meeting(self, center: Vec3<F32>, radius: F32) -> Picks {
  Picks {
    near: @present.near & @stretches[0].meeting(@headings, center, radius),
    far: @present.far & @stretches[1].meeting(@headings, center, radius),
  }
}

inline fn Stretch.meeting(self, headings: [Row; 3], center: Vec3<F32>, radius: F32) -> u16 {
  masks.bitmask_x16(k => {
    heading = Vec3 { x: headings[0][k], y: headings[1][k], z: headings[2][k] }
    closest = heading * lesser(greater(heading.dot(center), @start[k]), @end[k])
    (closest - center).length_squared() <= (radius + @radius[k]) * (radius + @radius[k])
  })
}
